// What's true of the saved data between changes. None of this runs. A new State is proved to start
// this way, and `State.rules` has every change prove that it stays so.
part of state

// What each part of a command claims, so that the command's own proof is short.
pub spec fn State.keeps_rules(self, was: State) -> Bool {
  opaque
  @keeps_count(was)
    and (not was.is_attended() or @is_attended())
    and (not was.plans_nothing_cut() or @plans_nothing_cut())
    and @suggestions.reuses_no_id(was.suggestions)
    and @adds_no_fast_timing(was)
}

// ## Pieces

// The totals are those of all the bundles that were ever cut.
pub spec fn State.adds_up(self) -> Bool {
  Tally { waiting, sewing, finished, scrapped } = @closed_tally
  on_line = @pieces_cut - finished - scrapped

  // The prover can't get either of these two sums from the other. The rules read the first, and
  // `State.tally` the second.
  on_line == @open.sum(it => it.pieces_counted())
    and on_line == @open.entries().sum(row => row.1.pieces_cut())
    and finished == @closed.sum(it => it.tally().finished)
    and scrapped == @closed.sum(it => it.tally().scrapped)
    and waiting == 0
    and sewing == 0
    and @is_filed()
}

// Each bundle is in just one table, and it's the right one.
spec fn State.is_filed(self) -> Bool {
  every number: BundleNumber {
    (@open.row(number) is none or @closed.row(number) is none)
      and @open.row(number)?.is_open() != false
      and @closed.row(number)?.is_open() != true
  }
}

pub proof fn new_state_adds_up() { claim State.new().adds_up() }

// The totals still add up, no bundle has vanished or changed its size, and those that had left the
// line are as they were.
pub spec fn State.keeps_count(self, was: State) -> Bool {
  if not was.adds_up() { return true }
  @adds_up()
    and @open.has_same_origin(was.open)
    and @closed.has_same_origin(was.closed)
    and every number: BundleNumber {
      (was.closed.row(number) is none or @closed.row(number) == was.closed.row(number))
        and if was.open.row(number) is some(bundle) {
          (@open.row(number) else @closed.row(number))?.size == bundle.size
        }
    }
}

// ## The cutting plan

// No bundle is both planned and cut.
pub spec fn State.plans_nothing_cut(self) -> Bool {
  every number: BundleNumber { @planned.row(number) is none or @is_uncut(number) }
}

spec fn State.is_uncut(self, number: BundleNumber) -> Bool {
  @open.row(number) is none and @closed.row(number) is none
}

pub proof fn new_state_plans_nothing_cut() { claim State.new().plans_nothing_cut() }

// Every floor report about a bundle, and WRITEOFF, has to find it with `State.bundle`.
pub proof fn planned_bundle_is_unknown(state: State, number: BundleNumber, operator: Name) {
  require state.plans_nothing_cut(), state.planned.row(number) is not none
  claim state.bundle(number) fails Rejection.missing
  claim state.held_by(operator) != number
}

// ## Who is sewing

// Each stack that's being sewn has an operator and a machine of its own.
pub spec fn State.is_attended(self) -> Bool {
  @is_filed() and @has_no_shared_hands() and @has_crew_for_hands()
}

pub proof fn new_state_is_attended() { claim State.new().is_attended() }

spec fn State.is_sewing(self, number: BundleNumber, place: Place) -> Bool {
  @open.row(number) is some(bundle) and bundle.is_sewn_in(place)
}

spec fn State.has_no_shared_hands(self) -> Bool {
  every number: BundleNumber, place: Place, other_number: BundleNumber, other: Place {
    if @is_sewing(number, place)
        and @is_sewing(other_number, other)
        and (place.hand?.operator == other.hand?.operator
          or place.hand?.machine == other.hand?.machine) {
      number == other_number and place == other
    }
  }
}

// The operator is in. The machine works, belongs to that station, and has nobody else at it.
spec fn State.has_crew_for_hands(self) -> Bool {
  every number: BundleNumber, place: Place {
    if @is_sewing(number, place) and place.hand is some(hand) {
      @crew.operators.get(hand.operator) is some(operator)
        and operator.post is not :away
        and @crew.machines.get(hand.machine) is some(machine)
        and not machine.is_broken
        and machine.station == place.station
        and every name, anyone in @crew.operators {
          anyone.post != :at(hand.machine) or name == hand.operator
        }
    }
  }
}

// ## Speeds

// No new timing is over four times its station's standard. One from an earlier build may be.
spec fn State.adds_no_fast_timing(self, was: State) -> Bool {
  every station: Station, operator: Name, timing: Timing {
    if @has_timing(operator, station, timing) and not was.has_timing(operator, station, timing) {
      timing.speed <= 4 * speeds.standard(station)
    }
  }
}

spec fn State.has_timing(self, operator: Name, station: Station, timing: Timing) -> Bool {
  @histories.row((station.name, operator)) is some(history) and history.timings.has(timing)
}

// ## Suggestions

// The suggestion is up to date with the crew, the bundles, the plan and the timings as they are
// now.
pub spec fn State.is_reviewed(self, now: Moment) -> Bool {
  balance_of(@crew, @open, @planned, @histories, now) returns _
    and @suggestions.is_up_to_date(balance_of(@crew, @open, @planned, @histories, now))
}
