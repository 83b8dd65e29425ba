// Weighs up the line, keeps its suggestion up to date, and moves operators.
part of state

pub fn State.balance(self, now: Moment) -> Balance {
  balance_of(@crew, @open, @planned, @histories, now)
}

// This is given only what it reads, so a proof knows that no other edit changes its result.
fn balance_of(
  people: Crew,
  open: OpenBundles,
  planned: Plan,
  histories: Histories,
  now: Moment,
) -> Balance {
  // The work to come, and the machines and operators that are sewing, are those of the bundles on
  // the line, except that an expected bundle is work to come for every station.
  claim identical(result.crew, people)
  claim every station: Station {
    result.needed.has(station) == any number: BundleNumber {
      (open.row(number) is some(bundle) and bundle.needs(station))
        or (planned.row(number) is some(it) and it.is_expected(now))
    }
  }

  claim every machine: Name {
    result.loaded.has(machine)
      == any number: BundleNumber { open.row(number) is some(bundle) and bundle.is_on(machine) }
  }

  claim every operator: Name {
    result.busy.has(operator)
      == any number: BundleNumber { open.row(number) is some(it) and it.is_held_by(operator) }
  }

  spec rows = open.entries().map(row => row.1)
  claim every operator: Name, station: Station {
    found = result.speeds.own.get((operator, station))
    speeds.is_own_speed(found, rows, histories, operator, station, now)
  }

  expects_cutting = not cutting.expected(planned, now).is_empty()
  on_line = open.all().values()
  pace = Speeds(speeds.own_speeds(on_line, histories, now))
  Balance(people, pace, on_line, expects_cutting)
}

pub fn State.review(edit self, now: Moment) {
  claim identical(self, State { ..old self, suggestions: @suggestions })
  claim @is_reviewed(now)

  @suggestions.review(@balance(now), now)
}

pub fn State.needs_review(self, now: Moment) -> Bool {
  claim result == not @is_reviewed(now)

  var reviewed = copy @suggestions
  reviewed.review(@balance(now), now)
  reviewed.open != @suggestions.open
}

// An operator who is in the middle of a bundle finishes it on their old machine.
pub fn State.move(edit self, operator: Name, to: Name, supervisor: Str, now: Moment) {
  claim if succeeds { @keeps_rules(old self) }

  @crew.move(operator, to)
  if @sewing_on(to) is some(other) and other != operator { fail Rejection.occupied }
  @suggestions.record_move(operator, to, supervisor, now)
}

pub fn State.accept(edit self, id: Int, supervisor: Str, now: Moment) {
  claim if succeeds { @keeps_rules(old self) }

  // It makes the open suggestion's own move, and marks that suggestion as taken.
  claim if succeeds {
    old @suggestions.open is some(was)
      and was.id == id
      and (old self).can_be_made(was.move)
      and @crew.operators.get(was.move.operator)?.post == some(:at(was.move.to))
      and @suggestions.open is none
      and @suggestions.taken.last()?.suggestion == was
  }

  move = @suggestions.move_to_accept(id, @balance(now))
  @move(move.operator, move.to, supervisor, now)
}
