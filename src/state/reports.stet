// The bundles that have been cut, and the floor's reports about them.
part of state

// ## Finding and counting bundles

pub fn State.bundle(self, number: BundleNumber) -> Bundle {
  @open.get(number) else @closed.get(number) else fail Rejection.missing
}

pub fn State.tally(self) -> Tally {
  // The whole line's headings add up to what was cut, and each is the sum of the bundles' own.
  claim if @adds_up() { counted(result) == @pieces_cut }

  spec rows = @open.entries()
  claim result.waiting == @closed_tally.waiting + rows.sum(row => row.1.tally().waiting)
  claim result.sewing == @closed_tally.sewing + rows.sum(row => row.1.tally().sewing)
  claim result.finished == @closed_tally.finished + rows.sum(row => row.1.tally().finished)
  claim result.scrapped == @closed_tally.scrapped + rows.sum(row => row.1.tally().scrapped)

  var tally = @closed_tally
  for at, (_, bundle) in @open.all().to_list() {
    spec done = rows[..at]

    invariant tally.waiting == @closed_tally.waiting + done.sum(row => row.1.tally().waiting)
    invariant tally.sewing == @closed_tally.sewing + done.sum(row => row.1.tally().sewing)
    invariant tally.finished == @closed_tally.finished + done.sum(row => row.1.tally().finished)
    invariant tally.scrapped == @closed_tally.scrapped + done.sum(row => row.1.tally().scrapped)
    invariant counted(tally) == counted(@closed_tally) + done.sum(row => row.1.pieces_cut())

    tally = tally.plus(bundle.tally())
  }

  tally
}

spec fn counted(it: Tally) -> Int { it.waiting + it.sewing + it.finished + it.scrapped }

pub fn State.held_by(self, operator: Name) -> BundleNumber? {
  claim every number: BundleNumber {
    (result == number) == (@open.row(number) is some(it) and it.is_held_by(operator))
  }

  @open.find(it => it.operator, operator).map(((number, _)) => number)
}

// The operator whose bundle is on the machine. They may have been moved since they picked it up.
pub fn State.sewing_on(self, machine: Name) -> Name? {
  claim every number: BundleNumber {
    if @open.row(number) is some(it) and it.is_on(machine) {
      any hand in it.hands() { hand.machine == machine and result == hand.operator }
    }
  }

  (_, bundle) = try @open.find(it => it.machine, machine)
  bundle.hands().first_where(hand => hand.machine == machine)?.operator
}

// ## Reporting on them

pub fn State.cut(edit self, number: BundleNumber, size: Shirts) {
  // A number is only ever used once, and any new one is accepted while there's room.
  spec is_new = (old @open).row(number) is none and (old @closed).row(number) is none
  claim succeeds == (is_new and (old @open).size() < 1_000)
  claim if succeeds {
    @open.row(number) == Bundle(size) and @pieces_cut == old @pieces_cut + 3 * size
  }

  // It takes that number off the plan, and no other.
  claim if succeeds {
    @planned.row(number) is none and @planned.differs_only_at(old @planned, number)
  }

  claim if succeeds { @keeps_rules(old self) }

  if @was_cut(number) { fail Rejection.exists }
  if @open.size() >= max_open_bundles { fail Rejection.full }
  bundle = Bundle(size)
  @pieces_cut += bundle.pieces_cut()
  @open.insert(number, bundle)
  @planned.remove(number)
}

fn State.was_cut(self, number: BundleNumber) -> Bool { @open.has(number) or @closed.has(number) }

// Starts an operator on a bundle. `sleeves` is the number on the sleeves' ticket, if they gave it.
pub fn State.pick_up(
  edit self,
  operator: Name,
  number: BundleNumber,
  sleeves: BundleNumber?,
  now: Moment,
) {
  // Sleeves from another bundle are refused, and nobody joins a bundle without showing both
  // tickets.
  claim if succeeds and sleeves is some(ticket) { ticket == number }
  claim if succeeds and sleeves is none and (old @open).get(number)?.stage == some(:apart) {
    (old @crew).operators.get(operator)?.post is some(:at(machine))
      and (old @crew).machines.get(machine)?.station != some(:join)
  }

  // It's that bundle that's taken, by that operator, on the machine that they're at.
  claim if succeeds {
    @crew.operators.get(operator)?.post is some(:at(machine))
      and @open.row(number) is some(bundle)
      and bundle.is_in(Hand { operator, machine, since: now })
      and @open.differs_only_at(old @open, number)
  }

  claim if succeeds { @keeps_rules(old self) }

  :at(machine) = @crew.operator(operator).post else fail Rejection.unseated
  station = @crew.machine(machine).station
  var bundle = @bundle(number)
  if @held_by(operator) is not none { fail Rejection.busy }
  needs_both_tickets = station is :join and bundle.stage is :apart
  if (needs_both_tickets or sleeves is not none) and sleeves != number { fail Rejection.unmatched }
  bundle.pick_up(station, Hand { operator, machine, since: now })
  @open.put(number, bundle)
}

// Passes a bundle on, and times the operator by it if they sewed all of it at that station.
pub fn State.pass_on(edit self, operator: Name, number: BundleNumber, now: Moment) {
  // The operator is timed by all their time on the bundle, and the shirts that are left after
  // scrap.
  claim before History.record(_, sewn_at, shirts, spent, ended) {
    (old self).bundle(number) returns bundle
      and bundle.place_held_by(operator) returns held
      and held.rework is none
      and bundle.time_spent(operator, now) returns some(time)
      and sewn_at == held.station
      and shirts == bundles.shirts_left(bundle, held.station)
      and spent == time
      and ended == now
  }

  // Every bundle that they sewed alone is timed.
  claim if succeeds
      and (old self).bundle(number) returns bundle
      and bundle.time_spent(operator, now) returns some(_) {
    History.record called
  }

  claim if succeeds { @keeps_rules(old self) }

  before = @bundle(number)
  station = before.place_held_by(operator).station
  if before.time_spent(operator, now) is some(spent) {
    var history = @histories.get((station.name, operator)) else History {}
    history.record(station, before.shirts_to_sew(station), spent, now)
    @histories.put((station.name, operator), history)
  }

  @edit_bundle(number, bundle => bundle.pass_on(operator))
}

pub fn State.edit_bundle(edit self, number: BundleNumber, change: fn(edit Bundle) fails Rejection) {
  var bundle = @bundle(number)
  change(edit bundle)
  @save_bundle(number, bundle)
}

fn State.save_bundle(edit self, number: BundleNumber, take bundle: Bundle) {
  spec was = (old @open).row(number) else (old @closed).row(number)
  claim if was is some(it) and (old bundle).comes_after(it) { @keeps_rules(old self) }
  claim identical(@crew, old @crew) and @open.differs_only_at(old @open, number)
  claim if was is some(it) and (old bundle).comes_after(it) and (old self).is_filed() {
    @has_started_nothing(old self)
  }

  claim @open.row(number) is none or @open.row(number) == old bundle

  if bundle.is_open() {
    @open.put(number, bundle)
  } else {
    @open.remove(number)
    @closed_tally = @closed_tally.plus(bundle.tally())
    @closed.insert(number, bundle)
  }
}

// Returns whatever the operator is sewing to its pile.
fn State.put_back_work(edit self, operator: Name, now: Moment) {
  claim if succeeds and (old self).is_filed() { @has_started_nothing(old self) }
  claim if succeeds and (old self).is_filed() and (old self).has_no_shared_hands() {
    every number: BundleNumber, place: Place {
      if @is_sewing(number, place) { place.hand?.operator != operator }
    }
  }

  claim if succeeds { @keeps_count(old self) }

  number = @held_by(operator) else return
  @edit_bundle(number, bundle => bundle.put_back(operator, now))
}

// Nobody has started on anything since, and the crew is the same.
spec fn State.has_started_nothing(self, was: State) -> Bool {
  @is_filed() and identical(@crew, was.crew) and every number: BundleNumber, place: Place {
    if @is_sewing(number, place) { was.is_sewing(number, place) }
  }
}
