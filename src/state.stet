// The saved data, and the rules that every change to it has to follow. invariants.stet defines
// what's proved of it.
part invariants

import server/saved_state
import server/store
import ./balance { Balance, Move }
import ./bundles { Bundle, BundleNumber, Hand, Place, Shirts, Tally }
import ./crew { Crew, Name, Operator }
import ./cutting { Batch, Plan }
import ./rejection { Rejection }
import ./speeds { Histories, History, Speeds, Timing }
import ./stations { Station }
import ./suggestions { Suggestions }

const max_open_bundles = 1_000

pub data ByHand { operator: store.Index<Text>, machine: store.Index<Text> }

// No change may leave an operator or a machine with two bundles.
pub ByHand is store.Indexes<BundleNumber, Bundle> {
  fn add_keys(edit self, _number: BundleNumber, bundle: Bundle) {
    claim every name: Text {
      @operator.has(name)
        == ((old @operator).has(name) or any hand in bundle.hands() { hand.operator == name })
    }

    claim every name: Text {
      @machine.has(name)
        == ((old @machine).has(name) or any hand in bundle.hands() { hand.machine == name })
    }

    for hand in bundle.hands() {
      @operator.add_unique(hand.operator)
      @machine.add_unique(hand.machine)
    }
  }
}

pub type OpenBundles = store.Table<BundleNumber, Bundle, store.InMemory, ByHand>

pub type State {
  // The bundles that are on the line.
  pub readonly open: OpenBundles = store.Table(max_rows: max_open_bundles),
  // Those that have left it. They're kept so that a number never stands for two bundles.
  closed: store.Table<BundleNumber, Bundle> = store.Table(),
  closed_tally: Tally = Tally {},
  pub readonly pieces_cut: Int = 0,
  pub crew: Crew = Crew.new(),
  pub readonly revision: Int = 0,  // It counts the changes, so that displays can tell there's news.
  pub readonly suggestions: Suggestions = Suggestions.new(),
  histories: Histories = store.Table(),
  // The bundles that have yet to be cut. Only CUT puts one on the line.
  pub readonly planned: Plan = store.Table(max_rows: cutting.max_planned),
}

pub State is store.Tables

pub const database = saved_state.Database<State>.new()

pub fn State.new() -> State { State {} }

pub State is saved_state.Stored {
  fn add_to_change(_before: State, edit after: State, edit _tx: saved_state.Tx) {
    after.revision += 1
  }

  // This runs after every change, and nothing is saved if a rule is broken.
  fn rules(before: State, after: State, edit tx: saved_state.Tx) {
    on_line = after.open.total_change(before.open, bundle => bundle.pieces_counted())
    off_line = after.closed_tally.total() - before.closed_tally.total()
    is_counted = on_line + off_line == after.pieces_cut - before.pieces_cut
    tx.guard_rule("every piece that was cut is accounted for", is_counted)

    is_fixed = after.closed.all_old_rows(before.closed, _ => false)
    tx.guard_rule("a bundle that has left the line never changes", is_fixed)

    is_possible =
      after.suggestions.open.map(it => after.can_seat(it.move.operator, it.move.to)) else true
    tx.guard_rule("a suggestion uses a trained operator and a free machine", is_possible)

    // These never run. They're proved for every change, including any that's added later.
    if not tx.skips_proof {
      proved require after.keeps_rules(before)
      proved require if before.adds_up() { is_counted and is_fixed }
      proved require if after.suggestions.open is some(it) { after.can_be_made(it.move) }
      proved require after.is_reviewed(tx.now)
    }
  }
}

// Whether the operator can be put on the machine. BACK seats people by this, and the rules check
// the open suggestion by it. It reads the tables and not a Balance, so that the rules also catch a
// change with no review after it.
fn State.can_seat(self, name: Name, to: Name) -> Bool {
  operator = @crew.operators.get(name) else return false
  machine = @crew.machines.get(to) else return false
  operator.post is not :away
    and operator.skills.has(machine.station)
    and not machine.is_broken
    and not @crew.is_staffed(to)
    and @sewing_on(to) is none
}

// The operator is in, and the move's machine is open to them.
spec fn State.can_be_made(self, move: Move) -> Bool {
  @crew.operators.get(move.operator) is some(operator)
    and operator.post is not :away
    and @is_open_to(operator, move.to)
}

// The operator is trained for the machine, which works and has nobody and nothing on it. This is
// what the claims go by, so it mustn't share any code with `can_seat`.
spec fn State.is_open_to(self, operator: Operator, name: Name) -> Bool {
  @crew.machines.get(name) is some(machine)
    and operator.skills.has(machine.station)
    and not machine.is_broken
    and (every _, anyone in @crew.operators { anyone.post != :at(name) })
    and every number: BundleNumber {
      if @open.row(number) is some(it) { not it.is_on(name) }
    }
}

// ## Bundles

pub fn State.bundle(self, number: BundleNumber) -> Bundle {
  @open.get(number) else @closed.get(number) else fail Rejection.missing
}

pub fn State.tally(self) -> Tally {
  // The whole line's headings add up to what was cut, and each is the sum of the bundles' own.
  claim if @adds_up() { counted(result) == @pieces_cut }

  spec rows = @open.entries()
  claim result.waiting == @closed_tally.waiting + rows.sum(row => row.1.tally().waiting)
  claim result.sewing == @closed_tally.sewing + rows.sum(row => row.1.tally().sewing)
  claim result.finished == @closed_tally.finished + rows.sum(row => row.1.tally().finished)
  claim result.scrapped == @closed_tally.scrapped + rows.sum(row => row.1.tally().scrapped)

  var tally = @closed_tally
  for at, (_, bundle) in @open.all().to_list() {
    spec done = rows[..at]

    invariant tally.waiting == @closed_tally.waiting + done.sum(row => row.1.tally().waiting)
    invariant tally.sewing == @closed_tally.sewing + done.sum(row => row.1.tally().sewing)
    invariant tally.finished == @closed_tally.finished + done.sum(row => row.1.tally().finished)
    invariant tally.scrapped == @closed_tally.scrapped + done.sum(row => row.1.tally().scrapped)
    invariant counted(tally) == counted(@closed_tally) + done.sum(row => row.1.pieces_cut())

    tally = tally.plus(bundle.tally())
  }

  tally
}

spec fn counted(it: Tally) -> Int { it.waiting + it.sewing + it.finished + it.scrapped }

pub fn State.held_by(self, operator: Name) -> BundleNumber? {
  claim every number: BundleNumber {
    (result == number) == (@open.row(number) is some(it) and it.is_held_by(operator))
  }

  @open.find(it => it.operator, operator).map(((number, _)) => number)
}

// The operator whose bundle is on the machine. They may have been moved since they picked it up.
pub fn State.sewing_on(self, machine: Name) -> Name? {
  claim every number: BundleNumber {
    if @open.row(number) is some(it) and it.is_on(machine) {
      any hand in it.hands() { hand.machine == machine and result == hand.operator }
    }
  }

  (_, bundle) = try @open.find(it => it.machine, machine)
  bundle.hands().first_where(hand => hand.machine == machine)?.operator
}

pub fn State.cut(edit self, number: BundleNumber, size: Shirts) {
  // A number is only ever used once, and any new one is accepted while there's room.
  spec is_new = (old @open).row(number) is none and (old @closed).row(number) is none
  claim succeeds == (is_new and (old @open).size() < 1_000)
  claim if succeeds {
    @open.row(number) == Bundle(size) and @pieces_cut == old @pieces_cut + 3 * size
  }

  // It takes that number off the plan, and no other.
  claim if succeeds {
    @planned.row(number) is none and @planned.differs_only_at(old @planned, number)
  }

  claim if succeeds { @keeps_rules(old self) }

  if @was_cut(number) { fail Rejection.exists }
  if @open.size() >= max_open_bundles { fail Rejection.full }
  bundle = Bundle(size)
  @pieces_cut += bundle.pieces_cut()
  @open.insert(number, bundle)
  @planned.remove(number)
}

fn State.was_cut(self, number: BundleNumber) -> Bool { @open.has(number) or @closed.has(number) }

// Starts an operator on a bundle. `sleeves` is the number on the sleeves' ticket, if they gave it.
pub fn State.pick_up(
  edit self,
  operator: Name,
  number: BundleNumber,
  sleeves: BundleNumber?,
  now: Moment,
) {
  // Sleeves from another bundle are refused, and nobody joins a bundle without showing both
  // tickets.
  claim if succeeds and sleeves is some(ticket) { ticket == number }
  claim if succeeds and sleeves is none and (old @open).get(number)?.stage == some(:apart) {
    (old @crew).operators.get(operator)?.post is some(:at(machine))
      and (old @crew).machines.get(machine)?.station != some(:join)
  }

  // It's that bundle that's taken, by that operator, on the machine that they're at.
  claim if succeeds {
    @crew.operators.get(operator)?.post is some(:at(machine))
      and @open.row(number) is some(bundle)
      and bundle.is_in(Hand { operator, machine, since: now })
      and @open.differs_only_at(old @open, number)
  }

  claim if succeeds { @keeps_rules(old self) }

  :at(machine) = @crew.operator(operator).post else fail Rejection.unseated
  station = @crew.machine(machine).station
  var bundle = @bundle(number)
  if @held_by(operator) is not none { fail Rejection.busy }
  needs_both_tickets = station is :join and bundle.stage is :apart
  if (needs_both_tickets or sleeves is not none) and sleeves != number { fail Rejection.unmatched }
  bundle.pick_up(station, Hand { operator, machine, since: now })
  @open.put(number, bundle)
}

// Passes a bundle on, and times the operator by it if they sewed all of it at that station.
pub fn State.pass_on(edit self, operator: Name, number: BundleNumber, now: Moment) {
  // The operator is timed by all their time on the bundle, and the shirts that are left after
  // scrap.
  claim before History.record(_, sewn_at, shirts, spent, ended) {
    (old self).bundle(number) returns bundle
      and bundle.place_held_by(operator) returns held
      and held.rework is none
      and bundle.time_spent(operator, now) returns some(time)
      and sewn_at == held.station
      and shirts == bundles.shirts_left(bundle, held.station)
      and spent == time
      and ended == now
  }

  // Every bundle that they sewed alone is timed.
  claim if succeeds
      and (old self).bundle(number) returns bundle
      and bundle.time_spent(operator, now) returns some(_) {
    History.record called
  }

  claim if succeeds { @keeps_rules(old self) }

  before = @bundle(number)
  station = before.place_held_by(operator).station
  if before.time_spent(operator, now) is some(spent) {
    var history = @histories.get((station.name, operator)) else History {}
    history.record(station, before.shirts_to_sew(station), spent, now)
    @histories.put((station.name, operator), history)
  }

  @edit_bundle(number, bundle => bundle.pass_on(operator))
}

pub fn State.edit_bundle(edit self, number: BundleNumber, change: fn(edit Bundle) fails Rejection) {
  var bundle = @bundle(number)
  change(edit bundle)
  @save_bundle(number, bundle)
}

fn State.save_bundle(edit self, number: BundleNumber, take bundle: Bundle) {
  spec was = (old @open).row(number) else (old @closed).row(number)
  claim if was is some(it) and (old bundle).comes_after(it) { @keeps_rules(old self) }
  claim identical(@crew, old @crew) and @open.differs_only_at(old @open, number)
  claim if was is some(it) and (old bundle).comes_after(it) and (old self).is_filed() {
    @has_started_nothing(old self)
  }

  claim @open.row(number) is none or @open.row(number) == old bundle

  if bundle.is_open() {
    @open.put(number, bundle)
  } else {
    @open.remove(number)
    @closed_tally = @closed_tally.plus(bundle.tally())
    @closed.insert(number, bundle)
  }
}

// Returns whatever the operator is sewing to its pile.
fn State.put_back_work(edit self, operator: Name, now: Moment) {
  claim if succeeds and (old self).is_filed() { @has_started_nothing(old self) }
  claim if succeeds and (old self).is_filed() and (old self).has_no_shared_hands() {
    every number: BundleNumber, place: Place {
      if @is_sewing(number, place) { place.hand?.operator != operator }
    }
  }

  claim if succeeds { @keeps_count(old self) }

  number = @held_by(operator) else return
  @edit_bundle(number, bundle => bundle.put_back(operator, now))
}

// ## The cutting plan

pub fn State.plan(edit self, batch: Batch, now: Moment) {
  // Each number in the range that was never cut is planned afresh, and nothing else changes.
  claim identical(self, State { ..old self, planned: @planned })
  claim if batch.is_valid(now) { @has_planned(old self, batch, batch.last + 1) }

  // It's accepted exactly when it's valid, names an uncut number, and doesn't overfill the plan.
  spec has_uncut = any number: BundleNumber {
    batch.first <= number <= batch.last and (old self).is_uncut(number)
  }

  claim succeeds == (batch.is_valid(now) and has_uncut and @planned.size() <= 1_000)
  claim if succeeds { @keeps_rules(old self) }

  if not batch.is_valid(now) { fail Rejection.bad }
  var is_any_planned = false
  for number in batch.first..batch.last + 1 {
    invariant is_any_planned
      == any other: BundleNumber { batch.first <= other < number and (old self).is_uncut(other) }

    if @was_cut(number) { continue }
    @planned.put(number, batch.bundle(number))
    is_any_planned = true
  }

  if not is_any_planned { fail Rejection.exists }
  if @planned.size() > cutting.max_planned { fail Rejection.full }
}

// The batch's uncut numbers below `end` are planned as it says, and the rest are as they were.
spec fn State.has_planned(self, was: State, batch: Batch, end: Int) -> Bool {
  every number: BundleNumber {
    if batch.first <= number < end and was.is_uncut(number) {
      @planned.row(number) == batch.bundle(number)
    } else {
      @planned.row(number) == was.planned.row(number)
    }
  }
}

pub fn State.unplan(edit self, first: BundleNumber, last: BundleNumber) {
  // Just the planned bundles in the range are dropped, and nothing else changes.
  claim succeeds == (first <= last)
  claim identical(self, State { ..old self, planned: @planned })
  claim every number: BundleNumber {
    @planned.row(number) == if first <= number <= last { none } else { (old @planned).row(number) }
  }

  claim if succeeds { @keeps_rules(old self) }

  if last < first { fail Rejection.bad }
  numbers = @planned.all().keys()
  for at, number in numbers {
    invariant every other: BundleNumber {
      is_dropped = first <= other <= last and numbers[..at].has(other)
      @planned.row(other) == if is_dropped { none } else { (old @planned).row(other) }
    }

    if first <= number <= last { @planned.remove(number) }
  }
}

// ## The crew

pub fn State.clock_out(edit self, operator: Name, now: Moment) {
  // They're out, and their own machine is the one that they were at. Nobody else's changes.
  spec was = (old @crew).operators.get(operator)?.post
  claim if succeeds { @crew.operators.get(operator)?.post == some(:away) }
  claim if succeeds and was is some(:at(machine)) { @crew.own_machine_of(operator) == machine }
  claim if succeeds and was is some(:spare) { @crew.own_machine_of(operator) is none }
  claim if succeeds { @crew.differs_only_in(old @crew, operator) }

  // So a second OUT finds them out, and changes nothing.
  claim if was is some(:away) and (old self).is_attended() {
    succeeds and identical(self, old self)
  }

  claim if succeeds { @keeps_rules(old self) }

  @crew.clock_out(operator)
  @put_back_work(operator, now)
}

// Clocks an operator in at their own machine, or as spare if they can't be seated there.
pub fn State.come_back(edit self, name: Name) {
  spec was = (old @crew).operators.get(name)
  claim succeeds == (was is not none)

  // They're at their own machine exactly when it's fit for them, and are otherwise spare.
  claim if was is some(it) and it.post is :away {
    if it.own_machine is some(machine) and (old self).is_open_to(it, machine) {
      @crew.operators.get(name) == Operator { ..it, post: :at(machine) }
    } else {
      @crew.operators.get(name) == Operator { ..it, post: :spare }
    }
  }

  // So a second BACK finds them in, and changes nothing.
  claim if was is some(it) and it.post is not :away { identical(self, old self) }

  // Nobody else's place changes, and no bundle moves.
  claim identical(self, State { ..old self, crew: @crew })
    and @crew.differs_only_in(old @crew, name)
  claim if succeeds { @keeps_rules(old self) }

  operator = @crew.operator(name)
  if operator.post is not :away { return }
  @crew.clock_in(name)
  if operator.own_machine is some(machine) and @can_seat(name, machine) {
    @crew.move(name, machine)
  }
}

pub fn State.remove_operator(edit self, operator: Name) {
  claim if succeeds {
    not @crew.operators.has(operator) and @crew.differs_only_in(old @crew, operator)
  }

  claim if succeeds { @keeps_rules(old self) }
  claim if succeeds and (old self).is_filed() {
    every number: BundleNumber { @open.row(number)?.has_spells_by(operator) != true }
  }

  @crew.remove_operator(operator)
  for station in Station.all { @histories.remove((station.name, operator)) }

  // The name may be given to someone else, who mustn't be timed by this operator's work.
  numbers = @open.all().keys()
  for at, number in numbers {
    invariant @keeps_rules(old self)
    invariant if (old self).is_filed() {
      @is_filed() and every other: BundleNumber {
        if @open.row(other)?.has_spells_by(operator) == true { numbers[at..].has(other) }
      }
    }

    if @bundle(number).has_spells_by(operator) {
      @edit_bundle(number, bundle => bundle.forget_spells_by(operator))
    }
  }
}

pub fn State.mark_broken(edit self, machine: Name, now: Moment) {
  claim if succeeds { @keeps_rules(old self) }

  @crew.mark_broken(machine)
  if @sewing_on(machine) is some(operator) { @put_back_work(operator, now) }

  // Nothing is left on the machine. Saying so keeps the proof quick.
  prove if (old self).is_attended() {
    every number: BundleNumber, place: Place {
      if @is_sewing(number, place) {
        (old self).is_sewing(number, place) and place.hand?.machine != machine
      }
    }
  }
}

pub fn State.remove_machine(edit self, machine: Name) {
  // It's nobody's own machine any more, and everyone else keeps theirs.
  claim if succeeds {
    every operator: Name {
      was = (old @crew).own_machine_of(operator)
      @crew.own_machine_of(operator) == if was == machine { none } else { was }
    }
  }

  claim if succeeds { @keeps_rules(old self) }

  @crew.remove_machine(machine)
  if @sewing_on(machine) is not none { fail Rejection.occupied }
}

// ## Speeds

pub fn State.balance(self, now: Moment) -> Balance {
  balance_of(@crew, @open, @planned, @histories, now)
}

// This is given only what it reads, so a proof knows that no other edit changes its result.
fn balance_of(
  people: Crew,
  open: OpenBundles,
  planned: Plan,
  histories: Histories,
  now: Moment,
) -> Balance {
  // The work to come, and the machines and operators that are sewing, are those of the bundles on
  // the line, except that an expected bundle is work to come for every station.
  claim identical(result.crew, people)
  claim every station: Station {
    result.needed.has(station) == any number: BundleNumber {
      (open.row(number) is some(bundle) and bundle.needs(station))
        or (planned.row(number) is some(it) and it.is_expected(now))
    }
  }

  claim every machine: Name {
    result.loaded.has(machine)
      == any number: BundleNumber { open.row(number) is some(bundle) and bundle.is_on(machine) }
  }

  claim every operator: Name {
    result.busy.has(operator)
      == any number: BundleNumber { open.row(number) is some(it) and it.is_held_by(operator) }
  }

  spec rows = open.entries().map(row => row.1)
  claim every operator: Name, station: Station {
    found = result.speeds.own.get((operator, station))
    speeds.is_own_speed(found, rows, histories, operator, station, now)
  }

  expects_cutting = not cutting.expected(planned, now).is_empty()
  on_line = open.all().values()
  pace = Speeds(speeds.own_speeds(on_line, histories, now))
  Balance(people, pace, on_line, expects_cutting)
}

// ## Moves and suggestions

pub fn State.review(edit self, now: Moment) {
  claim identical(self, State { ..old self, suggestions: @suggestions })
  claim @is_reviewed(now)

  @suggestions.review(@balance(now), now)
}

pub fn State.needs_review(self, now: Moment) -> Bool {
  claim result == not @is_reviewed(now)

  var reviewed = copy @suggestions
  reviewed.review(@balance(now), now)
  reviewed.open != @suggestions.open
}

// An operator who is in the middle of a bundle finishes it on their old machine.
pub fn State.move(edit self, operator: Name, to: Name, supervisor: Str, now: Moment) {
  claim if succeeds { @keeps_rules(old self) }

  @crew.move(operator, to)
  if @sewing_on(to) is some(other) and other != operator { fail Rejection.occupied }
  @suggestions.record_move(operator, to, supervisor, now)
}

pub fn State.accept(edit self, id: Int, supervisor: Str, now: Moment) {
  claim if succeeds { @keeps_rules(old self) }

  // It makes the open suggestion's own move, and marks that suggestion as taken.
  claim if succeeds {
    old @suggestions.open is some(was)
      and was.id == id
      and (old self).can_be_made(was.move)
      and @crew.operators.get(was.move.operator)?.post == some(:at(was.move.to))
      and @suggestions.open is none
      and @suggestions.taken.last()?.suggestion == was
  }

  move = @suggestions.move_to_accept(id, @balance(now))
  @move(move.operator, move.to, supervisor, now)
}
