// One bundle of cut cloth, and the rules for moving it along the line. Other modules can't write
// its fields.
//
// A bundle starts as two stacks, its bodies and its sleeves, which travel apart. Once they're
// joined, the two stacks are always in the same place.
import server/store
import ./crew { Name }
import ./rejection { Rejection }
import ./spells { Spells }
import ./stations { Part, Station }

const max_shirts = 1_000

pub type BundleNumber = Int where 1 <= it <= 999_999_999
pub type Shirts = Int where 1 <= it <= max_shirts
pub type Pieces = Int where 0 <= it <= 2 * max_shirts

// Who is sewing a stack.
pub data Hand { operator: Name, machine: Name, since: Moment }

// A stack that was sent back has this many shirts' worth to sew again, and then returns to the
// station that found the fault.
pub data Rework { shirts: Shirts, found_at: Station }

// A stack that isn't in anyone's hand is waiting in the station's pile.
pub data Place { station: Station, hand: Hand? = none, rework: Rework? = none }

// Where a stack goes once it's sewn, or none at the end of the line.
fn Place.next_station(self) -> Station? { @rework?.found_at else @station.next() }

// Whether a stack that's here has yet to be started at the station.
fn Place.needs(self, station: Station) -> Bool {
  if @is_pile_of(station) { return true }
  next = @next_station() else return false
  next == station or next.leads_to(station)
}

// Whether it's a place for bodies or sleeves that haven't been joined.
fn Place.suits_loose(self, part: Part) -> Bool {
  match @rework {
    some(rework) => @station.sews == part and rework.found_at.receives(part)
    none => @station.receives(part)
  }
}

// A bundle's bodies, or its sleeves. `pieces` doesn't include those that were scrapped.
pub data Stack {
  pieces: Pieces,
  scrapped: Pieces = 0,
  place: Place,
  // The spells that have ended at its station, or during rework, at the one that found the fault.
  spells: Spells = :unstarted,
}

pub Stack is store.Row {
  version = 2

  // Nothing says who had an interrupted stack, or for how long. One that's away for rework was
  // interrupted, even if it was saved before there was a field for that.
  fn upgrade(take old: StackV1) -> Stack {
    is_interrupted = old.was_interrupted or old.place.rework is not none
    spells: Spells = if is_interrupted { :unknown } else { :unstarted }
    Stack { pieces: old.pieces, scrapped: old.scrapped, place: old.place, spells }
  }
}

data StackV1 { pieces: Pieces, scrapped: Pieces = 0, place: Place, was_interrupted: Bool = false }

pub StackV1 is store.Row

// Its spells, if it left the hand that it's in now. Sewing rework isn't a spell.
fn Stack.spells_until(self, now: Moment) -> Spells {
  hand = @place.hand else return @spells
  if @place.rework is none { @spells.plus(hand.operator, hand.since, now) } else { @spells }
}

fn Stack.put_back(edit self, now: Moment) {
  @spells = @spells_until(now)
  @place.hand = none
}

// Each station starts from nothing, but rework returns to one that has already started.
fn Stack.pass_to(edit self, station: Station) {
  if @place.rework is none { @spells = :unstarted }
  @place = Place { station }
}

// A stack's spells only change when it leaves the hand of someone who wasn't reworking it. They
// start again if it has gone on down the line, and never otherwise.
spec fn tracks_spells(now: Stack, was: Stack) -> Bool {
  has_left_hand = was.place.hand is not none and now.place.hand is none
  if not has_left_hand or was.place.rework is not none { return now.spells == was.spells }
  (now.spells is :unstarted) == (was.place.station.next() == now.place.station)
}

// If the stack has left a hand, that spell was the operator's and has been added, up to `ended`.
spec fn has_added_spell(now: Stack, was: Stack, operator: Name, ended: Moment) -> Bool {
  hand = was.place.hand else return true
  if now.place.hand is not none or was.place.rework is not none { return true }
  hand.operator == operator and now.spells == was.spells.plus(operator, hand.since, ended)
}

pub type Stage = apart | joined | finished | written_off

pub type Bundle {
  pub readonly size: Shirts,
  pub readonly bodies: Stack,
  pub readonly sleeves: Stack,
  pub readonly stage: Stage = :apart,
}
  // No piece is lost or made up. A shirt is cut as one body and two sleeves.
  claim @bodies.pieces + @bodies.scrapped == @size
  claim @sleeves.pieces + @sleeves.scrapped == 2 * @size

  // Nothing gets past the join without being joined.
  claim if @stage is :apart {
    @bodies.place.suits_loose(:bodies) and @sleeves.place.suits_loose(:sleeves)
  }

  // Each shirt has two of this bundle's own sleeves, and they stay with it.
  claim if @stage is :joined | :finished {
    @sleeves.pieces == 2 * @bodies.pieces and @sleeves.place == @bodies.place
  }

  // A bundle stays on the line only while it can make a shirt, and leaves nothing behind otherwise.
  claim if @stage is :written_off {
    @bodies.pieces == 0 and @sleeves.pieces == 0
  } else {
    @bodies.pieces >= 1 and @sleeves.pieces >= 2
  }

  // At the join, an operator has both stacks or neither.
  claim if @bodies.place.station is :join and @bodies.place.hand is not none {
    @sleeves.place == @bodies.place
  }
  claim if @sleeves.place.station is :join and @sleeves.place.hand is not none {
    @sleeves.place == @bodies.place
  }

  // Scrap never comes back, and a bundle that has left the line stays as it was.
  claim every method {
    @size == old @size
      and @bodies.scrapped >= old @bodies.scrapped
      and @sleeves.scrapped >= old @sleeves.scrapped
      and ((old self).is_open() or self == old self)
  }
  claim every method except [forget_spells_by] {
    not @is_open()
      or (tracks_spells(@bodies, old @bodies) and tracks_spells(@sleeves, old @sleeves))
  }

pub Bundle is store.Row

pub fn Bundle.new(size: Shirts) -> Bundle {
  claim result.size == size and result.tally() == Tally { waiting: 3 * size }
  claim result.bodies.spells is :unstarted and result.sleeves.spells is :unstarted

  Bundle {
    size,
    bodies: Stack { pieces: size, place: Place { station: :shoulder } },
    sleeves: Stack { pieces: 2 * size, place: Place { station: :cuff } },
  }
}

// ## Where it is

pub fn Bundle.is_open(self) -> Bool { @stage is :apart | :joined }

// The places on the line that have some of this bundle, each listed once.
pub fn Bundle.places(self) -> List<Place> {
  if not @is_open() { return [] }
  if @bodies.place == @sleeves.place { [@bodies.place] } else { [@bodies.place, @sleeves.place] }
}

pub fn Bundle.hands(self) -> List<Hand> {
  claim every hand: Hand { result.has(hand) == @is_in(hand) }
  claim every machine: Name {
    @is_on(machine) == any hand in result { hand.machine == machine }
  }

  claim every operator: Name {
    @is_held_by(operator) == any hand in result { hand.operator == operator }
  }

  @places().filter_map(place => place.hand)
}

pub spec fn Bundle.is_in(self, hand: Hand) -> Bool {
  @is_open() and (@bodies.place.hand == hand or @sleeves.place.hand == hand)
}

pub spec fn Bundle.is_sewn_in(self, place: Place) -> Bool {
  @is_open() and place.hand is not none and (@bodies.place == place or @sleeves.place == place)
}

// It could be that open bundle, after a report that starts nobody on it.
pub spec fn Bundle.comes_after(self, was: Bundle) -> Bool {
  was.is_open()
    and @size == was.size
    and (not @is_sewn_in(@bodies.place) or was.is_sewn_in(@bodies.place))
    and (not @is_sewn_in(@sleeves.place) or was.is_sewn_in(@sleeves.place))
}

pub spec fn Bundle.is_on(self, machine: Name) -> Bool {
  @is_open() and (@bodies.place.hand?.machine == machine or @sleeves.place.hand?.machine == machine)
}

// Whether some of the bundle has yet to be started at the station.
pub fn Bundle.needs(self, station: Station) -> Bool {
  claim result
    == (@is_open()
      and (is_bound_for(@bodies.place, station) or is_bound_for(@sleeves.place, station)))
  claim if @is_ready_at(station) { result }

  @is_open() and (@bodies.place.needs(station) or @sleeves.place.needs(station))
}

// Rework skips the stations between the one that redoes it and the one that found the fault.
spec fn is_bound_for(place: Place, station: Station) -> Bool {
  if station == place.station and place.hand is none { return true }
  match place.rework {
    some(rework) => station == rework.found_at or stations.route_after(rework.found_at).has(station)
    none => stations.route_after(place.station).has(station)
  }
}

// Whether all that the station needs of this bundle is in its pile.
pub fn Bundle.is_ready_at(self, station: Station) -> Bool {
  @is_open() and match station.sews {
    :bodies => @bodies.place.is_pile_of(station)
    :sleeves => @sleeves.place.is_pile_of(station)
    :shirts => @bodies.place.is_pile_of(station) and @sleeves.place.is_pile_of(station)
  }
}

pub fn Bundle.is_being_sewn_at(self, station: Station) -> Bool {
  place = @stack_for(station).place
  @is_open() and place.station == station and place.hand is not none
}

// Whether this one of the bundle's stacks is at the join, and the other hasn't arrived.
pub fn Bundle.awaits_mate(self, stack: Stack) -> Bool {
  @stage is :apart and stack.place.station is :join and @bodies.place != @sleeves.place
}

// The stack that the station works on. From the join onward, the bodies stand for both.
pub fn Bundle.stack_for(self, station: Station) -> Stack {
  claim result == if station is :cuff { @sleeves } else { @bodies }

  if station.sews is :sleeves { @sleeves } else { @bodies }
}

fn Place.is_pile_of(self, station: Station) -> Bool { @station == station and @hand is none }

pub spec fn Bundle.is_held_by(self, operator: Name) -> Bool {
  @is_open()
    and (@bodies.place.hand?.operator == operator or @sleeves.place.hand?.operator == operator)
}

pub fn Bundle.place_held_by(self, operator: Name) -> Place {
  if @is_open() and @bodies.place.hand?.operator == operator { return @bodies.place }
  if @is_open() and @sleeves.place.hand?.operator == operator { return @sleeves.place }
  fail Rejection.unheld
}

// All the time that the operator has had the bundle at the station where they have it now. It's
// none if that doesn't show how fast they sew.
pub fn Bundle.time_spent(self, operator: Name, now: Moment) -> Duration? {
  claim succeeds == @is_held_by(operator)
  claim if succeeds and @place_held_by(operator) returns held and held.hand is some(hand) {
    stack = @stack_for(held.station)
    stack.place == held and match stack.spells.plus(operator, hand.since, now) {
      :alone(_, time) if held.rework is none => result == time
      else => result is none
    }
  }

  held = @place_held_by(operator)
  if held.rework is not none { return none }
  :alone(_, time) = @stack_for(held.station).spells_until(now) else return none
  time
}

pub fn Bundle.has_spells_by(self, operator: Name) -> Bool {
  @bodies.spells.are_by(operator) or @sleeves.spells.are_by(operator)
}

pub fn Bundle.forget_spells_by(edit self, operator: Name) {
  claim if (old self).is_open() { @comes_after(old self) and not @has_spells_by(operator) }
  claim @stage == old @stage
  claim has_only_forgotten(@bodies, old @bodies, operator)
  claim has_only_forgotten(@sleeves, old @sleeves, operator)

  if not @is_open() { return }
  if @bodies.spells.are_by(operator) { @bodies.spells = :unknown }
  if @sleeves.spells.are_by(operator) { @sleeves.spells = :unknown }
}

spec fn has_only_forgotten(now: Stack, was: Stack, operator: Name) -> Bool {
  now == was or (was.spells.are_by(operator) and now == Stack { ..was, spells: :unknown })
}

// ## Moving it

pub fn Bundle.pick_up(edit self, station: Station, hand: Hand) {
  // Work at the join only starts when this bundle's bodies and its sleeves are both waiting there.
  claim if succeeds and station is :join {
    (old @bodies.place).station is :join
      and (old @bodies.place).hand is none
      and (old @sleeves.place).station is :join
      and (old @sleeves.place).hand is none
  }

  // A bundle that's ready can be taken. Its pieces go from waiting to being sewn, in that hand.
  claim succeeds == (old self).is_ready_at(station)
  claim if succeeds { @is_in(hand) and @tally().sewing > (old self).tally().sewing }

  claim has_same_outcome(self, old self)

  if not @is_ready_at(station) { fail Rejection.unready }
  if @stage is :joined or station.sews is not :sleeves { @bodies.place.hand = hand }
  if @stage is :joined or station.sews is not :bodies { @sleeves.place.hand = hand }
}

// Returns what the operator is sewing to the station's pile.
pub fn Bundle.put_back(edit self, operator: Name, now: Moment) {
  claim if succeeds { @comes_after(old self) }
  claim succeeds == (old self).is_held_by(operator)
  claim if succeeds { @tally().waiting > (old self).tally().waiting }
  claim has_same_outcome(self, old self)
  claim has_added_spell(@bodies, old @bodies, operator, now)
  claim has_added_spell(@sleeves, old @sleeves, operator, now)

  held = @place_held_by(operator)
  if @bodies.place == held { @bodies.put_back(now) }
  if @sleeves.place == held { @sleeves.put_back(now) }
}

// Passes what the operator is sewing on to the next station.
pub fn Bundle.pass_on(edit self, operator: Name) {
  claim if succeeds { @comes_after(old self) }
  claim succeeds == (old self).is_held_by(operator)

  // The next station starts from nothing, unless this was rework.
  claim has_started_afresh(@bodies, old @bodies) and has_started_afresh(@sleeves, old @sleeves)

  // No station is skipped.
  claim every station: Station { @needs(station) == (old self).needs(station) }
  claim if (old self).place_held_by(operator) returns held {
    // Shirts are finished when they leave the check, and only joined at the join.
    (@stage is :finished) == (held.station is :check and held.rework is none)
      and (@stage is :apart) == (old @stage is :apart and held.station is not :join)
      // Nothing is scrapped but what can't make a shirt at the join.
      and shirts_left(self, :join) == shirts_left(old self, :join)
      and (held.station is :join or @tally().scrapped == (old self).tally().scrapped)
  }

  held = @place_held_by(operator)
  if held.station is :join {
    // What's left over can't be used in another bundle, so it's scrap.
    shirts = @shirts_worth(:shirts)
    @bodies.scrap(@bodies.pieces - shirts)
    @sleeves.scrap(@sleeves.pieces - 2 * shirts)
    @stage = :joined
  }

  next = held.next_station()
  to = next else held.station
  if @bodies.place == held { @bodies.pass_to(to) }
  if @sleeves.place == held { @sleeves.pass_to(to) }
  if next is none { @stage = :finished }
}

// Sends what the operator is sewing back to an earlier station, to have some of it sewn again.
pub fn Bundle.send_back(edit self, operator: Name, to: Station, shirts: Shirts, now: Moment) {
  claim if succeeds { @comes_after(old self) }
  claim if succeeds { (old self).is_held_by(operator) and @is_ready_at(to) }
  claim if succeeds { @shirts_to_sew(to) == shirts }
  claim has_same_outcome(self, old self)
  claim has_added_spell(@bodies, old @bodies, operator, now)
  claim has_added_spell(@sleeves, old @sleeves, operator, now)

  // It comes back to the station that found the fault, and skips none that it had yet to reach.
  claim if succeeds and (old self).place_held_by(operator) returns held { @needs(held.station) }
  claim every station: Station {
    if (old self).needs(station) { @needs(station) }
  }

  held = @place_held_by(operator)
  if held.rework is not none { fail Rejection.reworking }
  if not to.leads_to(held.station) { fail Rejection.downstream }
  if shirts > @shirts_worth(to.sews) { fail Rejection.miscount }

  // If the fault is found at the join, the other stack waits there.
  @put_back(operator, now)
  place = Place { station: to, rework: Rework { shirts, found_at: held.station } }
  if @stage is :joined or to.sews is :bodies { @bodies.place = place }
  if @stage is :joined or to.sews is :sleeves { @sleeves.place = place }
}

spec fn has_started_afresh(now: Stack, was: Stack) -> Bool {
  now.place == was.place or was.place.rework is not none or now.spells is :unstarted
}

// No piece has been joined, finished or scrapped in between.
spec fn has_same_outcome(now: Bundle, was: Bundle) -> Bool {
  now.stage == was.stage
    and now.bodies.pieces == was.bodies.pieces
    and now.sleeves.pieces == was.sleeves.pieces
}

// ## Scrap

// Scraps `count` of the `had` bodies, sleeves or shirts that the operator has. If they send the
// report twice, `had` is wrong the second time, so nothing more is scrapped.
pub fn Bundle.scrap(edit self, operator: Name, part: Part, count: Pieces, had: Pieces) {
  claim if succeeds { @comes_after(old self) }

  // Just the pieces that were named are scrapped, unless too few are left to make a shirt.
  claim if succeeds and @is_open() {
    @bodies.scrapped == old @bodies.scrapped + (if part is :sleeves { 0 } else { count })
      and @sleeves.scrapped
        == old @sleeves.scrapped + match part {
          :bodies => 0
          :sleeves => count
          :shirts => 2 * count
        }
  }

  claim if succeeds { (old self).is_held_by(operator) }
  claim if succeeds and not @is_open() {
    @stage is :written_off and match part {
      :bodies | :shirts => count == old @bodies.pieces
      :sleeves => old @sleeves.pieces - count < 2
    }
  }

  held = @place_held_by(operator)
  stack = if part is :sleeves { @sleeves } else { @bodies }
  has_part = stack.place == held and (part is :shirts) == (@stage is :joined)
  if not has_part or stack.pieces != had or count > had { fail Rejection.miscount }

  (bodies, sleeves) = match part {
    :bodies => (count, 0)
    :sleeves => (0, count)
    :shirts => (count, 2 * count)
  }

  if @bodies.pieces - bodies < 1 or @sleeves.pieces - sleeves < 2 { return @write_off() }
  @bodies.scrap(bodies)
  @sleeves.scrap(sleeves)
}

// Scraps all that's left of the bundle, wherever it is.
pub fn Bundle.write_off(edit self) {
  claim if succeeds { @comes_after(old self) }
  claim succeeds == (old self).is_open()
  claim if succeeds { @tally() == Tally { scrapped: 3 * @size } }

  if not @is_open() { fail Rejection.closed }
  @bodies.scrap(@bodies.pieces)
  @sleeves.scrap(@sleeves.pieces)
  @stage = :written_off
}

fn Stack.scrap(edit self, count: Pieces) {
  @pieces -= count
  @scrapped += count
}

// ## Counting

pub data Tally { waiting: Int = 0, sewing: Int = 0, finished: Int = 0, scrapped: Int = 0 }

pub fn Tally.plus(self, other: Tally) -> Tally {
  Tally {
    waiting: @waiting + other.waiting,
    sewing: @sewing + other.sewing,
    finished: @finished + other.finished,
    scrapped: @scrapped + other.scrapped,
  }
}

pub fn Tally.total(self) -> Int { @waiting + @sewing + @finished + @scrapped }

// How many shirts the bundle has that part for.
fn Bundle.shirts_worth(self, part: Part) -> Int {
  match part {
    :bodies => @bodies.pieces
    :sleeves => @sleeves.pieces / 2
    :shirts => min(@bodies.pieces, @sleeves.pieces / 2)
  }
}

// How many shirts' worth of what the station sews was cut, and hasn't been scrapped.
pub spec fn shirts_left(bundle: Bundle, station: Station) -> Int {
  bodies = bundle.size - bundle.bodies.scrapped
  pairs = (2 * bundle.size - bundle.sleeves.scrapped) / 2
  match station {
    :shoulder | :neck => bodies
    :cuff => pairs
    :join | :side | :hem | :check => min(bodies, pairs)
  }
}

// How much work the bundle is for a station that it has reached.
pub fn Bundle.shirts_to_sew(self, station: Station) -> Int {
  // Scrap is never work. The station has all that's left to sew, or as much of it as was sent back.
  spec stack = if station is :cuff { @sleeves } else { @bodies }
  claim result == min(shirts_left(self, station), stack.place.rework?.shirts else max_shirts)

  whole = @shirts_worth(station.sews)

  // Some of the faulty pieces may have been scrapped since they were sent back.
  if @stack_for(station).place.rework is some(rework) { min(rework.shirts, whole) } else { whole }
}

pub fn Bundle.shirts_waiting_at(self, station: Station) -> Int {
  if @is_ready_at(station) { @shirts_to_sew(station) } else { 0 }
}

pub fn Bundle.pieces_cut(self) -> Int {
  claim result == @bodies.pieces + @bodies.scrapped + @sleeves.pieces + @sleeves.scrapped

  3 * @size
}

// The pieces under all four headings.
pub fn Bundle.pieces_counted(self) -> Int {
  claim never panics
  claim result == 3 * @size

  @tally().total()
}

pub fn Bundle.tally(self) -> Tally {
  // Every piece that was cut is counted exactly once.
  claim result.waiting + result.sewing + result.finished + result.scrapped == 3 * @size
  claim result.waiting >= 0 and result.sewing >= 0 and result.finished >= 0 and result.scrapped >= 0

  // Each is under the right heading. With the sum above, that also fixes how many are waiting.
  claim result.scrapped == @bodies.scrapped + @sleeves.scrapped
  claim result.finished == if @stage is :finished { 3 * @bodies.pieces } else { 0 }
  claim result.sewing == if @is_open() { in_hand(@bodies) + in_hand(@sleeves) } else { 0 }
  claim @is_open() or result.waiting == 0

  @tally_of(@bodies).plus(@tally_of(@sleeves))
}

spec fn in_hand(stack: Stack) -> Int {
  if stack.place.hand is none { 0 } else { stack.pieces }
}

fn Bundle.tally_of(self, stack: Stack) -> Tally {
  Stack { pieces, scrapped, place, .. } = stack
  if @stage is :finished {
    Tally { finished: pieces, scrapped }
  } else if place.hand is none {
    Tally { waiting: pieces, scrapped }
  } else {
    Tally { sewing: pieces, scrapped }
  }
}
