// Compares the stations' speeds, to find the one that holds the line back and a move that helps it.
import ./bundles { Bundle }
import ./crew { Crew, Name, Post }
import ./speeds { Speeds }
import ./stations { Station }

// A move has to leave the operator's old station this much faster than the slowest was. Otherwise
// it just shifts the trouble, and people would be sent back and forth.
const margin_percent = 10

// The line at one moment.
pub type Balance {
  pub readonly crew: Crew,
  pub readonly speeds: Speeds,
  rates: Map<Station, Size>,
  pub readonly needed: Set<Station>,  // The stations that have work to come.
  pub readonly loaded: Set<Name>,     // The machines that have a bundle on them.
  pub readonly busy: Set<Name>,       // The operators who have a bundle in hand.
}
  claim every station: Station {
    (@rates.get(station) else 0) == rate_of(@crew, @speeds, station)
  }

// A station's rate is the sum of the speeds of the operators who are at it.
spec fn rate_of(people: Crew, pace: Speeds, station: Station) -> Int {
  people.operators.entry_list().sum(it => share_of(people, pace, it.key, station))
}

spec fn share_of(people: Crew, pace: Speeds, operator: Name, station: Station) -> Int {
  if people.station_of(operator) == station { pace.expected(operator, station) } else { 0 }
}

pub fn Balance.new(
  take people: Crew,
  take pace: Speeds,
  open: [Bundle],
  expects_cutting: Bool,
) -> Balance {
  claim identical(result.crew, people) and identical(result.speeds, pace)
  claim every station: Station {
    result.needed.has(station) == (expects_cutting or any bundle in open { bundle.needs(station) })
  }

  claim every machine: Name {
    result.loaded.has(machine) == any bundle in open { bundle.is_on(machine) }
  }

  claim every operator: Name {
    result.busy.has(operator) == any bundle in open { bundle.is_held_by(operator) }
  }

  var rates = Map<Station, Size>()
  for name, _ in people.operators {
    invariant every each: Station {
      (rates.get(each) else 0) + _rest.entry_list().sum(it => share_of(people, pace, it.key, each))
        == rate_of(people, pace, each)
    }

    station = people.station_of(name) else continue
    rates.get_or_insert(station, 0) += pace.expected(name, station)
  }

  needed = Set.of(
    Station.all.filter(station => expects_cutting or open.any(bundle => bundle.needs(station)))
  )
  (loaded, busy) = machines_and_operators_sewing(open)
  Balance { crew: people, speeds: pace, rates, needed, loaded, busy }
}

fn machines_and_operators_sewing(open: [Bundle]) -> (Set<Name>, Set<Name>) {
  claim every machine: Name {
    result.0.has(machine) == any bundle in open { bundle.is_on(machine) }
  }

  claim every operator: Name {
    result.1.has(operator) == any bundle in open { bundle.is_held_by(operator) }
  }

  var machines = Set<Name>(), operators = Set<Name>()
  for bundle in open {
    for hand in bundle.hands() {
      machines.add(hand.machine)
      operators.add(hand.operator)
    }
  }

  (machines, operators)
}

// The shirts an hour that the station's operators can sew between them.
pub fn Balance.rate(self, station: Station) -> Int {
  claim result == rate_of(@crew, @speeds, station)

  @rates.get(station) else 0
}

// A station with no work to come holds nothing back, however slow it is. Several may tie.
pub fn Balance.is_slowest(self, station: Station) -> Bool {
  claim result == is_bottleneck(self, station)

  @needed.has(station) and @needed.all(other => @rate(station) <= @rate(other))
}

// ## Moves

pub data Move { operator: Name, from: Post, to: Name, station: Station }

pub type Objection =
  | operator  // The operator has moved or left, or isn't trained for the station.
  | machine   // The machine is in use, broken or gone.
  | balance   // The station isn't the slowest, or the operator's own station can't spare them.

// Returns why a move shouldn't be suggested, or none if it's sound.
pub fn Balance.objection(self, move: Move) -> Objection? {
  claim (result is none) == is_sound(self, move)

  operator = @crew.operators.get(move.operator) else return :operator
  if operator.post != move.from or operator.post is :away { return :operator }
  if not operator.skills.has(move.station) { return :operator }
  if not @is_free(move.to, move.station) { return :machine }
  if not @is_slowest(move.station) { return :balance }
  if @rate_left_by(move.operator) is some(left)
      and 100 * left <= (100 + margin_percent) * @rate(move.station) {
    return :balance
  }

  none
}

// Returns the sound move that leaves the slower of its two stations fastest.
pub fn Balance.best_move(self) -> Move? {
  claim if result is some(move) { @objection(move) is none }

  // If any move at all is sound then one is found, and no sound move is better.
  claim every other: Move {
    if is_sound(self, other) { result is some(best) and not is_better(self, other, best) }
  }

  var moves = List<Move>()
  for at, station in Station.all {
    invariant every other: Move {
      if is_sound(self, other) and Int(other.station) < at { has_match(self, moves, other) }
    }

    moves += @moves_to(station)
  }

  moves.filter(move => @objection(move) is none).max_by(move => @merit(move))
}

// Returns the moves to the station that are worth a look.
fn Balance.moves_to(self, station: Station) -> List<Move> {
  claim every other: Move {
    if is_sound(self, other) and other.station == station { has_match(self, result, other) }
  }

  if not @is_slowest(station) { return [] }

  // A station's machines are all alike, so one is enough.
  to = @crew.machines.keys().first_where(name => @is_free(name, station)) else return []
  @crew.operators.map((name, operator) => Move { operator: name, from: operator.post, to, station })
}

// One of the moves is sound, and takes the same operator to the same station.
spec fn has_match(line: Balance, moves: [Move], move: Move) -> Bool {
  any it in moves {
    it.operator == move.operator and it.station == move.station and is_sound(line, it)
  }
}

// Of two moves that help equally, the better is the one whose operator is missed less, and failing
// that, the one whose operator can come at once.
fn Balance.merit(self, move: Move) -> (Int, Int, Bool) {
  relieved = @rate(move.station) + @speeds.expected(move.operator, move.station)
  left = @rate_left_by(move.operator) else Int.max_value()
  (min(relieved, left), left, not @busy.has(move.operator))
}

fn Balance.is_free(self, name: Name, station: Station) -> Bool {
  machine = @crew.machines.get(name) else return false
  machine.station == station
    and not machine.is_broken
    and not @loaded.has(name)
    and not @crew.is_staffed(name)
}

// The rate of the operator's station without them, or none if they have no work to come.
fn Balance.rate_left_by(self, operator: Name) -> Int? {
  station = try @crew.station_of(operator)
  if not @needed.has(station) { return none }
  @rate(station) - @speeds.expected(operator, station)
}

// ## Which moves are sound

// This is the rule: all that a move needs to be suggested, and to stay on the board.
pub spec fn is_sound(line: Balance, move: Move) -> Bool {
  is_possible(line, move)
    and line.crew.operators.get(move.operator)?.post == move.from
    and line.crew.machines.get(move.to)?.station == move.station
    and is_bottleneck(line, move.station)
    and if left_behind(line, move.operator) is some(left) {
      10 * left > 11 * line.rate(move.station)
    }
}

// The operator is in and is trained for the machine, which works and has nobody and nothing on it.
pub spec fn is_possible(line: Balance, move: Move) -> Bool {
  line.crew.operators.get(move.operator) is some(operator)
    and line.crew.machines.get(move.to) is some(machine)
    and operator.post is not :away
    and operator.skills.has(machine.station)
    and not machine.is_broken
    and not line.loaded.has(move.to)
    and every _, anyone in line.crew.operators { anyone.post != :at(move.to) }
}

// It has work to come, and no station that does is slower.
spec fn is_bottleneck(line: Balance, station: Station) -> Bool {
  line.needed.has(station) and every other in line.needed { line.rate(other) >= line.rate(station) }
}

// The rate that the operator's station would have without them, if it has work to come.
spec fn left_behind(line: Balance, operator: Name) -> Int? {
  station = try line.crew.station_of(operator)
  if line.needed.has(station) {
    line.rate(station) - line.speeds.expected(operator, station)
  } else {
    none
  }
}

// This follows from the rule, and is the reason for it. It has to hold however the rule is changed.
pub proof fn sound_move_shifts_no_trouble(line: Balance, move: Move) {
  require is_sound(line, move)
  claim shifts_no_trouble(line, move)
}

// The move goes to a station that has work to come. Afterward no other such station is slower than
// that one was, and the one that the operator leaves is still faster.
spec fn shifts_no_trouble(line: Balance, move: Move) -> Bool {
  line.crew.machines.get(move.to)?.station == move.station
    and line.needed.has(move.station)
    and every station in line.needed {
      if line.crew.station_of(move.operator) == station {
        line.rate(station) - line.speeds.expected(move.operator, station) > line.rate(move.station)
      } else {
        line.rate(station) >= line.rate(move.station)
      }
    }
}

// ## Which move is best

// The rate of the slower of the two stations after the move.
spec fn rate_after(line: Balance, move: Move) -> Int {
  relieved = line.rate(move.station) + line.speeds.expected(move.operator, move.station)
  min(relieved, left_behind(line, move.operator) else relieved)
}

// It leaves the slower of its two stations faster, or else as fast and its operator is missed less.
// If they tie on both, its operator has empty hands and the other's doesn't.
pub spec fn is_better(line: Balance, move: Move, other: Move) -> Bool {
  if rate_after(line, move) != rate_after(line, other) {
    return rate_after(line, move) > rate_after(line, other)
  }

  if left_behind(line, move.operator) == left_behind(line, other.operator) {
    return not line.busy.has(move.operator) and line.busy.has(other.operator)
  }

  other_left = left_behind(line, other.operator) else return false
  left = left_behind(line, move.operator) else return true
  left > other_left
}
