// Sends any commands at all, and then sends each one that was accepted again.
import random
import ../floor { Floor }
import ./common { plan_request, position, route }

// Each kind of command is drawn in proportion to its weight.
table Kind        | weight: Int {
  cut             | 5
  pick_up         | 30
  pass_on         | 10
  put_back        | 1
  send_back       | 10
  scrap           | 6
  write_off       | 1
  plan            | 2
  unplan          | 2
  train_for_two   | 1
  train_for_all   | 3
  remove_operator | 1
  clock_in        | 5
  clock_out       | 1
  come_back       | 3
  move            | 10
  accept          | 6
  add_machine     | 4
  remove_machine  | 1
  mark_broken     | 1
  mark_fixed      | 4
}

const lottery: List<Kind> = Kind.all.flat_map(kind => List.filled(kind.weight, kind))

const bundle_size = 3
const pieces_in_a_shirt = 3

// Returns a command that may make no sense, about so few things that they often clash.
fn any_command(edit rng: random.Rng, line: Floor) -> Text {
  state = line.state
  (operator, machine, station) = ("o{rng.below(3)}", "m{rng.below(5)}", route[rng.below(5)])
  bundle = state.held_by(operator) else rng.choice(state.open.all().keys()) else 1
  part = ["bodies", "sleeves", "shirts"][rng.below(3)]
  had = state.open.get(bundle)
    .map(it => if part == "sleeves" { it.sleeves.pieces } else { it.bodies.pieces })

  // Bundles are cut in order from 1, so numbers from this one up are a mix of used and new.
  last_cut = state.pieces_cut / (bundle_size * pieces_in_a_shirt)
  first = last_cut + rng.below(3)
  last = first + rng.below(3)
  start = line.now + 1m * (rng.below(120) - 30)
  match lottery[rng.below(lottery.size)] {
    :cut if state.open.size() < 2 => "CUT {last_cut + rng.below(2)} {bundle_size}"
    :pick_up => "TAKE {operator} {bundle} {bundle}"
    :pass_on => "DONE {operator} {bundle}"
    :put_back => "PUTBACK {operator} {bundle}"
    :send_back => "REWORK {operator} {bundle} {station} {1 + rng.below(bundle_size)}"
    :scrap => "SCRAP {operator} {bundle} {part} 1 OF {had else 1}"
    :write_off if rng.below(4) == 0 => "WRITEOFF {bundle}"
    :plan => plan_request(first, last, bundle_size, start, rng.below(900))
    :unplan => "UNPLAN {first} {last}"
    :train_for_two => "OPERATOR {operator} {station} {route[rng.below(5)]}"
    :train_for_all => "OPERATOR {operator} {route.join(" ")}"
    :remove_operator => "REMOVE OPERATOR {operator}"
    :clock_in => "IN {operator}"
    :clock_out => "OUT {operator}"
    :come_back => "BACK {operator}"
    :accept => "ACCEPT {state.suggestions.open?.id else 1}"
    :add_machine => "MACHINE m{position(station)} {station}"
    :remove_machine => "REMOVE MACHINE {machine}"
    :mark_broken => "BROKEN {machine}"
    :mark_fixed => "FIXED {machine}"
    // A CUT or a WRITEOFF that was held back above is a MOVE instead.
    :move | :cut | :write_off => "MOVE {operator} {machine}"
  }
}

fn everything(edit line: Floor) -> List<Text> {
  numbers = line.state.open.all().keys() + line.state.planned.all().keys()
  bundles = numbers.map(number => line.send("BUNDLE {number}"))
  [line.send("BOARD"), line.send("CREW")] + bundles
}

// A client that gets no reply can't tell whether its line was run, so it sends it again.
test "after any commands the board can be drawn, and a repeated line changes nothing" (seed: u64) {
  var rng = random.new(seed), line = floor.after([])
  for _ in 0..1_000 {
    line.now += 1s * (rng.below(400) - 40)  // Now and then the clock is set back.
    command = any_command(edit rng, line)
    if line.send(command) != "OK" { continue }
    once = everything(edit line)
    _ = line.send(command)
    expect (command, everything(edit line)) == (command, once)
  }
}
