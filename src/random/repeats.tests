// Sends any commands at all, and then sends each one that was accepted again.
import random
import ../floor { Floor }
import ./common { plan_request, position, route }

// Returns a command that may make no sense, about so few things that they often clash.
fn any_command(edit rng: random.Rng, line: Floor) -> Text {
  state = line.state
  (operator, machine, station) = ("o{rng.below(3)}", "m{rng.below(5)}", route[rng.below(5)])
  bundle = state.held_by(operator) else rng.choice(state.open.all().keys()) else 1
  part = ["bodies", "sleeves", "shirts"][rng.below(3)]
  had = state.open.get(bundle)
    .map(it => if part == "sleeves" { it.sleeves.pieces } else { it.bodies.pieces })
  first = state.pieces_cut / 9 + rng.below(3)
  start = line.now + 1m * (rng.below(120) - 30)
  match rng.below(107) {
    0..=4 if state.open.size() < 2 => "CUT {state.pieces_cut / 9 + rng.below(2)} 3"
    5..=34 => "TAKE {operator} {bundle} {bundle}"
    35..=44 => "DONE {operator} {bundle}"
    45 => "PUTBACK {operator} {bundle}"
    46..=55 => "REWORK {operator} {bundle} {station} {1 + rng.below(3)}"
    56..=61 => "SCRAP {operator} {bundle} {part} 1 OF {had else 1}"
    62 if rng.below(4) == 0 => "WRITEOFF {bundle}"
    63 => "OPERATOR {operator} {station} {route[rng.below(5)]}"
    64..=66 => "OPERATOR {operator} {route.join(" ")}"
    67 | 68 => ["OUT {operator}", "BROKEN {machine}"][rng.below(2)]
    69 | 70 => ["REMOVE OPERATOR {operator}", "REMOVE MACHINE {machine}"][rng.below(2)]
    71..=75 => "IN {operator}"
    76..=79 => "FIXED {machine}"
    80..=83 => "MACHINE m{position(station)} {station}"
    84..=89 => "ACCEPT {state.suggestions.open?.id else 1}"
    100 | 101 => plan_request(first, first + rng.below(3), 3, start, rng.below(900))
    102 | 103 => "UNPLAN {first} {first + rng.below(3)}"
    104..=106 => "BACK {operator}"
    else => "MOVE {operator} {machine}"
  }
}

fn everything(edit line: Floor) -> List<Text> {
  numbers = line.state.open.all().keys() + line.state.planned.all().keys()
  bundles = numbers.map(number => line.send("BUNDLE {number}"))
  [line.send("BOARD"), line.send("CREW")] + bundles
}

// A client that gets no reply can't tell whether its line was run, so it sends it again.
test "after any commands the board can be drawn, and a repeated line changes nothing" (seed: u64) {
  var rng = random.new(seed), line = floor.after([])
  for _ in 0..1_000 {
    line.now += 1s * (rng.below(400) - 40)  // Now and then the clock is set back.
    command = any_command(edit rng, line)
    if line.send(command) != "OK" { continue }
    once = everything(edit line)
    _ = line.send(command)
    expect (command, everything(edit line)) == (command, once)
  }
}
