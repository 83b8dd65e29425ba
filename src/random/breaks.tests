// Plays random breaks, and compares where BACK seats people with a plain model.
import random
import ../floor
import ../replies { field, line_of }
import ./common { machine_of }

// Returns a command about three operators who share three machines, and often take breaks.
fn break_time_command(edit rng: random.Rng) -> Text {
  (operator, machine, bundle) = ("o{rng.below(3)}", "m{rng.below(3)}", 1 + rng.below(3))
  match rng.below(40) {
    0..=4 => "OUT {operator}"
    5..=11 => "BACK {operator}"
    12 => "IN {operator}"
    13..=17 => "TAKE {operator} {bundle}"
    18 => "PUTBACK {operator} {bundle}"
    19 => "BROKEN {machine}"
    20..=22 => "FIXED {machine}"
    23 => ["REMOVE OPERATOR {operator}", "REMOVE MACHINE {machine}"][rng.below(2)]
    24..=26 => "MACHINE {machine} {["shoulder", "cuff"][rng.below(2)]}"
    27 => "OPERATOR {operator} {["shoulder", "cuff"][rng.below(2)]}"
    28 | 29 => "OPERATOR {operator} shoulder cuff"
    else => "MOVE {operator} {machine}"
  }
}

// Returns what CREW should show after BACK. `loaded` is the machines that have bundles on them.
fn crew_after_back(crew: Str, operator: Str, own: Str, loaded: [Text]) -> Text {
  is_seated = own != "-"
    and field(line_of(crew, "MACHINE", own), "status") == "ok"
    and field(line_of(crew, "OPERATOR", operator), "skills")
      .contains(field(line_of(crew, "MACHINE", own), "station"))
    and not crew.contains(" machine={own} ")
    and not loaded.has(own)
  place: Text = if is_seated { "working machine={own}" } else { "spare machine=-" }
  crew.replace("OPERATOR {operator} status=away machine=-", "OPERATOR {operator} status={place}")
}

test "after any breaks, BACK seats just whom the model says, and moves nothing else" (seed: u64) {
  var rng = random.new(seed), line = floor.after(["CUT 1 3", "CUT 2 3", "CUT 3 3"])
  var own = Map<Text, Text>(), took_at = Map<Text, Text>()
  for _ in 0..600 {
    (command, crew) = (break_time_command(edit rng), line.send("CREW"))
    bundles = [1, 2, 3].map(bundle => line.send("BUNDLE {bundle}"))
    reply = line.send(command)
    match command.words().list()[..] {
      ["BACK", operator] if crew.contains("OPERATOR {operator} ") => {
        loaded = took_at.filter_map((holder, machine) => {
          if bundles.any(it => it.contains(" operator={holder} ")) { copy machine } else { none }
        })

        expect reply == "OK"
        expect line.send("CREW")
          == crew_after_back(crew, operator, own.get(operator) else "-", loaded)
        expect [1, 2, 3].map(bundle => line.send("BUNDLE {bundle}")) == bundles
      }
      _ if reply != "OK" => {}
      ["OUT", operator] if not crew.contains("OPERATOR {operator} status=away") =>
        own[operator] = field(line_of(crew, "OPERATOR", operator), "machine")
      ["TAKE", operator, _] => took_at[operator] = machine_of(edit line, operator)
      ["REMOVE", "OPERATOR", operator] => _ = own.swap_remove(operator)
      ["REMOVE", "MACHINE", machine] => own.retain((_, it) => it != machine)
      else => {}
    }
  }
}
