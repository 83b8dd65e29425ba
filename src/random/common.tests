// What the random tests share. The route and the rules here are written out again on purpose, so
// that a slip in the program isn't in its models too.
import random
import time
import ../floor { Floor }
import ../replies { field, line_of }

pub const route: List<Str> = ["shoulder", "neck", "cuff", "join", "side", "hem", "check"]

pub fn position(station: Str) -> Int { route.find(station) else panic("no such station") }

pub const people = 10

// Each station has two machines, and each operator knows two or three stations.
pub fn random_line(edit rng: random.Rng) -> Floor {
  var line = floor.after([])
  for i in 0..14 { line.run(["MACHINE m{i} {route[i % 7]}"]) }
  for i in 0..people {
    skills = "{route[i % 7]} {route[rng.below(7)]} {route[rng.below(7)]}"
    line.run(["OPERATOR o{i} {skills}", "IN o{i}", "MOVE o{i} m{i}"])
  }

  line
}

pub fn machine_of(edit line: Floor, operator: Str) -> Text {
  field(line_of(line.send("CREW"), "OPERATOR", operator), "machine")
}

pub fn plan_request(first: Int, last: Int, shirts: Int, start: Moment, seconds: Int) -> Text {
  "PLAN {first} {last} {shirts} {time.Timestamp.of(start)} {seconds}"
}

pub fn is_expected(due: Moment, now: Moment) -> Bool { due - 1h <= now <= due + 10m }
