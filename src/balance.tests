import ./floor { Floor }

fn slowest(line: Floor) -> List<Station> {
  now = line.state.balance(line.now)
  Station.all.filter(station => now.is_slowest(station))
}

test "the slowest station is the one with the lowest rate that has work to come" {
  var line = floor.staffed()
  expect slowest(line) == []
  line.run(["CUT 1 20"])
  expect line.board("STATION join").starts_with("STATION join operators=1 rate=70 slowest=yes")

  line.sew_for(20m, "cuff", 1)
  expect slowest(line) == [:join]
  line.run(["CUT 2 20"])
  expect slowest(line) == [:cuff]

  line.run(["OUT neck", "OUT hem"])
  expect slowest(line) == [:neck, :hem]
}

test "rework makes work for the station that it goes to, and not for those in between" {
  var line = floor.staffed()
  line.run(["CUT 1 20"])
  line.sew(1, ["shoulder", "neck", "cuff", "join", "side"])
  line.run(["TAKE hem 1", "REWORK hem 1 neck 1"])
  expect slowest(line) == [:neck]
  line.run(["TAKE neck 1"])
  expect slowest(line) == [:check]
}

// Returns a line with work for every station, whose join is the slowest and has a free machine.
fn short_at_join() -> Floor {
  var line = floor.staffed()
  line.run(["CUT 1 20", "CUT 2 20", "MACHINE free join"])
  line
}

fn best(line: Floor) -> Text {
  move = line.state.balance(line.now).best_move() else return "none"
  "{move.operator} to {move.to}"
}

test "a move needs an operator who is in and trained" {
  var line = short_at_join()
  line.run(["OPERATOR ann join", "OPERATOR bo hem", "IN bo"])
  expect best(line) == "none"
  line.run(["IN ann"])
  expect best(line) == "ann to free"
}

test "a move needs a machine that works, and has nobody and nothing on it" {
  var line = short_at_join()
  line.run(["OPERATOR ann join", "IN ann", "BROKEN free"])
  expect best(line) == "none"

  line.sew(1, ["shoulder", "neck", "cuff"])
  line.run(["FIXED free", "TAKE join 1 1", "MOVE join free"])
  expect best(line) == "none"
  line.run(["DONE join 1"])
  expect best(line) == "ann to join"
}

test "a station gives up an operator only if it stays over a tenth faster than the slowest" {
  var line = short_at_join()
  line.run(["OPERATOR shoulder shoulder join"])
  expect best(line) == "none"

  // The join does 70 an hour.
  (speed, move) = each((77, "none"), (78, "shoulder to free"))
  line.hire("ann", "shoulder")
  line.run(["CUT 3 {speed}"])
  line.sew_for(1h, "ann", 3)
  expect best(line) == move
}

test "a station with no work to come gives up even its last operator" {
  var line = short_at_join()
  line.run(["OPERATOR cuff cuff join"])
  for number in 1..=2 { line.sew(number, ["cuff"]) }
  expect best(line) == "cuff to free"
}

test "a spare operator is moved first, unless another would help more" {
  var line = short_at_join()
  line.hire("ann", "shoulder")
  line.run(["OPERATOR ann shoulder join", "OPERATOR bo join", "IN bo"])
  expect best(line) == "bo to free"

  for (number, operator, time) in [(3, "bo", 40m), (4, "ann", 10m)] {
    line.run(["CUT {number} 20", "MOVE {operator} free"])
    line.sew(number, ["shoulder", "neck", "cuff"])
    line.sew_for(time, operator, number)
    line.run(["OUT {operator}", "IN {operator}"])
  }

  line.run(["MOVE ann ann"])
  expect best(line) == "ann to free"
}

test "when stations tie for slowest, a move goes to one that can be helped" {
  var line = floor.after(["CUT 1 20", "MACHINE m1 hem", "OPERATOR ann hem", "IN ann"])
  expect best(line) == "ann to m1"
}
