import ./floor { Floor }

fn slowest(line: Floor) -> List<Station> {
  now = line.state.balance(line.now)
  Station.all.filter(station => now.is_slowest(station))
}

test "the slowest station is the one with the lowest rate that has work to come" {
  var line = floor.staffed()
  expect slowest(line) == []
  line.run(["CUT 1 20"])
  expect line.board("STATION join").starts_with("STATION join operators=1 rate=70 slowest=yes")

  line.sew_for(20m, "cuff", 1)
  expect slowest(line) == [:join]
  line.run(["CUT 2 20"])
  expect slowest(line) == [:cuff]

  line.run(["OUT neck", "OUT hem"])
  expect slowest(line) == [:neck, :hem]
}

test "rework makes work for the station that it goes to, and not for those in between" {
  var line = floor.staffed()
  line.run(["CUT 1 20"])
  line.sew(1, ["shoulder", "neck", "cuff", "join", "side"])
  line.run(["TAKE hem 1", "REWORK hem 1 neck 1"])
  expect slowest(line) == [:neck]
  line.run(["TAKE neck 1"])
  expect slowest(line) == [:check]
}
