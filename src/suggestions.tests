import ./floor { Floor }

const first_move = "1 operator=ann from=ann to=free station=join"

// Returns a line that suggests moving Ann from the shoulder to the join.
fn suggesting() -> Floor {
  var line = floor.staffed()
  line.hire("ann", "shoulder")
  line.run(["CUT 1 20", "CUT 2 20", "MACHINE free join", "OPERATOR ann shoulder join"])
  expect line.board("SUGGEST") == "SUGGEST {first_move}"
  line
}

test "a suggestion is withdrawn by the change that outdates it, and the board says why" {
  var line = suggesting()
  (request, why) = each(
    ("OUT ann", "operator"),
    ("OPERATOR ann shoulder", "operator"),
    ("BROKEN ann", "operator"),
    ("BROKEN free", "machine"),
    ("REMOVE MACHINE free", "machine"),
    ("MOVE join free", "machine"),
    ("OUT shoulder", "balance"),
    ("OUT hem", "balance"),
  )
  line.run([request])
  expect not line.board("SUGGEST").starts_with("SUGGEST 1 ")
  expect line.board("WITHDRAWN") == "WITHDRAWN {first_move} at=1970-01-01T00:00:00.000Z why={why}"
}

test "a suggestion is withdrawn when its station speeds up, or the work runs out" {
  var line = suggesting()
  line.sew(1, ["shoulder", "neck", "cuff"])
  if each(true, false) {
    line.sew_for(10m, "join", 1)
  } else {
    line.run(["WRITEOFF 1", "WRITEOFF 2"])
  }

  expect line.board("SUGGEST") == ""
  expect line.board("WITHDRAWN").ends_with("why=balance")
}

test "a sound suggestion stays while work goes on, even if a better one turns up" {
  var line = suggesting()
  line.run(["TAKE ann 1", "OPERATOR bo join", "IN bo"])
  expect line.board("SUGGEST") == "SUGGEST {first_move}"
}

test "a move that becomes sound again is a new suggestion, and the board keeps ten old ones" {
  var line = suggesting()
  for _ in 0..12 { line.run(["BROKEN free", "FIXED free"]) }
  expect line.board("SUGGEST").starts_with("SUGGEST 13 operator=ann")
  ids = line.board("WITHDRAWN").lines().map(it => it.words().list()[1])
  expect ids.join(" ") == "12 11 10 9 8 7 6 5 4 3"
}

test "a suggestion is taken once, by accepting it or by making the move" {
  var line = suggesting()
  line.run([each("ACCEPT 1", "MOVE ann free")])
  expect line.send("CREW").contains("OPERATOR ann status=working machine=free")
  expect line.board("STATION join") == "STATION join operators=2 rate=140 slowest=no"
  expect line.board("TAKEN") == "TAKEN {first_move} at=1970-01-01T00:00:00.000Z by=sam"
  expect line.board("WITHDRAWN") == ""
  expect line.send("ACCEPT 1") == "ERR taken"
}

test "a tie goes to the operator and machine added first, and another machine doesn't take it" {
  var line = floor.morning()
  line.run(["MACHINE m2 shoulder", "MACHINE m1 shoulder"])
  line.run(["OPERATOR bo shoulder", "OPERATOR ann shoulder", "IN ann", "IN bo", "CUT 1 20"])
  move = "1 operator=bo from=- to=m2 station=shoulder"
  expect line.board("SUGGEST") == "SUGGEST {move}"

  line.run(["MOVE bo m1"])
  expect line.board("SUGGEST") == "" and line.board("TAKEN") == ""
  expect line.board("WITHDRAWN") == "WITHDRAWN {move} at=2027-01-07T08:00:00.000Z why=operator"
}

test "the board ends with the suggestion, the last ten taken and the last ten withdrawn" {
  var line = floor.morning()
  line.run(["MACHINE m1 shoulder", "OPERATOR ann shoulder", "IN ann", "CUT 1 20"])
  for id in 1..=11 { line.run(["ACCEPT {id}", "OUT ann", "IN ann"]) }
  for _ in 0..11 { line.run(["BROKEN m1", "FIXED m1"]) }

  taken = List.filled_by(10, i => "TAKEN {11 - i}")
  withdrawn = List.filled_by(10, i => "WITHDRAWN {22 - i}")
  shown = line.send("BOARD").lines().map(it => it.words().list()[..2].join(" "))
  expect shown.last_items(22) == ["CUTTING planned=0", "SUGGEST 23"] + taken + withdrawn
  expect line.send("ACCEPT 2") == "ERR taken"
}

test "a suggestion that was withdrawn can't be taken, even if the move is sound again" {
  var line = suggesting()
  line.run(["BROKEN free", "FIXED free"])
  expect line.send("ACCEPT 1") == "ERR outdated"
  expect line.send(each("ACCEPT 0", "ACCEPT 3")) == "ERR missing"
  line.run(["ACCEPT 2"])
}

test "a suggestion can't be taken once the speeds behind it are too old" {
  var line = floor.staffed()
  line.run(["CUT 1 20", "CUT 2 20", "MACHINE free cuff", "OPERATOR ann cuff", "IN ann"])
  line.sew_for(30m, "cuff", 1)
  expect line.board("SUGGEST") == "SUGGEST 1 operator=ann from=- to=free station=cuff"
  line.now += 121m
  expect line.send("ACCEPT 1") == "ERR outdated"
}

// ## Operators with a bundle in hand

// Returns a line whose two shoulder operators are also trained for the join. No machine is free.
fn two_who_can_join() -> Floor {
  var line = floor.morning()
  for name in ["ann", "bo"] {
    line.hire(name, "shoulder")
    line.run(["OPERATOR {name} shoulder join"])
  }

  for station in ["neck", "cuff", "join", "side", "hem", "check"] { line.hire(station, station) }
  line
}

test "of two equal moves, the one with empty hands is suggested, and stays when they get busy" {
  (busy, free) = each(("ann", "bo"), ("bo", "ann"))
  var line = two_who_can_join()
  line.run(["CUT 1 200", "CUT 2 20", "TAKE {busy} 1", "MACHINE m9 join"])
  suggestion = "SUGGEST 1 operator={free} from={free} to=m9 station=join"
  expect line.board("SUGGEST") == suggestion
  line.run(["TAKE {free} 2", "PUTBACK {busy} 1"])
  expect line.board("SUGGEST") == suggestion
}

test "a better move is suggested even if its operator has a bundle in hand" {
  var line = two_who_can_join()
  line.run(["CUT 1 20", "CUT 2 30", "CUT 3 200", "CUT 4 20", "TAKE ann 1", "TAKE bo 2"])
  line.now = floor.at("08:10")
  line.run(["DONE ann 1", "DONE bo 2", "TAKE ann 3", "MACHINE m9 join"])
  expect line.rate("shoulder") == 300
  expect line.board("SUGGEST") == "SUGGEST 1 operator=ann from=ann to=m9 station=join"
}

test "someone who is finishing a bundle on their old machine is busy, even if they're spare" {
  var line = two_who_can_join()
  line.hire("cy", "shoulder")
  line.run(["CUT 1 200", "CUT 2 20", "TAKE ann 1", "MACHINE other shoulder", "MOVE ann other"])
  line.run(["BROKEN other", "OUT bo", "IN bo", "MACHINE m9 join"])
  expect line.board("SUGGEST") == "SUGGEST 1 operator=bo from=- to=m9 station=join"
}

// ## Cutting that's still to come

// Does what the server's timed review does at that time.
fn review_at(edit line: Floor, clock: Str) {
  line.now = floor.at(clock)
  if line.state.needs_review(line.now) { line.state.review(line.now) }
}

test "a station keeps its last operator while a bundle is expected, and not once it's late" {
  var line = floor.morning()
  line.hire("ann", "shoulder")
  for station in ["neck", "cuff", "join", "side", "hem", "check"] { line.hire(station, station) }
  line.run(["OPERATOR ann shoulder join", "MACHINE free join", "CUT 1 20", "TAKE ann 1"])
  expect line.board("SUGGEST") == "SUGGEST {first_move}"

  line.run(["PLAN 2 2 20 2027-01-07T08:30:00Z 0"])
  expect line.board("WITHDRAWN") == "WITHDRAWN {first_move} at=2027-01-07T08:00:00.000Z why=balance"
  expect line.send("ACCEPT 1") == "ERR outdated"

  review_at(edit line, "08:40:00")
  expect line.board("SUGGEST") == ""
  review_at(edit line, "08:40:10")
  expect line.board("CUTTING").ends_with(" late=2")
  expect line.board("SUGGEST") == "SUGGEST 2 operator=ann from=ann to=free station=join"
}

test "an empty line is staffed for a plan from an hour before it's due, until it's dropped" {
  var line = floor.morning()
  line.run(["OPERATOR bo shoulder", "IN bo", "MACHINE m1 shoulder"])
  line.run(["PLAN 1 25 20 2027-01-07T09:30:00Z 0"])
  expect line.board("CUTTING") == "CUTTING planned=25 expected=0 shirts=0 next=90 late=-"
  expect line.board("SUGGEST") == ""
  review_at(edit line, "08:29:59")
  expect line.board("SUGGEST") == ""
  expect line.board("STATION").count("slowest=yes") == 0

  review_at(edit line, "08:30:00")
  expect line.board("SUGGEST") == "SUGGEST 1 operator=bo from=- to=m1 station=shoulder"
  expect line.board("STATION").count("slowest=yes") == 7
  expect line.board("FORECAST shoulder") == "FORECAST shoulder dry_in=- pile=500 idle=0"
  expect line.board("CUTTING") == "CUTTING planned=25 expected=25 shirts=500 next=60 late=-"

  line.run(["UNPLAN 1 999999999"])
  expect line.board("SUGGEST") == ""
  expect line.board("WITHDRAWN 1 ").ends_with(" why=balance")
}

test "a suggestion can't be taken once a bundle that rules it out is expected" {
  var line = floor.staffed()
  line.now = floor.at("08:00")
  line.run(["OPERATOR shoulder shoulder join", "MACHINE free join", "CUT 1 20", "TAKE shoulder 1"])
  line.run(["PLAN 2 2 20 2027-01-07T09:00:01Z 0"])
  expect line.board("SUGGEST").starts_with("SUGGEST 1 operator=shoulder")
  line.now += 1s
  expect line.send("ACCEPT 1") == "ERR outdated"
}
