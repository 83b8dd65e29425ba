import ./floor
import ./replies { at_m1, away, spare }

fn two_machines() -> floor.Floor {
  floor.after([
    "MACHINE m1 neck",
    "MACHINE m2 hem",
    "OPERATOR ann hem neck hem",
    "OPERATOR bo neck",
    "IN ann",
    "MOVE ann m1",
  ])
}

test "the crew is listed with each operator's post and skills" {
  var line = two_machines()
  line.run(["BROKEN m2", "IN ann", "MOVE ann m1"])
  expect line.send("CREW") == """
    OPERATOR ann status=working machine=m1 skills=neck,hem
    OPERATOR bo status=away machine=- skills=neck
    MACHINE m1 station=neck status=ok
    MACHINE m2 station=hem status=broken
    """
}

test "a move needs a trained operator who is in, and a free machine that works" {
  var line = two_machines()
  expect line.send(each("MOVE cy m1", "MOVE ann m3")) == "ERR missing"
  expect line.send("MOVE bo m1") == "ERR away"
  line.run(["IN bo", "BROKEN m2"])
  expect line.send("MOVE bo m1") == "ERR occupied"
  expect line.send("MOVE bo m2") == "ERR untrained"
  expect line.send("MOVE ann m2") == "ERR broken"
  line.run(["FIXED m2", "MOVE ann m2", "MOVE bo m1"])
}

test "an operator leaves a machine by clocking out, or when it breaks" {
  var line = two_machines()
  line.run(each(["OUT ann", "IN ann"], ["BROKEN m1", "FIXED m1"]))
  expect line.send("CREW").starts_with("OPERATOR ann status=spare machine=-")
  line.run(["IN bo", "MOVE bo m1"])
}

test "a skill, an operator or a machine can't be removed while it's in use" {
  var line = two_machines()
  expect line.send("OPERATOR ann hem") == "ERR busy"
  expect line.send("REMOVE OPERATOR ann") == "ERR busy"
  expect line.send("REMOVE MACHINE m1") == "ERR occupied"
  expect line.send("MACHINE m1 hem") == "ERR exists"
  line.run(["OPERATOR ann neck", "OUT ann", "REMOVE OPERATOR ann", "REMOVE MACHINE m1"])
  expect line.send("CREW")
    == "OPERATOR bo status=away machine=- skills=neck\nMACHINE m2 station=hem status=ok"
}

test "a line holds 200 operators and 200 machines" {
  var line = floor.after([])
  for i in 0..200 { line.run(["OPERATOR o{i} hem", "MACHINE m{i} hem"]) }
  expect line.send("OPERATOR extra hem") == "ERR full"
  expect line.send("MACHINE extra hem") == "ERR full"
  line.run(["OPERATOR o0 neck"])
}

test "a report about an operator or a machine that doesn't exist is refused" {
  var line = two_machines()
  request =
    each("IN cy", "OUT cy", "REMOVE OPERATOR cy", "BROKEN m3", "FIXED m3", "REMOVE MACHINE m3")
  expect line.send(request) == "ERR missing"
}

// ## Going back to one's own machine

test "an operator who is back from lunch counts at once, and is timed by both spells" {
  var line = floor.ann_at_m1()
  line.run(["CUT 1 30", "TAKE ann 1"])
  line.now = floor.at("08:04")
  line.run(["OUT ann"])
  expect line.place("ann") == away

  line.now = floor.at("08:49")
  line.run(["BACK ann"])
  expect line.place("ann") == at_m1
  expect line.board("STATION shoulder") == "STATION shoulder operators=1 rate=180 slowest=no"
  expect line.board("PILE shoulder") == "PILE shoulder shirts=30 waiting=1 sewing=-"
  expect line.board("FORECAST shoulder") == "FORECAST shoulder dry_in=10 pile=0 idle=50"

  line.sew_for(8m, "ann", 1)
  expect line.rate("shoulder") == 150
}

test "OUT and BACK can be repeated, and someone who left as spare comes back as spare" {
  var line = floor.ann_at_m1()
  line.run(["OUT ann", "OUT ann", "BACK ann", "BACK ann"])
  expect line.place("ann") == at_m1
  for (first, second) in [("OUT", "IN"), ("BACK", "BACK"), ("OUT", "BACK")] {
    line.run(["{first} ann", "{second} ann"])
    expect line.place("ann") == spare
  }
}

test "BACK makes a newcomer spare, and leaves someone who is sewing to it" {
  var line = floor.ann_at_m1()
  line.run(["MACHINE m2 shoulder", "OPERATOR bo shoulder", "CUT 1 20", "TAKE ann 1"])
  line.run(["BACK bo", "BACK ann"])
  expect line.place("bo") == spare
  expect line.place("ann") == at_m1
  line.run(["DONE ann 1"])
}

test "an operator who was moved in the middle of a bundle goes back to the new machine" {
  var line = floor.ann_at_m1()
  line.run(["MACHINE m2 neck", "CUT 1 20", "TAKE ann 1", "MOVE ann m2", "OUT ann", "BACK ann"])
  expect line.place("ann") == "status=working machine=m2"
  expect line.board("STATION neck") == "STATION neck operators=1 rate=100 slowest=no"
  expect line.board("PILE shoulder") == "PILE shoulder shirts=20 waiting=1 sewing=-"
}

test "an operator's own machine only has to work at the moment that they come back" {
  var line = floor.ann_at_m1()
  line.run(["OUT ann", "BROKEN m1", "FIXED m1", "BACK ann"])
  expect line.place("ann") == at_m1
  line.run(["OUT ann", "BROKEN m1", "BACK ann"])
  expect line.place("ann") == spare
  line.run(["FIXED m1"])
  expect line.place("ann") == spare
  line.run(["BACK ann"])
  expect line.place("ann") == spare
}

test "removing the machine or the operator forgets it, even if the name is added again" {
  var line = floor.ann_at_m1()
  line.run(["OUT ann", "REMOVE MACHINE m1", "MACHINE m1 shoulder", "BACK ann"])
  expect line.place("ann") == spare
  line.run(["MOVE ann m1", "OUT ann", "REMOVE OPERATOR ann", "OPERATOR ann shoulder", "BACK ann"])
  expect line.place("ann") == spare
}

test "an operator's own machine outlasts a year away, new skills and other removals" {
  var line = floor.ann_at_m1()
  line.run(["OUT ann", "OPERATOR ann shoulder hem", "MACHINE m2 hem", "REMOVE MACHINE m2"])
  line.now += 24h * 365
  line.run(["OPERATOR bo hem", "REMOVE OPERATOR bo", "BACK ann"])
  expect line.place("ann") == at_m1
}

test "coming back withdraws a suggestion that would give the machine to someone else" {
  var line = floor.ann_at_m1()
  line.run(["OPERATOR bo shoulder", "IN bo", "CUT 1 20", "OUT ann"])
  move = "1 operator=bo from=- to=m1 station=shoulder"
  expect line.board("SUGGEST") == "SUGGEST {move}"

  line.run(["BACK ann"])
  expect line.place("ann") == at_m1
  expect line.board("WITHDRAWN") == "WITHDRAWN {move} at=2027-01-07T08:00:00.000Z why=machine"
  expect line.send("ACCEPT 1") == "ERR outdated"
  expect line.place("bo") == spare
}

test "BACK needs the name of one operator" {
  var line = floor.ann_at_m1()
  expect line.send("BACK cy") == "ERR missing"
  expect line.send("BACK Ann") == "ERR bad"
  expect line.send(each("BACK", "BACK ann m1")) == "ERR args"
}

// Ann is out, and Bo has been given her machine.
fn bo_at_m1() -> floor.Floor {
  var line = floor.ann_at_m1()
  line.run(["OUT ann", "OPERATOR bo shoulder", "IN bo", "MOVE bo m1"])
  line
}

test "an operator whose machine was given to someone else comes back as spare" {
  var line = bo_at_m1()
  line.run(["BACK ann"])
  expect (line.place("ann"), line.place("bo")) == (spare, at_m1)
  line.run(["OUT bo", "BACK ann"])
  expect line.place("ann") == spare
}

test "an operator's own machine isn't free until someone else's bundle is off it" {
  var line = bo_at_m1()
  line.run(["MACHINE m2 shoulder", "CUT 1 20", "TAKE bo 1", "MOVE bo m2"])
  is_done = each(false, true)
  if is_done { line.run(["DONE bo 1"]) }
  line.run(["BACK ann"])
  expect line.place("ann") == if is_done { at_m1 } else { spare }
  if not is_done { line.run(["DONE bo 1"]) }
}

test "of two who left the same machine, the first back gets it" {
  var line = bo_at_m1()
  (first, second) = each(("ann", "bo"), ("bo", "ann"))
  line.run(["OUT bo", "BACK {first}", "BACK {second}"])
  expect (line.place(first), line.place(second)) == (at_m1, spare)
}

test "an operator has to be trained for their own machine at the moment that they come back" {
  var line = floor.ann_at_m1()
  line.run(["OUT ann", "OPERATOR ann neck", "OPERATOR ann shoulder", "BACK ann"])
  expect line.place("ann") == at_m1
  line.run(["OUT ann", "OPERATOR ann neck", "BACK ann"])
  expect line.place("ann") == spare
}
