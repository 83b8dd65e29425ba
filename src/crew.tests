import ./floor

fn two_machines() -> floor.Floor {
  floor.after([
    "MACHINE m1 neck",
    "MACHINE m2 hem",
    "OPERATOR ann hem neck hem",
    "OPERATOR bo neck",
    "IN ann",
    "MOVE ann m1",
  ])
}

test "the crew is listed with each operator's post and skills" {
  var line = two_machines()
  line.run(["BROKEN m2", "IN ann", "MOVE ann m1"])
  expect line.send("CREW") == """
    OPERATOR ann status=working machine=m1 skills=neck,hem
    OPERATOR bo status=away machine=- skills=neck
    MACHINE m1 station=neck status=ok
    MACHINE m2 station=hem status=broken
    """
}

test "a move needs a trained operator who is in, and a free machine that works" {
  var line = two_machines()
  expect line.send(each("MOVE cy m1", "MOVE ann m3")) == "ERR missing"
  expect line.send("MOVE bo m1") == "ERR away"
  line.run(["IN bo", "BROKEN m2"])
  expect line.send("MOVE bo m1") == "ERR occupied"
  expect line.send("MOVE bo m2") == "ERR untrained"
  expect line.send("MOVE ann m2") == "ERR broken"
  line.run(["FIXED m2", "MOVE ann m2", "MOVE bo m1"])
}

test "an operator leaves a machine by clocking out, or when it breaks" {
  var line = two_machines()
  line.run(each(["OUT ann", "IN ann"], ["BROKEN m1", "FIXED m1"]))
  expect line.send("CREW").starts_with("OPERATOR ann status=spare machine=-")
  line.run(["IN bo", "MOVE bo m1"])
}

test "a skill, an operator or a machine can't be removed while it's in use" {
  var line = two_machines()
  expect line.send("OPERATOR ann hem") == "ERR busy"
  expect line.send("REMOVE OPERATOR ann") == "ERR busy"
  expect line.send("REMOVE MACHINE m1") == "ERR occupied"
  expect line.send("MACHINE m1 hem") == "ERR exists"
  line.run(["OPERATOR ann neck", "OUT ann", "REMOVE OPERATOR ann", "REMOVE MACHINE m1"])
  expect line.send("CREW")
    == "OPERATOR bo status=away machine=- skills=neck\nMACHINE m2 station=hem status=ok"
}

test "a line holds 200 operators and 200 machines" {
  var line = floor.after([])
  for i in 0..200 { line.run(["OPERATOR o{i} hem", "MACHINE m{i} hem"]) }
  expect line.send("OPERATOR extra hem") == "ERR full"
  expect line.send("MACHINE extra hem") == "ERR full"
  line.run(["OPERATOR o0 neck"])
}

test "a report about an operator or a machine that doesn't exist is refused" {
  var line = two_machines()
  request =
    each("IN cy", "OUT cy", "REMOVE OPERATOR cy", "BROKEN m3", "FIXED m3", "REMOVE MACHINE m3")
  expect line.send(request) == "ERR missing"
}
