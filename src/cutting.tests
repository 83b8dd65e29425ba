import ./floor

test "a planned bundle isn't on the line, and floor reports don't know its number" {
  var line = floor.morning()
  line.hire("ann", "shoulder")
  expect line.board("CUTTING") == "CUTTING planned=0 expected=0 shirts=0 next=- late=-"
  before = (line.board("PIECES"), line.board("PILE"))
  line.run(["PLAN 1 10 30 2027-01-07T08:00:00Z 600"])
  expect line.board("CUTTING") == "CUTTING planned=10 expected=7 shirts=210 next=0 late=-"
  expect (line.board("PIECES"), line.board("PILE")) == before
  expect line.send("BUNDLE 3") == "PLANNED 3 shirts=30 due=2027-01-07T08:20:00Z"

  request = each(
    "TAKE ann 1",
    "DONE ann 1",
    "PUTBACK ann 1",
    "REWORK ann 1 shoulder 1",
    "SCRAP ann 1 bodies 1 OF 30",
    "WRITEOFF 1",
  )
  expect line.send(request) == "ERR missing"
}

test "planning again replaces a bundle, and passes over one that was cut without shifting others" {
  var line = floor.morning()
  line.run(["PLAN 1 5 20 2027-01-07T08:00:00Z 600", "CUT 2 20"])
  if each(false, true) { line.run(["WRITEOFF 2"]) }
  line.run(["PLAN 1 3 40 2027-01-07T08:30:00Z 1200"])
  expect line.send("BUNDLE 1") == "PLANNED 1 shirts=40 due=2027-01-07T08:30:00Z"
  expect line.send("BUNDLE 2").starts_with("BUNDLE 2 size=20 ")
  expect line.send("BUNDLE 3") == "PLANNED 3 shirts=40 due=2027-01-07T09:10:00Z"
  expect line.send("BUNDLE 4") == "PLANNED 4 shirts=20 due=2027-01-07T08:30:00Z"
  expect line.board("CUTTING") == "CUTTING planned=4 expected=3 shirts=80 next=30 late=-"
  expect line.send("PLAN 2 2 20 2027-01-07T08:00:00Z 0") == "ERR exists"

  line.run(["UNPLAN 2 4", "UNPLAN 2 4"])
  expect line.board("CUTTING") == "CUTTING planned=2 expected=2 shirts=60 next=30 late=-"
}

test "UNPLAN drops just the planned bundles in its range, and their numbers stay free" {
  var line = floor.morning()
  line.run(["PLAN 1 5 20 2027-01-07T08:00:00Z 600", "CUT 3 20", "UNPLAN 2 4", "UNPLAN 2 4"])
  expect line.state.planned.all().keys() == [1, 5]
  expect line.send("BUNDLE 3").starts_with("BUNDLE 3 size=20 stage=apart")
  expect line.send("BUNDLE 4") == "ERR missing"
  line.run(["CUT 4 20", "PLAN 999999999 999999999 1 2027-01-07T08:00:00Z 0", "UNPLAN 1 999999999"])
  expect line.state.planned.size() == 0
}

test "a CUT that's accepted takes its number off the plan, and one that's refused doesn't" {
  var line = floor.morning()
  line.run(["PLAN 1000 1001 20 2027-01-20T08:00:00Z 0"])
  for number in 1..=1_000 { line.state.cut(number, 5) }
  expect line.send("BUNDLE 1000").starts_with("BUNDLE 1000 size=5 ")
  expect line.send("CUT 1001 20") == "ERR full"
  expect line.state.planned.all().keys() == [1_001]
}

test "a plan's numbers, shirts and seconds have to be in range" {
  var line = floor.morning()
  (bundles, seconds) = each(
    ("1 1001 20", "0"),
    ("2 1 20", "0"),
    ("0 1 20", "0"),
    ("999999999 1000000000 20", "0"),
    ("1 1 0", "0"),
    ("1 1 1001", "0"),
    ("1 1 20", "3601"),
    ("1 1 20", "-1"),
    ("1 1 20", "1.5"),
  )
  expect line.send("PLAN {bundles} 2027-01-07T08:00:00Z {seconds}") == "ERR bad"
}

test "UNPLAN takes two bundle numbers, lowest first" {
  var line = floor.morning()
  expect line.send(each("UNPLAN 2 1", "UNPLAN 0 1", "UNPLAN 1 1000000000")) == "ERR bad"
  expect line.send(each("UNPLAN 1", "PLAN 1 1 20 2027-01-07T08:00:00Z")) == "ERR args"
}

test "a plan's time has just one form, and is within 30 days of now" {
  var line = floor.morning()
  start = each(
    "2028-01-07T08:00:00Z",
    "2027-02-06T08:00:01Z",
    "2026-12-08T07:59:59Z",
    "2027-01-32T08:00:00Z",
    "2027-01-07T24:00:00Z",
    "2026-12-31T23:59:60Z",
    "2027-01-07T08:00:00+01:00",
    "2027-01-07T08:00:00+00:00",
    "2027-01-07T08:00:00.000Z",
    "2027-01-07t08:00:00z",
    "2027-01-07T08:00:00",
    "2027-01-07T08:00Z",
  )
  expect line.send("PLAN 1 1 20 {start} 0") == "ERR bad"

  line.run(["PLAN 1 1 20 2026-12-08T08:00:00Z 0", "PLAN 1 1000 1000 2027-02-06T08:00:00Z 3600"])
  expect line.send("BUNDLE 1000") == "PLANNED 1000 shirts=1000 due=2027-03-19T23:00:00Z"
}

test "the plan holds 1,000 bundles, and a PLAN that would go over changes nothing" {
  var line = floor.morning()
  request = "PLAN 1000 1001 30 2027-01-07T08:00:00Z 0"
  line.run(["PLAN 1 1000 20 2027-01-07T08:00:00Z 0", "PLAN 1 1000 20 2027-01-07T08:00:00Z 0"])
  expect line.send(request) == "ERR full"
  expect line.send("BUNDLE 1000") == "PLANNED 1000 shirts=20 due=2027-01-07T08:00:00Z"
  expect line.board("CUTTING") == "CUTTING planned=1000 expected=1000 shirts=20000 next=0 late=-"
  line.run(["CUT 1 20", request])
  expect line.board("CUTTING") == "CUTTING planned=1000 expected=1000 shirts=20020 next=0 late=-"
  expect line.send("BUNDLE 1001") == "PLANNED 1001 shirts=30 due=2027-01-07T08:00:00Z"
}

test "a bundle is expected from an hour before it's due until ten minutes after, and then late" {
  var line = floor.morning()
  line.run(["PLAN 7 7 20 2027-01-07T09:30:00Z 0"])
  (since_due, shown) = each(
    (-90m, "expected=0 shirts=0 next=90 late=-"),
    (-1h - 1us, "expected=0 shirts=0 next=60 late=-"),
    (-1h, "expected=1 shirts=20 next=60 late=-"),
    (-1h + 1us, "expected=1 shirts=20 next=59 late=-"),
    (10m, "expected=1 shirts=20 next=0 late=-"),
    (10m + 1us, "expected=0 shirts=0 next=- late=7"),
    (2_400h, "expected=0 shirts=0 next=- late=7"),
  )
  line.now = floor.at("09:30") + since_due
  expect line.board("CUTTING") == "CUTTING planned=1 {shown}"
}

test "late bundles are listed lowest first, until they're cut, dropped or planned again" {
  var line = floor.morning()
  line.run(["PLAN 10 11 20 2027-01-07T06:00:00Z 60", "PLAN 8 9 20 2027-01-07T07:00:00Z 60"])
  expect line.board("CUTTING") == "CUTTING planned=4 expected=0 shirts=0 next=- late=8,9,10,11"
  line.run(["CUT 8 20", "UNPLAN 9 9", "PLAN 11 11 30 2027-01-07T08:15:00Z 0"])
  expect line.board("CUTTING") == "CUTTING planned=2 expected=1 shirts=30 next=15 late=10"
}

test "CUTTING comes straight after OUTPUT, and before the suggestions" {
  var line = floor.after(["CUT 1 20", "MACHINE m1 hem", "OPERATOR ann hem", "IN ann"])
  kinds = line.send("BOARD").lines().map(it => copy it.cut(' ').0)
  expect kinds.last_items(3).join(" ") == "OUTPUT CUTTING SUGGEST"
}
