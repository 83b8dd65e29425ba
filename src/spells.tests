import ./floor

test "a checker who sends a shirt back is timed by their spells before and after" {
  var line = floor.staffed()
  line.run(["CUT 1 20"])
  for operator in ["shoulder", "neck", "cuff", "join", "side", "hem"] {
    line.sew_for(10m, operator, 1)
  }

  line.run(["TAKE check 1"])
  line.now += 40m
  line.run(["REWORK check 1 hem 1"])
  line.sew_for(5m, "hem", 1)
  line.now += 10m
  line.sew_for(2m, "check", 1)
  expect line.rate("check") == 28
  expect line.rate("hem") == 120
}

test "rework isn't a spell at either station, even if it's put back" {
  var line = floor.staffed()
  line.run(["CUT 1 20"])
  for operator in ["shoulder", "neck", "cuff"] { line.sew_for(10m, operator, 1) }
  line.run(["TAKE join 1 1"])
  line.now += 10m
  to = each("cuff", "neck", "shoulder")
  line.run(["REWORK join 1 {to} 2"])
  line.hold_for(1m, to, 1)
  line.sew_for(2m, to, 1)
  line.sew_for(5m, "join", 1)
  expect line.rate("join") == 80
  expect line.rate(to) == 120
}

test "time on the pile doesn't count" {
  var line = floor.ann_at_m1(["CUT 1 20"])
  line.hold_for(4m, "ann", 1)
  line.now += 30m
  line.sew_for(6m, "ann", 1)
  expect line.rate("shoulder") == 120
}

test "clocking out and a breakdown each end a spell" {
  var line = floor.ann_at_m1(["CUT 1 20"])
  line.run(["MACHINE other shoulder", "TAKE ann 1"])
  line.now += 5m
  line.run(["OUT ann"])
  line.now += 3h
  line.run(["IN ann", "MOVE ann m1", "TAKE ann 1"])
  line.now += 3m
  line.run(["BROKEN m1"])
  line.now += 20m
  line.run(["MOVE ann other"])
  line.sew_for(4m, "ann", 1)
  expect line.rate("shoulder") == 100
}

test "when the machine that an operator was moved from breaks, their spell ends and they stay put" {
  var line = floor.ann_at_m1(["MACHINE m2 neck", "CUT 1 20", "TAKE ann 1", "MOVE ann m2"])
  line.now = floor.at("08:04")
  line.run(["BROKEN m1"])
  expect line.send("CREW").starts_with("OPERATOR ann status=working machine=m2 ")
  expect line.board("PILE shoulder") == "PILE shoulder shirts=20 waiting=1 sewing=-"
  expect line.send("DONE ann 1") == "ERR unheld"

  line.now = floor.at("08:30")
  line.run(["FIXED m1", "MOVE ann m1"])
  line.sew_for(6m, "ann", 1)
  expect line.rate("shoulder") == 120
}

test "nobody is timed at a station where a second operator had a spell, however short" {
  var line = floor.ann_at_m1(["CUT 1 20"])
  line.hire("bo", "shoulder")
  line.hire("cy", "neck")
  line.hold_for(4m, "ann", 1)
  line.hold_for(each(1m, 0s), "bo", 1)
  line.sew_for(5m, each("ann", "bo"), 1)
  expect line.rate("shoulder") == 360
  line.sew_for(10m, "cy", 1)
  expect line.rate("neck") == 120
}

test "an operator can sew another bundle between spells, and is timed by what's left after scrap" {
  var line = floor.ann_at_m1(["CUT 1 20", "CUT 2 20"])
  line.hold_for(5m, "ann", 1)
  line.sew_for(5m, "ann", 2)
  expect line.rate("shoulder") == 240

  line.run(["TAKE ann 1", "SCRAP ann 1 bodies 2 OF 20"])
  line.now += 4m
  line.run(["DONE ann 1"])
  expect line.rate("shoulder") == 120
}

test "the limits on speed apply to the sum, and not to each spell" {
  (shirts, first, second, rate) = each(
    (1, 6m, 4m, 6),
    (1, 6m, 5m, 180),
    (20, 10m, 0s, 120),
    (20, 0s, 10m, 120),
    (20, 50s, 50s, 720),
    (20, 50s, 49_999ms, 180),
  )
  var line = floor.ann_at_m1(["CUT 1 {shirts}"])
  line.hold_for(first, "ann", 1)
  line.sew_for(second, "ann", 1)
  expect line.rate("shoulder") == rate
}

test "a bundle that's left in hand overnight isn't timed" {
  var line = floor.ann_at_m1(["CUT 1 100"])
  line.hire("bo", "shoulder")
  line.sew_for(16h, "ann", 1)
  expect line.rate("shoulder") == 360
}

test "one spell may be 12 hours and no more, and their sum may be longer" {
  (shirts, earlier, last, rate) = each<(Int, Duration?, Duration, Int)>(
    (120, none, 12h, 10),
    (120, none, 12h + 1s, 180),
    (120, none, 12h + 1us, 180),
    (120, 13h, 1h, 180),
    (120, 1h, 13h, 180),
    (140, 7h, 7h, 10),
    (240, 12h, 12h, 10),
  )
  var line = floor.ann_at_m1(["CUT 1 {shirts}"])
  if earlier is some(time) {
    line.run(["TAKE ann 1"])
    line.now += time
    line.run(["OUT ann", "BACK ann"])
  }

  line.sew_for(last, "ann", 1)
  expect line.rate("shoulder") == rate
}

test "a long spell that an earlier build saved as ended isn't judged again" {
  saved = Spells.alone("ann", 13h)
  expect saved.plus("ann", floor.at("21:00"), floor.at("22:00")) == :alone("ann", 14h)
}

test "a timing's two hours run from the DONE" {
  var line = floor.ann_at_m1(["CUT 1 20"])
  line.hold_for(4m, "ann", 1)
  line.now += 24h
  line.sew_for(6m, "ann", 1)
  line.now += 2h
  expect line.rate("shoulder") == 120
  line.now += 1s
  expect line.rate("shoulder") == 180
}

test "a bundle isn't timed at a station where any spell ended before it began" {
  var line = floor.ann_at_m1(["CUT 1 20"])
  line.hire("cy", "neck")
  backward = each(0..3)
  times = [0, 1, 2].map(at => if at == backward { -1ms } else { 5m })
  for time in times[..2] { line.hold_for(time, "ann", 1) }
  line.sew_for(times[2], "ann", 1)
  expect line.rate("shoulder") == 180
  line.sew_for(10m, "cy", 1)
  expect line.rate("neck") == 120
}

test "until the join, bodies and sleeves have their own spells" {
  var line = floor.staffed()
  line.run(["CUT 1 20"])
  line.hold_for(4m, "shoulder", 1)
  line.hold_for(15m, "cuff", 1)
  line.sew_for(6m, "shoulder", 1)
  line.hold_for(1m, "neck", 1)
  line.sew_for(5m, "cuff", 1)
  line.sew_for(4m, "neck", 1)
  line.sew_for(30m, "join", 1)
  expect ["shoulder", "cuff", "neck", "join"].map(it => line.rate(it)) == [120, 60, 240, 40]
}

test "someone who is given a removed operator's name isn't timed by that operator's spells" {
  var line = floor.ann_at_m1(["CUT 1 20"])
  line.hire("bo", "cuff")
  line.run(["CUT 2 20"])
  line.hold_for(5m, "bo", 1)
  for bundle in [1, 2] { line.hold_for(5m, "ann", bundle) }
  line.run(["OUT ann", "REMOVE OPERATOR ann", "OPERATOR ann shoulder", "IN ann", "MOVE ann m1"])
  for bundle in [1, 2] { line.sew_for(5m, "ann", bundle) }
  expect line.rate("shoulder") == 180

  // Bo's spell on the same bundle still counts.
  line.sew_for(5m, "bo", 1)
  expect line.rate("cuff") == 120
}

test "a removed operator's spells are forgotten while the bundle is away for rework" {
  var line = floor.staffed()
  line.run(["CUT 1 20"])
  line.sew(1, ["shoulder", "neck", "cuff"])
  line.run(["TAKE join 1 1"])
  line.now += 10m
  to = each("cuff", "neck")
  line.run(["REWORK join 1 {to} 2", "TAKE {to} 1", "OUT join", "REMOVE OPERATOR join"])
  line.run(["DONE {to} 1", "OPERATOR join join", "IN join", "MOVE join join"])
  line.sew_for(5m, "join", 1)
  expect line.rate("join") == 70
}
