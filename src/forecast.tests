import ./floor { Floor }

fn with_bundles(count: Int, size: Int) -> Floor {
  var line = floor.staffed()
  for number in 1..=count { line.run(["CUT {number} {size}"]) }
  line
}

// At the standard speeds, 10 shirts take 3:20 at shoulder, 6:00 at neck, 4:37 at cuff, 8:34 at
// join, 7:30 at side, 5:00 at hem and 5:27 at check. So the first bundle reaches the join at 9:20
// and is finished at 35:52, and one follows every 8:34.
test "an hour from an empty line, worked out by hand" {
  var line = with_bundles(15, 10)
  expect line.board("OUTPUT") == "OUTPUT shirts=30"
  expect line.board("FORECAST") == """
    FORECAST shoulder dry_in=50 pile=0 idle=10
    FORECAST neck dry_in=0 pile=50 idle=3
    FORECAST cuff dry_in=- pile=10 idle=0
    FORECAST join dry_in=0 pile=30 idle=9
    FORECAST side dry_in=0 pile=0 idle=22
    FORECAST hem dry_in=0 pile=0 idle=39
    FORECAST check dry_in=0 pile=0 idle=39
    """
}

test "the join runs dry beside a heap of bodies, if their sleeves aren't coming" {
  var line = with_bundles(5, 35)
  for number in 1..=5 { line.sew(number, ["shoulder", "neck"]) }
  line.sew(1, ["cuff"])

  // The join starts bundle 3 on the hour, when bundle 4 is waiting and 5 is still at the cuff.
  expect line.board("FORECAST join") == "FORECAST join dry_in=- pile=35 idle=0"

  line.run(["OUT cuff"])
  expect line.board("FORECAST join") == "FORECAST join dry_in=30 pile=0 idle=30"
  expect line.board("FORECAST cuff") == "FORECAST cuff dry_in=- pile=140 idle=0"
}

test "the forecast uses recent speeds, and the time already spent on a bundle" {
  var line = with_bundles(3, 20)
  line.sew_for(20m, "shoulder", 1)
  line.run(["TAKE shoulder 2"])
  (elapsed, minutes) = each((0m, 40), (5m, 35), (30m, 20), (-10m, 40))
  line.now += elapsed
  expect line.board("FORECAST shoulder")
    == "FORECAST shoulder dry_in={minutes} pile=0 idle={60 - minutes}"
}

test "rework takes only as long as the shirts that were sent back" {
  var line = with_bundles(1, 100)
  line.sew(1, ["shoulder", "neck", "cuff", "join", "side", "hem"])
  line.run(["TAKE check 1", "REWORK check 1 hem 4"])
  expect line.board("FORECAST hem") == "FORECAST hem dry_in=2 pile=0 idle=58"
  expect line.board("OUTPUT") == "OUTPUT shirts=100"
}

test "an operator who was moved finishes their bundle before they start at the new station" {
  var line = with_bundles(2, 30)
  line.run(["OUT cuff", "OPERATOR shoulder shoulder cuff", "TAKE shoulder 1", "MOVE shoulder cuff"])
  expect line.board("FORECAST shoulder") == "FORECAST shoulder dry_in=- pile=30 idle=0"
  expect line.board("FORECAST cuff") == "FORECAST cuff dry_in=37 pile=0 idle=22"
}

test "an operator finishes their bundle even if the machine that they were moved to breaks" {
  var line = with_bundles(1, 30)
  line.run(["MACHINE other shoulder", "TAKE shoulder 1", "MOVE shoulder other", "BROKEN other"])
  line.run(["OUT neck"])
  expect line.board("FORECAST neck") == "FORECAST neck dry_in=- pile=30 idle=0"
}

test "shirts that were sent back and then scrapped aren't work to sew" {
  var line = with_bundles(1, 20)
  line.sew(1, ["shoulder", "neck", "cuff", "join", "side", "hem"])
  line.run(["TAKE check 1", "REWORK check 1 hem 16", "TAKE hem 1"])
  line.run(["SCRAP hem 1 shirts 14 OF 20"])
  expect line.board("FORECAST hem") == "FORECAST hem dry_in=3 pile=0 idle=57"
  line.run(["PUTBACK hem 1"])
  expect line.board("PILE hem") == "PILE hem shirts=6 waiting=1 sewing=-"
  line.run(["OUT hem"])
  expect line.board("FORECAST hem") == "FORECAST hem dry_in=- pile=6 idle=0"
}

test "nor are sleeves that were sent back and then scrapped" {
  var line = with_bundles(1, 20)
  line.sew(1, ["shoulder", "neck", "cuff"])
  line.run(["TAKE join 1 1", "REWORK join 1 cuff 16", "TAKE cuff 1"])
  line.run(["SCRAP cuff 1 sleeves 29 OF 40", "PUTBACK cuff 1"])
  expect line.board("PILE cuff") == "PILE cuff shirts=5 waiting=1 sewing=-"
}

test "a station's operators' idle times are added together before they're rounded down" {
  var line = floor.after(["OPERATOR spare shoulder", "IN spare"])
  for name in ["ann", "bo"] { line.hire(name, "shoulder") }
  expect line.board("FORECAST shoulder") == "FORECAST shoulder dry_in=0 pile=0 idle=120"

  // These take 0:20 and 0:40.
  line.run(["CUT 1 1", "CUT 2 2"])
  expect line.board("FORECAST shoulder") == "FORECAST shoulder dry_in=0 pile=0 idle=119"
}

test "a bundle that takes over an hour doesn't make up for another operator's idle time" {
  var line = with_bundles(1, 1_000)
  line.hire("ann", "shoulder")
  if each(false, true) { line.run(["TAKE ann 1"]) }
  expect line.board("FORECAST shoulder") == "FORECAST shoulder dry_in=0 pile=0 idle=60"
}

test "work that ends exactly on a minute does so however it's bundled" {
  (sizes, minutes) = each(("65", 30), ("25 40", 30), ("6 7", 6), ("60 70", 60))
  var line = floor.morning()
  line.hire("cy", "cuff")
  for at, shirts in sizes.words().list() { line.run(["CUT {at + 1} {shirts}"]) }
  expect line.board("FORECAST cuff") == "FORECAST cuff dry_in={minutes} pile=0 idle={60 - minutes}"
}

// The join's 35 shirts take 30 minutes, and so do the neck's 50.
test "a bundle that's passed on just as the next operator comes free is there for them" {
  var line = floor.morning()
  for station in ["shoulder", "neck", "cuff", "join"] { line.hire(station, station) }
  line.run(["CUT 1 15", "CUT 2 20", "CUT 3 50"])
  for number in 1..=3 { line.sew(number, ["shoulder", "cuff"]) }
  for number in 1..=2 { line.sew(number, ["neck"]) }
  expect line.board("FORECAST join") == "FORECAST join dry_in=- pile=0 idle=0"
}

test "of two operators who are free at once, the one who was added first takes the lower number" {
  (first, second, outlook) =
    each(("ann", "bo", "dry_in=10 pile=0 idle=80"), ("bo", "ann", "dry_in=5 pile=0 idle=55"))
  var line = floor.morning()
  for name in [first, second] { line.hire(name, "shoulder") }
  line.run(["CUT 1 20", "CUT 2 10", "TAKE ann 1", "TAKE bo 2"])
  line.now = floor.at("08:10")
  line.run(["DONE ann 1", "DONE bo 2", "CUT 3 60", "CUT 4 10"])
  expect line.rate("shoulder") == 180
  expect line.board("FORECAST shoulder") == "FORECAST shoulder {outlook}"
}

// ## Cutting that's still to come

test "a bundle that arrives just as an operator comes free is there for them" {
  var line = floor.ann_at_m1()
  expect line.board("FORECAST shoulder") == "FORECAST shoulder dry_in=0 pile=0 idle=60"
  line.run(["PLAN 1 10 30 2027-01-07T08:00:00Z 600"])
  expect line.board("FORECAST shoulder") == "FORECAST shoulder dry_in=- pile=0 idle=0"
  expect line.board("FORECAST cuff") == "FORECAST cuff dry_in=- pile=210 idle=0"
}

test "each wait for the next bundle is idle time" {
  var line = floor.ann_at_m1()
  line.run(["PLAN 1 4 30 2027-01-07T08:05:00Z 900"])
  expect line.board("FORECAST shoulder") == "FORECAST shoulder dry_in=0 pile=0 idle=20"
  expect line.board("CUTTING") == "CUTTING planned=4 expected=4 shirts=120 next=5 late=-"
  line.hire("bo", "shoulder")
  expect line.board("FORECAST shoulder") == "FORECAST shoulder dry_in=0 pile=0 idle=80"
}

test "an overdue bundle arrives now until it's late, and one that's cut only counts as it was cut" {
  var line = floor.ann_at_m1()
  line.run(["PLAN 1 2 30 2027-01-07T08:00:00Z 1800"])
  line.now = floor.at("08:10:00")
  expect line.board("FORECAST shoulder") == "FORECAST shoulder dry_in=10 pile=0 idle=40"
  expect line.board("CUTTING") == "CUTTING planned=2 expected=2 shirts=60 next=0 late=-"

  line.now = floor.at("08:10:01")
  expect line.board("FORECAST shoulder") == "FORECAST shoulder dry_in=0 pile=0 idle=50"
  expect line.board("CUTTING") == "CUTTING planned=2 expected=1 shirts=30 next=19 late=1"

  line.run(["CUT 1 15", "CUT 2 30"])
  expect line.board("FORECAST shoulder") == "FORECAST shoulder dry_in=15 pile=0 idle=45"
  expect line.board("CUTTING") == "CUTTING planned=0 expected=0 shirts=0 next=- late=-"
  expect line.board("PIECES").starts_with("PIECES cut=135 ")
}

test "the lowest number in a pile is taken first, whether it was planned or cut" {
  var line = floor.ann_at_m1()
  (planned, pile) = each((1, 300), (3, 200))
  line.run(["CUT 2 300", "PLAN {planned} {planned} 200 2027-01-07T08:00:00Z 0"])
  expect line.board("FORECAST shoulder") == "FORECAST shoulder dry_in=- pile={pile} idle=0"
}

test "bundles arrive in the order that they're due, whatever their numbers" {
  var line = floor.ann_at_m1()
  line.run(["PLAN 1 1 30 2027-01-07T08:10:00Z 0", "PLAN 2 2 30 2027-01-07T08:00:00Z 0"])
  expect line.board("FORECAST shoulder") == "FORECAST shoulder dry_in=20 pile=0 idle=40"
}

test "a full line doesn't hold back an expected bundle" {
  var line = floor.morning()
  for number in 1..=1_000 { line.state.cut(number, 1) }
  line.run(["PLAN 1001 2000 2 2027-01-07T08:30:00Z 0"])
  expect line.board("FORECAST cuff") == "FORECAST cuff dry_in=- pile=3000 idle=0"
}

test "expected bundles go on down the line, and count toward the output" {
  var line = floor.staffed()
  line.now = floor.at("08:00")
  line.run(["PLAN 1 6 10 2027-01-07T08:00:00Z 600"])
  expect line.board("OUTPUT") == "OUTPUT shirts=30"
  expect line.board("CUTTING") == "CUTTING planned=6 expected=6 shirts=60 next=0 late=-"
}

// The cuff sews 13 shirts in exactly six minutes, but no smaller bundle takes a whole number of
// microseconds.
test "rounding doesn't make an operator miss a bundle that arrives just as they come free" {
  var line = floor.morning()
  line.hire("ann", "cuff")
  sizes = each("13", "6 7", "1 ".repeat(13))
  for at, shirts in sizes.words().list() { line.run(["CUT {at + 1} {shirts}"]) }
  if each(false, true) { line.run(["TAKE ann 1"]) }
  line.run(["PLAN 20 20 200 2027-01-07T08:06:00Z 0"])
  expect line.board("FORECAST cuff") == "FORECAST cuff dry_in=- pile=0 idle=0"
  line.run(["PLAN 20 20 200 2027-01-07T08:06:01Z 0"])
  expect not line.board("FORECAST cuff").contains("dry_in=-")
}
