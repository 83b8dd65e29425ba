import random
import ./floor { Floor }

// Returns a line whose shoulder operator took these times over bundles of 20 shirts.
fn timed(times: [Duration]) -> Floor {
  var line = floor.staffed()
  for at, time in times {
    line.run(["CUT {at + 1} 20"])
    line.sew_for(time, "shoulder", at + 1)
  }

  line
}

test "an operator's speed is the median of their last five bundles" {
  expect timed([10m]).rate("shoulder") == 120
  expect timed([10m, 5m]).rate("shoulder") == 120
  expect timed([10m, 50m, 12m]).rate("shoulder") == 100
  expect timed([10m, 10m, 10m, 10m, 10m, 5m, 5m]).rate("shoulder") == 120
  expect timed([10m, 10m, 10m, 10m, 10m, 5m, 5m, 5m]).rate("shoulder") == 240
}

test "a timing that can't be from sewing is left out" {
  expect timed([each(0s, -5m, 19s, 20s, 201m, 24h * 365 * 1_000)]).rate("shoulder") == 180
  expect timed([200m]).rate("shoulder") == 6
}

test "a timing counts for two hours, whichever way the clock goes" {
  var line = timed([10m])
  direction = each(1, -1)
  line.now += 2h * direction
  expect line.rate("shoulder") == 120
  line.now += 1s * direction
  expect line.rate("shoulder") == 180
}

test "an operator who hasn't been timed is taken to match those who have" {
  var line = timed([10m])
  line.hire("ann", "shoulder")
  expect line.rate("shoulder") == 240

  line.run(["OUT shoulder", "REMOVE OPERATOR shoulder"])
  expect line.rate("shoulder") == 180
}

test "rework isn't timed" {
  var line = timed([10m])
  line.run(["TAKE neck 1", "REWORK neck 1 shoulder 1"])
  line.sew_for(5m, "shoulder", 1)
  expect line.rate("shoulder") == 120
}

test "an operator is timed by the shirts that are left after scrap" {
  var line = floor.staffed()
  line.run(["CUT 1 20", "TAKE shoulder 1", "SCRAP shoulder 1 bodies 5 OF 20"])
  line.run(["TAKE cuff 1", "SCRAP cuff 1 sleeves 15 OF 40"])
  line.now += 10m
  line.run(["DONE shoulder 1", "DONE cuff 1"])
  for operator in ["neck", "join", "side"] { line.sew_for(10m, operator, 1) }

  // There are 15 bodies, and sleeves for 12 shirts.
  rates = ["shoulder", "neck", "cuff", "join", "side"].map(it => line.rate(it))
  expect rates == [90, 90, 72, 72, 72]
}

test "a bundle that was put back is timed by both spells, and the next station starts from nothing" {
  var line = floor.staffed()
  line.run(["CUT 1 20", "TAKE shoulder 1"])
  line.now += 30m
  line.run(["PUTBACK shoulder 1"])
  line.sew_for(10m, "shoulder", 1)
  expect line.rate("shoulder") == 30
  line.sew_for(10m, "neck", 1)
  expect line.rate("neck") == 120
}

test "looking over one mended shirt doesn't make the slowest station seem to have people to spare" {
  var line = floor.staffed()
  line.hire("ann", "check")
  line.run(["OPERATOR ann check join", "MACHINE free join", "CUT 1 20", "CUT 2 20", "CUT 3 20"])
  for number in 1..=2 {
    line.sew(number, ["shoulder", "neck", "cuff", "join", "side", "hem"])
  }

  line.sew_for(40m, "ann", 1)

  // The other checker takes as long over the next bundle, and finds one bad hem.
  line.run(["TAKE check 2"])
  line.now += 40m
  line.run(["REWORK check 2 hem 1"])
  line.sew_for(1m, "hem", 2)
  line.sew_for(2m, "check", 2)
  expect line.board("STATION check") == "STATION check operators=2 rate=58 slowest=yes"
  expect line.board("SUGGEST") == ""
}

test "an operator who was moved is timed at the station where they sewed the bundle" {
  var line = floor.staffed()
  line.run(["CUT 1 20", "OUT hem", "OPERATOR shoulder shoulder hem", "TAKE shoulder 1"])
  line.run(["MOVE shoulder hem"])
  line.now += 20m
  line.run(["DONE shoulder 1"])
  expect line.board("STATION hem").starts_with("STATION hem operators=1 rate=120 ")
  line.run(["MOVE shoulder shoulder"])
  expect line.rate("shoulder") == 60
}

test "a newcomer is taken to sew at the median of the others, and only of those at that station" {
  var line = timed([10m])
  for (number, operator, time) in [(2, "ann", 5m), (3, "bo", 40m)] {
    line.hire(operator, "shoulder")
    line.run(["CUT {number} 20"])
    line.sew_for(time, operator, number)
  }

  for number in 1..=3 { line.sew_for(3m, "cuff", number) }
  line.hire("cy", "shoulder")
  expect line.rate("shoulder") == 120 + 240 + 30 + 120
}

test "a timing that's just outside the limits is left out" {
  var history = History {}
  history.record(:shoulder, 1_000, each(5_000s - 1ms, 10_000m + 1ms), Moment.epoch())
  expect history.timings == []
}

test "one careless pair of scans doesn't make the slowest station seem fast" {
  var line = floor.staffed()
  line.hire("ed", "join")
  line.run(["CUT 1 20"])
  line.sew(1, ["shoulder", "neck", "cuff"])
  line.sew_for(30s, "join", 1)
  expect line.board("STATION join").starts_with("STATION join operators=2 rate=140 ")
  expect line.board("PILE side") == "PILE side shirts=20 waiting=1 sewing=-"
}

test "a bundle is timed at exactly four times the standard, and not if it's any faster" {
  expect timed([100s]).rate("shoulder") == 720
  expect timed([100s - each(1ms, 1us)]).rate("shoulder") == 180

  var line = floor.staffed()
  line.run(["CUT 1 20"])
  line.hold_for(50s, "shoulder", 1)
  line.sew_for(50s, "shoulder", 1)
  expect line.rate("shoulder") == 720
}

// A shirt at four times the cuff's standard takes 6.9230769 s.
test "the fastest timing goes by the station's own standard, and by the exact time" {
  (time, rate) = each((6_923_077us, 520), (6_923_076us, 130))
  var line = floor.staffed()
  line.run(["CUT 1 1"])
  line.sew_for(time, "cuff", 1)
  expect line.rate("cuff") == rate
}

// ## While a bundle is in hand

test "the slowest station isn't forgotten while it sews a long bundle" {
  var line = floor.staffed()
  for station in Station.all { line.hire("{station.name}2", station.name) }
  line.run(["CUT 1 200", "CUT 2 200", "CUT 3 20", "MACHINE free check", "OPERATOR ann check"])
  for number in 1..=2 {
    line.sew(number, ["shoulder", "neck", "cuff", "join", "side", "hem"])
  }

  line.sew_for(4h, "check", 1)
  line.run(["TAKE check 2", "IN ann"])

  line.now += 2h + 1s
  line.state.review(line.now)
  expect line.board("STATION check") == "STATION check operators=2 rate=100 slowest=yes"
  expect line.board("SUGGEST") == "SUGGEST 1 operator=ann from=- to=free station=check"
}

// Returns a line whose shoulder operator was timed at 50, and has had another bundle for 3 hours.
fn three_hours_into_a_bundle() -> Floor {
  var line = floor.staffed()
  line.run(["CUT 1 200", "CUT 2 200"])
  line.sew_for(4h, "shoulder", 1)
  line.run(["TAKE shoulder 2"])
  line.now += 3h
  line
}

test "timings count as they did at the TAKE, for untimed colleagues too, until the bundle leaves" {
  var line = three_hours_into_a_bundle()
  expect line.rate("shoulder") == 50
  expect line.board("FORECAST shoulder") == "FORECAST shoulder dry_in=60 pile=0 idle=0"
  line.hire("bo", "shoulder")
  expect line.rate("shoulder") == 100

  request = each("PUTBACK shoulder 2", "OUT shoulder", "BROKEN shoulder", "WRITEOFF 2")
  line.run([request, "FIXED shoulder", "IN shoulder", "MOVE shoulder shoulder"])
  expect line.rate("shoulder") == 360
  if request != "WRITEOFF 2" { line.run(["TAKE shoulder 2"]) }
  expect line.rate("shoulder") == 360
}

test "a timing is kept by a TAKE exactly two hours after it, and not by a later one" {
  (taken_at, rate, outlook) =
    each(("10:10:00", 120, "dry_in=- pile=0 idle=0"), ("10:10:01", 180, "dry_in=30 pile=0 idle=29"))
  var line = floor.ann_at_m1(["CUT 1 20", "CUT 2 600"])
  line.sew_for(10m, "ann", 1)
  line.now = floor.at(taken_at)
  line.run(["TAKE ann 2"])
  line.now = floor.at("13:00")
  expect line.rate("shoulder") == rate
  expect line.board("FORECAST shoulder") == "FORECAST shoulder {outlook}"
}

test "a bundle in hand keeps the timings at its own station, and not where its operator is moved" {
  var line = floor.staffed()
  line.run(["CUT 1 20", "CUT 2 20", "OPERATOR cuff cuff shoulder", "MACHINE other shoulder"])
  line.sew_for(20m, "cuff", 1)
  line.run(["MOVE cuff other"])
  line.sew_for(30m, "cuff", 1)
  line.run(["TAKE cuff 2", "MOVE cuff cuff"])
  line.now += 3h
  expect (line.rate("shoulder"), line.rate("cuff")) == (40, 130)
}

test "rework in hand keeps its operator's timings too" {
  var line = timed([10m])
  line.run(["TAKE neck 1", "REWORK neck 1 shoulder 1", "TAKE shoulder 1"])
  line.now += 3h
  expect line.rate("shoulder") == 120
}

// ## Operators whose real speeds are known

// Each station has two, whose names end with a 0 or a 1.
const real_speeds: List<Int> = [120, 180]

// Makes the operator give up bundle 1 in any of the ways that there are, and seats them again.
fn interrupt(edit line: Floor, edit rng: random.Rng, operator: Str, station: Station) {
  earlier = rng.choice(Station.all.filter(it => it.leads_to(station)))
  match (rng.below(5), earlier) {
    (0, _) => line.run(["OUT {operator}", "IN {operator}"])
    (1, _) => line.run(["BROKEN {operator}", "FIXED {operator}"])
    (2 | 3, some(to)) => {
      line.run(["REWORK {operator} 1 {to.name} 1"])
      line.sew_for(1m, "{to.name}{rng.below(2)}", 1)
    }
    else => line.run(["PUTBACK {operator} 1"])
  }

  line.run(["MOVE {operator} {operator}"])
}

test "however the work is broken up, nobody is timed at a speed that isn't theirs" (seed: u64) {
  var rng = random.new(seed), line = floor.after(["CUT 1 12"])
  var sewn_alone = Set<(Text, Station)>()
  for station in Station.all {
    for i in 0..2 { line.hire("{station.name}{i}", station.name) }
    var left = 12, sewers = Set<Text>()
    spells = 1 + rng.below(3)
    for spell in 1..=spells {
      i = rng.below(2)
      operator = "{station.name}{i}"
      shirts = if spell == spells { left } else { rng.below(left + 1) }
      left -= shirts
      sewers.add(operator)
      line.run(["TAKE {operator} 1 1"])
      line.now += 1h * shirts / real_speeds[i]
      if spell < spells {
        interrupt(edit line, edit rng, operator, station)
      } else {
        line.run(["DONE {operator} 1"])
      }
    }

    if sewers.keys() is [operator] { sewn_alone.add((operator, station)) }
  }

  own = line.state.balance(line.now).speeds.own
  for (operator, _), speed in own {
    expect (operator, speed) == (operator, real_speeds[if operator.ends_with("0") { 0 } else { 1 }])
  }

  expect own.size == sewn_alone.size
  for (operator, station) in sewn_alone { expect own.has((operator, station)) }
}
