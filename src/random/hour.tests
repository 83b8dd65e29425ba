// Reads the forecast of a random line, and then plays that hour out by real commands.
import random
import ../floor { Floor }
import ../replies { field, line_of, number }
import ../stations
import ./common { is_expected, people, plan_request, random_line, route }

fn waiting_at(board: Str, station: Str) -> List<Int> {
  field(line_of(board, "PILE", station), "waiting").split(',').filter_map(it => it.to_int())
}

fn size_of(edit line: Floor, bundle: Int) -> Int {
  number(line.send("BUNDLE {bundle}").lines()[0], "size")
}

// Plans some bundles among those that were cut. Returns the expected ones' shirts and times.
fn plan_cutting(edit line: Floor, edit rng: random.Rng) -> Map<Int, (Int, Moment)> {
  var plan = Map<Int, (Int, Moment)>()
  for _ in 0..rng.below(4) {
    (first, shirts, seconds) = (1 + rng.below(40), 1 + rng.below(15), 20 * rng.below(30))
    start = line.now + 1m * (rng.below(100) - 30)
    _ = line.send(plan_request(first, first + 9, shirts, start, seconds))
    for bundle in first..=first + 9 {
      if line.send("BUNDLE {bundle}").starts_with("BUNDLE") { continue }
      plan[bundle] = (shirts, start + 1s * ((bundle - first) * seconds))
    }
  }

  plan.retain((_, it) => is_expected(it.1, line.now))
  plan
}

// Times every station at 70, 140 or 210. No shirt then takes a whole number of microseconds, but
// work often ends exactly on a minute, or just as other work does.
fn time_for_ties(edit line: Floor, edit rng: random.Rng) {
  line.run(["CUT 100 7"])
  for i in 0..7 { line.sew_for(6m / (1 + rng.below(3)), "o{i}", 100) }
}

test "an hour that's cut and sewn as expected turns out as it was forecast" (seed: u64) {
  var rng = random.new(seed)
  var line = random_line(edit rng)
  has_ties = rng.below(2) == 0
  if has_ties { time_for_ties(edit line, edit rng) }
  for bundle in 1..=rng.below(20) { line.run(["CUT {bundle} {1 + rng.below(15)}"]) }
  for _ in 0..rng.below(150) {
    (operator, bundle) = ("o{rng.below(people)}", 1 + rng.below(4))
    if line.send("TAKE {operator} {bundle} {bundle}") != "OK" { continue }
    if not has_ties { line.now += 1s * rng.below(300) }
    line.run(["DONE {operator} {bundle}"])
  }

  // Some have had a bundle in hand for a few minutes.
  var in_hand = Map<Int, Int>()
  for i in 0..people {
    bundle = rng.choice(waiting_at(line.board("PILE"), route[i % 7])) else continue
    if rng.below(3) > 0 { continue }
    line.run(["TAKE o{i} {bundle} {bundle}"])
    in_hand[i] = bundle
  }

  minutes_held = rng.below(5)
  line.now += 1m * minutes_held
  plan = plan_cutting(edit line, edit rng)
  (forecast, pace) = (line.send("BOARD"), line.state.balance(line.now).speeds)
  speeds = List.filled_by(people, i => pace.expected("o{i}", stations.Station.all[i % 7]))

  // These times are exact, since every speed divides the number that stands for a second.
  var second: i128 = 1
  for speed in speeds { second *= speed }
  (minute, hour) = (60 * second, 3_600 * second)

  var coming = Map<Int, (Int, i128)>(), jobs = Map<Int, (Int, i128)>()
  for bundle, (shirts, due) in plan {
    coming[bundle] = (shirts, second * (due - line.now).seconds())
  }

  for i, bundle in in_hand {
    jobs[i] = (bundle, hour * size_of(edit line, bundle) / speeds[i] - minute * minutes_held)
  }

  var clock: i128 = 0, dry_in = Map<Text, Int>()
  var idle = Map.of(route, station => (station, i128(0)))
  while clock <= hour {
    for bundle, (shirts, due) in coming {
      if due <= clock { line.run(["CUT {bundle} {shirts}"]) }
    }

    coming.retain((_, it) => it.1 > clock)
    for i, (bundle, ends) in jobs {
      if ends <= clock { line.run(["DONE o{i} {bundle}"]) }
    }

    jobs.retain((_, job) => job.1 > clock)
    for i in 0..people {
      if jobs.has(i) { continue }
      bundle = waiting_at(line.board("PILE"), route[i % 7]).min() else {
        _ = dry_in.get_or_insert(route[i % 7], Int(clock / minute))
        continue
      }

      line.run(["TAKE o{i} {bundle} {bundle}"])
      jobs[i] = (bundle, clock + hour * size_of(edit line, bundle) / speeds[i])
    }

    next = (jobs.values() + coming.values()).map(it => it.1).min() else (2 * hour)
    for i in 0..people {
      if not jobs.has(i) { idle[route[i % 7]] += min(next, hour) - clock }
    }

    clock = next
  }

  board = line.send("BOARD")
  for station in route {
    expected = line_of(forecast, "FORECAST", station)
    expect field(expected, "dry_in").to_int() == dry_in.get(station)
    expect number(expected, "idle") == Int(idle[station] / minute)
    expect field(expected, "pile") == field(line_of(board, "PILE", station), "shirts")
  }

  pieces = number(board.lines()[1], "finished") - number(forecast.lines()[1], "finished")
  expect forecast.lines().has("OUTPUT shirts={pieces / 3}")
}
