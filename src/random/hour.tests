// Reads the forecast of a random line, and then plays that hour out by real commands.
import random
import ../floor { Floor }
import ../replies { field, line_of, lines_of, number }
import ../stations
import ./common { is_expected, people, plan_request, random_line, route }

// `random_line` seats its operators at the stations in turn.
fn station_of(operator: Int) -> Str { route[operator % route.size] }

fn waiting_at(board: Str, station: Str) -> List<Int> {
  field(line_of(board, "PILE", station), "waiting").split(',').filter_map(it => it.to_int())
}

fn size_of(edit line: Floor, bundle: Int) -> Int {
  number(line.send("BUNDLE {bundle}").lines()[0], "size")
}

// ## Before the hour

// Plans some bundles among those that were cut. Returns the expected ones' shirts and times.
fn plan_cutting(edit line: Floor, edit rng: random.Rng) -> Map<Int, (Int, Moment)> {
  var plan = Map<Int, (Int, Moment)>()
  for _ in 0..rng.below(4) {
    (first, shirts, seconds) = (1 + rng.below(40), 1 + rng.below(15), 20 * rng.below(30))
    start = line.now + 1m * (rng.below(100) - 30)
    _ = line.send(plan_request(first, first + 9, shirts, start, seconds))
    for bundle in first..=first + 9 {
      if line.send("BUNDLE {bundle}").starts_with("BUNDLE") { continue }
      plan[bundle] = (shirts, start + 1s * ((bundle - first) * seconds))
    }
  }

  plan.retain((_, it) => is_expected(it.1, line.now))
  plan
}

// Times every station at 70, 140 or 210. No shirt then takes a whole number of microseconds, but
// work often ends exactly on a minute, or just as other work does.
fn time_for_ties(edit line: Floor, edit rng: random.Rng) {
  line.run(["CUT 100 7"])
  for i in 0..7 { line.sew_for(6m / (1 + rng.below(3)), "o{i}", 100) }
}

// Cuts some bundles, and sews the first few part of the way.
fn start_shift(edit line: Floor, edit rng: random.Rng) {
  has_ties = rng.below(2) == 0
  if has_ties { time_for_ties(edit line, edit rng) }
  for bundle in 1..=rng.below(20) { line.run(["CUT {bundle} {1 + rng.below(15)}"]) }
  for _ in 0..rng.below(150) {
    (operator, bundle) = ("o{rng.below(people)}", 1 + rng.below(4))
    if line.send("TAKE {operator} {bundle} {bundle}") != "OK" { continue }
    if not has_ties { line.now += 1s * rng.below(300) }
    line.run(["DONE {operator} {bundle}"])
  }
}

// Has some operators take a bundle. Returns which each of them took.
fn take_some_bundles(edit line: Floor, edit rng: random.Rng) -> Map<Int, Int> {
  var in_hand = Map<Int, Int>()
  for i in 0..people {
    bundle = rng.choice(waiting_at(line.board("PILE"), station_of(i))) else continue
    if rng.below(3) > 0 { continue }
    line.run(["TAKE o{i} {bundle} {bundle}"])
    in_hand[i] = bundle
  }

  in_hand
}

// ## The hour itself

// Its times count from the forecast. They're exact, since every speed divides `second`.
type Hour {
  speeds: List<Int>,  // Each operator's, as they were when the hour began.
  second: i128,
  clock: i128 = 0,
  coming: Map<Int, (Int, i128)> = Map(),  // Each expected bundle's shirts, and when it's due.
  jobs: Map<Int, (Int, i128)> = Map(),    // Each busy operator's bundle, and when it will be done.
  dry_in: Map<Text, Int> = Map(),         // In minutes, for each station that has run dry.
  idle: Map<Text, i128> = Map(),
}

fn Hour.new(line: Floor) -> Hour {
  pace = line.state.balance(line.now).speeds
  speeds = List.filled_by(people, i => pace.expected("o{i}", stations.Station.all[i % route.size]))
  var second: i128 = 1
  for speed in speeds { second *= speed }
  Hour { speeds, second }
}

fn Hour.time(self, span: Duration) -> i128 { @second * span.seconds() }

fn Hour.minutes(self, time: i128) -> Int { Int(time / @time(1m)) }

// The operator took the bundle this long ago.
fn Hour.add_job(edit self, edit line: Floor, operator: Int, bundle: Int, held: Duration) {
  sewing = @time(1h) * size_of(edit line, bundle) / @speeds[operator]
  @jobs[operator] = (bundle, @clock + sewing - @time(held))
}

fn Hour.play(edit self, edit line: Floor) {
  while @clock <= @time(1h) {
    @cut_what_is_due(edit line)
    @pass_on_what_is_done(edit line)
    @take_lowest_numbers(edit line)
    @wait_for_next_event()
  }
}

fn Hour.cut_what_is_due(edit self, edit line: Floor) {
  for bundle, (shirts, due) in @coming {
    if due <= @clock { line.run(["CUT {bundle} {shirts}"]) }
  }

  @coming.retain((_, it) => it.1 > @clock)
}

fn Hour.pass_on_what_is_done(edit self, edit line: Floor) {
  for i, (bundle, ends) in @jobs {
    if ends <= @clock { line.run(["DONE o{i} {bundle}"]) }
  }

  @jobs.retain((_, job) => job.1 > @clock)
}

fn Hour.take_lowest_numbers(edit self, edit line: Floor) {
  for i in 0..people {
    if @jobs.has(i) { continue }
    if waiting_at(line.board("PILE"), station_of(i)).min() is some(bundle) {
      line.run(["TAKE o{i} {bundle} {bundle}"])
      @add_job(edit line, i, bundle, held: 0s)
    } else if not @dry_in.has(station_of(i)) {
      @dry_in[station_of(i)] = @minutes(@clock)
    }
  }
}

fn Hour.wait_for_next_event(edit self) {
  next = (@jobs.values() + @coming.values()).map(it => it.1).min() else @time(2h)
  waited = min(next, @time(1h)) - @clock
  for i in 0..people {
    if not @jobs.has(i) { @idle.get_or_insert(station_of(i), 0) += waited }
  }

  @clock = next
}

fn shirts_finished(board: Str) -> Int { number(lines_of(board, "PIECES"), "finished") / 3 }

test "an hour that's cut and sewn as expected turns out as it was forecast" (seed: u64) {
  var rng = random.new(seed)
  var line = random_line(edit rng)
  start_shift(edit line, edit rng)
  in_hand = take_some_bundles(edit line, edit rng)
  held = 1m * rng.below(5)
  line.now += held
  plan = plan_cutting(edit line, edit rng)
  before = line.send("BOARD")

  var hour = Hour(line)
  for bundle, (shirts, due) in plan { hour.coming[bundle] = (shirts, hour.time(due - line.now)) }
  for operator, bundle in in_hand { hour.add_job(edit line, operator, bundle, held) }
  hour.play(edit line)

  after = line.send("BOARD")
  for station in route {
    forecast = line_of(before, "FORECAST", station)
    expect field(forecast, "dry_in").to_int() == hour.dry_in.get(station)
    expect number(forecast, "idle") == hour.minutes(hour.idle.get(station) else 0)
    expect field(forecast, "pile") == field(line_of(after, "PILE", station), "shirts")
  }

  output = shirts_finished(after) - shirts_finished(before)
  expect lines_of(before, "OUTPUT") == "OUTPUT shirts={output}"
}
