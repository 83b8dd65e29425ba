// Plays random shifts, and compares the board with a plain model of the bundles, the timings and
// the plan. The model also says which reports have to be accepted, and which refused.
import random
import ../floor { Floor }
import ../replies { field, line_of, lines_of, rate }
import ../stations
import ./common { is_expected, machine_of, people, plan_request, position, random_line, route }

// ## The model

const standards: List<Int> = [180, 100, 130, 70, 80, 120, 110]

// Some bodies, sleeves or shirts that are tied together.
data Lot {
  bundle: Int,
  part: Text,
  count: Int,
  at: Text,
  holder: Text = "",
  back_to: Text = "",
  redo: Int = 0,  // The shirts' worth that was sent back, if `back_to` isn't empty.
}

fn Lot.shirts(self) -> Int {
  if @part == "sleeves" { @count / 2 } else { @count }
}

fn Lot.can_go_back_to(self, station: Str) -> Bool {
  @part == "shirts" or (@part == "sleeves") == (station == "cuff")
}

fn Lot.pieces(self) -> Int {
  if @part == "shirts" { 3 * @count } else { @count }
}

// `operator` is empty once they've been removed, and `ended` is none while they have the bundle.
data Spell { bundle: Int, station: Text, operator: Text, began: Moment, ended: Moment? = none }

data Timing { operator: Text, station: Text, at: Moment, speed: Int }

type Model {
  now: Moment = Moment.epoch(),
  lots: List<Lot> = [],
  spells: List<Spell> = [],  // All but those of bundles that were written off.
  timings: List<Timing> = [],
  machines: Map<Text, Text> = Map(),      // Where each operator last took a bundle.
  took_at: Map<Text, Moment> = Map(),     // And when.
  plan: Map<Int, (Int, Moment)> = Map(),  // Each planned bundle's shirts, and when it's due.
  bundles: Int = 0,
  cut: Int = 0,
  finished: Int = 0,
  scrapped: Int = 0,
}

fn Model.pieces_line(self) -> Text {
  waiting = @lots.filter(lot => lot.holder == "").sum(lot => lot.pieces())
  sewing = @lots.filter(lot => lot.holder != "").sum(lot => lot.pieces())
  expect waiting + sewing + @finished + @scrapped == @cut
  "PIECES cut={@cut} waiting={waiting} sewing={sewing} finished={@finished} scrapped={@scrapped}"
}

// Returns how many shirts of the bundle are waiting at the station, if all that it needs is there.
fn Model.waiting(self, station: Str, bundle: Int) -> Int? {
  here = @lots.filter(lot => lot.bundle == bundle and lot.at == station and lot.holder == "")
  lot = try here.first()
  if station == "join" and lot.part != "shirts" and here.size < 2 { return none }
  whole = try here.map(it => it.shirts()).min()
  if lot.back_to == "" { whole } else { min(whole, lot.redo) }
}

fn Model.listed(self, is_listed: fn(Lot) -> Bool) -> Text {
  var numbers = @lots.filter(is_listed).map(lot => lot.bundle).sorted()
  numbers.dedup()
  if numbers.is_empty() { "-" } else { numbers.map(it => "{it}").join(",") }
}

fn Model.pile_lines(self) -> Text {
  on_line = Set.of(@lots.map(lot => lot.bundle))
  piles = route.map(station => {
    shirts = on_line.filter_map(bundle => @waiting(station, bundle)).sum()
    waiting = @listed(lot => lot.at == station and @waiting(station, lot.bundle) is not none)
    sewing = @listed(lot => lot.at == station and lot.holder != "")
    "PILE {station} shirts={shirts} waiting={waiting} sewing={sewing}"
  })

  piles.join("\n")
}

fn Model.unmatched_line(self) -> Text {
  alone = ["bodies", "sleeves"].map(part => @listed(lot => {
    lot.part == part
      and lot.at == "join"
      and @lots.any(it => it.bundle == lot.bundle and it.at != "join")
  }))

  "UNMATCHED bodies={alone[0]} sleeves={alone[1]}"
}

fn Model.add_bundle(edit self, size: Int) {
  @bundles += 1
  _ = @plan.swap_remove(@bundles)
  @cut += 3 * size
  @lots.push(Lot { bundle: @bundles, part: "bodies", count: size, at: "shoulder" })
  @lots.push(Lot { bundle: @bundles, part: "sleeves", count: 2 * size, at: "cuff" })
}

fn Model.pick_up(edit self, operator: Str, station: Str, bundle: Int, sleeves: Int) {
  expect not @lots.any(lot => lot.holder == operator)
  for edit lot in @lots {
    ticket = if lot.part == "sleeves" { sleeves } else { bundle }
    if lot.bundle == ticket and lot.at == station and lot.holder == "" { lot.holder = operator }
  }

  held = @lots.filter(lot => lot.holder == operator)
  expect held.all(lot => lot.bundle == bundle)
  expect held.size == if station == "join" and held[0].part != "shirts" { 2 } else { 1 }
  @took_at[operator] = @now
  if held[0].back_to == "" {
    @spells.push(Spell { bundle, station, operator, began: @now })
  }
}

fn Model.end_spell(edit self, operator: Str) {
  for edit spell in @spells {
    if spell.operator == operator and spell.ended is none { spell.ended = @now }
  }
}

fn Model.add_timing(edit self, operator: Str, station: Str, bundle: Int, shirts: Int) {
  here = @spells.filter(spell => spell.bundle == bundle and spell.station == station)
  lengths = here.map(spell => ((spell.ended else panic("it's still held")) - spell.began).ms())
  if here.any(spell => spell.operator != operator) { return }
  if lengths.any(ms => ms < 0 or ms > 12 * 3_600_000) { return }
  is_too_fast = 3_600_000 * shirts > 4 * standards[position(station)] * lengths.sum()
  if not is_too_fast and lengths.sum() <= 600_000 * shirts {
    @timings.push(Timing { operator, station, at: @now, speed: 3_600_000 * shirts / lengths.sum() })
  }
}

fn Model.speed(self, operator: Str, station: Str) -> Int? {
  all = @timings.filter(it => it.operator == operator and it.station == station)
  is_in_hand = @lots.any(lot => lot.holder == operator and lot.at == station)
  as_of = if is_in_hand { @took_at[operator] } else { @now }
  speeds = all.last_items(5).filter(it => (as_of - it.at).abs() <= 2h).map(it => it.speed).sorted()
  if speeds.is_empty() { none } else { speeds[(speeds.size - 1) / 2] }
}

fn Model.remove_operator(edit self, operator: Str) {
  @put_back(operator)
  @timings.retain(it => it.operator != operator)
  for edit spell in @spells {
    if spell.operator == operator { spell.operator = "" }
  }
}

fn Model.pass_on(edit self, operator: Str) {
  @end_spell(operator)
  held = @lots.filter(lot => lot.holder == operator)
  @lots.retain(lot => lot.holder != operator)
  var lot = copy held[0]
  if held is [one, other] {
    (bodies, sleeves) = if one.part == "bodies" { (one, other) } else { (other, one) }
    lot = Lot { ..lot, part: "shirts", count: min(bodies.count, sleeves.count / 2) }
    @scrapped += bodies.count + sleeves.count - lot.pieces()
  }

  if lot.back_to == "" { @add_timing(operator, lot.at, lot.bundle, lot.shirts()) }

  next: Text = match lot.at {
    _ if lot.back_to != "" => lot.back_to
    "neck" => "join"
    else => route.get(position(lot.at) + 1) else ""
  }

  if next == "" {
    @finished += lot.pieces()
  } else {
    @lots.push(Lot { ..lot, at: next, holder: "", back_to: "" })
  }
}

fn Model.put_back(edit self, operator: Str) {
  @end_spell(operator)
  for edit lot in @lots {
    if lot.holder == operator { lot.holder = "" }
  }
}

fn Model.can_send_back(self, operator: Str, to: Str, shirts: Int) -> Bool {
  @lots.any(lot => {
    lot.holder == operator
      and lot.back_to == ""
      and lot.can_go_back_to(to)
      and position(to) < position(lot.at)
      and shirts <= lot.shirts()
  })
}

fn Model.send_back(edit self, operator: Str, to: Str, shirts: Int) {
  for edit lot in @lots {
    if lot.holder == operator and lot.can_go_back_to(to) {
      lot = Lot { ..lot, at: to, back_to: lot.at, redo: shirts }
    }
  }

  @put_back(operator)
}

fn Model.scrap_one(edit self, from: Lot) {
  edit lot = @lots.first_where(it => it == from) else panic("no such lot")
  lot.count -= 1
  is_useless = lot.count < if lot.part == "sleeves" { 2 } else { 1 }
  @scrapped += Lot { ..from, count: 1 }.pieces()
  if is_useless { @write_off(from.bundle) }
}

fn Model.write_off(edit self, bundle: Int) {
  @scrapped += @lots.filter(lot => lot.bundle == bundle).sum(lot => lot.pieces())
  @lots.retain(lot => lot.bundle != bundle)
  @spells.retain(spell => spell.bundle != bundle)
}

fn Model.break_machine(edit self, machine: Str) {
  for holder in @lots.map(lot => lot.holder) {
    if @machines.get(holder) == machine { @put_back(holder) }
  }
}

fn Model.cutting_line(self) -> Text {
  expected = @plan.values().filter(it => is_expected(it.1, @now)).map(it => it.0)
  late = @plan.filter_map((bundle, it) => if @now > it.1 + 10m { bundle } else { none }).sorted()
  waits = @plan.filter_map((bundle, it) => if late.has(bundle) { none } else { it.1 - @now })
  next: Text = if waits.min() is some(wait) { "{max(wait.seconds() / 60, 0)}" } else { "-" }
  listed: Text = if late.is_empty() { "-" } else { late.map(it => "{it}").join(",") }
  counts = "planned={@plan.size} expected={expected.size} shirts={expected.sum()}"
  "CUTTING {counts} next={next} late={listed}"
}

// ## A shift

// Returns "" for an operator who has no machine.
fn station_of(edit line: Floor, operator: Str) -> Text {
  crew = line.send("CREW")
  machine = field(line_of(crew, "OPERATOR", operator), "machine")
  if machine == "-" { "" } else { field(line_of(crew, "MACHINE", machine), "station") }
}

fn report_work(edit line: Floor, edit model: Model, edit rng: random.Rng, operator: Str) {
  held = rng.choice(model.lots.filter(lot => lot.holder == operator)) else {
    station = station_of(edit line, operator)
    pile = model.lots.filter(lot => lot.at == station).map(lot => lot.bundle)
    (bundle, sleeves) = (rng.choice(pile) else 1, rng.choice(pile) else 1)
    is_taken = line.send("TAKE {operator} {bundle} {sleeves}") == "OK"
    expect is_taken == (bundle == sleeves and model.waiting(station, bundle) is not none)
    if is_taken {
      model.pick_up(operator, station, bundle, sleeves)
      model.machines[operator] = machine_of(edit line, operator)
    }

    return
  }

  match rng.below(10) {
    0 => {
      line.run(["SCRAP {operator} {held.bundle} {held.part} 1 OF {held.count}"])
      model.scrap_one(held)
    }
    1 | 2 => {
      (to, shirts) = (route[rng.below(7)], 1 + rng.below(4))
      is_sent = line.send("REWORK {operator} {held.bundle} {to} {shirts}") == "OK"
      expect is_sent == model.can_send_back(operator, to, shirts)
      if is_sent { model.send_back(operator, to, shirts) }
    }
    3 => {
      line.run([
        ["PUTBACK {operator} {held.bundle}", "OUT {operator}"][rng.below(2)],
        ["IN {operator}", "BACK {operator}"][rng.below(2)],
      ])
      model.put_back(operator)
    }
    else => {
      line.run(["DONE {operator} {held.bundle}"])
      model.pass_on(operator)
    }
  }
}

// Removes the operator, and hires someone else with the same name and skills.
fn replace_operator(edit line: Floor, name: Str) {
  skills = field(line_of(line.send("CREW"), "OPERATOR", name), "skills").replace(",", " ")
  line.run(["OUT {name}", "REMOVE OPERATOR {name}", "OPERATOR {name} {skills}", "IN {name}"])
}

// Plans or drops a few numbers, around the next one to be cut.
fn change_plan(edit line: Floor, edit model: Model, edit rng: random.Rng) {
  first = max(1, model.bundles - 3 + rng.below(8))
  last = first + rng.below(5)
  if rng.below(2) == 0 {
    line.run(["UNPLAN {first} {last}"])
    model.plan.retain((bundle, _) => bundle < first or bundle > last)
    return
  }

  (shirts, seconds) = (1 + rng.below(4), rng.below(900))
  start = line.now + 1m * (rng.below(150) - 50)
  reply = line.send(plan_request(first, last, shirts, start, seconds))
  expect reply == if last > model.bundles { "OK" } else { "ERR exists" }
  for bundle in max(first, model.bundles + 1)..=last {
    model.plan[bundle] = (shirts, start + 1s * ((bundle - first) * seconds))
  }
}

// Takes the suggestion on a copy of the line, and looks at what that does to the stations' rates.
fn try_suggestion(take line: Floor, suggestion: Str) {
  (operator, to) = (field(suggestion, "operator"), field(suggestion, "to"))
  crew = line.send("CREW")
  target = field(line_of(crew, "MACHINE", to), "station")
  expect field(line_of(crew, "OPERATOR", operator), "skills").split(',').has(target)
  expect not crew.contains(" machine={to} ")

  before = line.board("STATION")
  source = station_of(edit line, operator)
  line.run(["ACCEPT {suggestion.words().list()[1]}"])
  after = line.board("STATION")

  expect field(line_of(before, "STATION", target), "slowest") == "yes"
  expect rate(after, target) > rate(before, target)
  if source != "" and field(line_of(after, "STATION", source), "slowest") == "yes" {
    expect rate(after, source) > rate(before, target)
  }
}

test "a random shift agrees with the model, and its suggestions can be taken and help" (seed: u64) {
  var rng = random.new(seed), model = Model {}
  var line = random_line(edit rng)
  (has_plan, has_nights) = (rng.below(2) == 0, rng.below(2) == 0)
  for _ in 0..800 {
    line.now += 1s * rng.below(30)
    if rng.below(100) == 0 { line.now -= 1s * rng.below(300) }  // The clock is set back.
    if has_nights and rng.below(60) == 0 { line.now += 1h * rng.below(15) }
    model.now = line.now
    line.state.review(line.now)  // The server does this every few seconds.
    operator = "o{rng.below(people)}"
    match rng.below(40) {
      0 => {
        size = 1 + rng.below(if has_nights and rng.below(2) == 0 { 300 } else { 4 })
        line.run(["CUT {model.bundles + 1} {size}"])
        model.add_bundle(size)
      }
      1 | 2 => _ = line.send("MOVE {operator} m{rng.below(14)}")
      3..=7 => _ = line.send("MOVE {operator} m{operator[1..]}")  // back to where they began
      8 if rng.below(2) == 0 => {
        machine = "m{rng.below(14)}"
        line.run(["BROKEN {machine}", "FIXED {machine}"])
        model.break_machine(machine)
      }
      9 if rng.below(10) == 0 => if rng.choice(model.lots) is some(Lot { bundle, .. }) {
        line.run(["WRITEOFF {bundle}"])
        model.write_off(bundle)
      }
      10 if rng.below(5) == 0 => {
        replace_operator(edit line, operator)
        model.remove_operator(operator)
      }
      11 if has_plan => change_plan(edit line, edit model, edit rng)
      else => report_work(edit line, edit model, edit rng, operator)
    }

    board = line.send("BOARD")
    expect lines_of(board, "PIECES") == model.pieces_line()
    expect lines_of(board, "PILE") == model.pile_lines()
    expect lines_of(board, "UNMATCHED") == model.unmatched_line()
    expect lines_of(board, "CUTTING") == model.cutting_line()
    own = line.state.balance(line.now).speeds.own
    for station in stations.Station.all {
      expect own.get((operator, station)) == model.speed(operator, station.name)
    }

    suggestion = lines_of(board, "SUGGEST")
    if suggestion != "" and rng.below(3) == 0 {
      try_suggestion(copy line, suggestion)
      if rng.below(2) == 0 { line.run(["ACCEPT {suggestion.words().list()[1]}"]) }
    }
  }
}
