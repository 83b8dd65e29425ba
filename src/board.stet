// Draws the board that supervisors and floor displays see. README.md describes its lines.
import time
import ./balance { Balance }
import ./bundles { Bundle, BundleNumber, Tally }
import ./cutting { Planned }
import ./forecast { Outlook }
import ./state { State }
import ./stations { Station }
import ./suggestions { Suggestion, Suggestions }

pub fn lines(state: State, now: Moment) -> List<Text> {
  // The forecast is given every bundle that's expected, and nothing else from the plan.
  claim before forecast.project(_, coming, _, _, at) {
    coming == cutting.expected(state.planned, now) and at == now
  }

  open = state.open.all().to_map()
  var board: List<Text> = [
    "BOARD at={time.format(now)}",
    pieces_line(state.pieces_cut, state.tally()),
  ]
  for station in Station.all { board.push(pile_line(open, station)) }

  bodies = numbers(open, bundle => bundle.awaits_mate(bundle.bodies))
  sleeves = numbers(open, bundle => bundle.awaits_mate(bundle.sleeves))
  board.push("UNMATCHED bodies={bodies} sleeves={sleeves}")

  line = state.balance(now)
  for station in Station.all { board.push(station_line(line, station)) }

  expected = cutting.expected(state.planned, now)
  hour = forecast.project(open, expected, line.crew, line.speeds, now)
  for station, outlook in hour.outlooks { board.push(forecast_line(station, outlook)) }
  board.push("OUTPUT shirts={hour.shirts_finished}")
  board.push(cutting_line(state.planned.all().to_map(), now))
  board + suggestion_lines(state.suggestions)
}

pub fn pieces_line(cut: Int, tally: Tally) -> Text {
  Tally { waiting, sewing, finished, scrapped } = tally
  "PIECES cut={cut} waiting={waiting} sewing={sewing} finished={finished} scrapped={scrapped}"
}

fn pile_line(open: Map<BundleNumber, Bundle>, station: Station) -> Text {
  shirts = open.map((_, bundle) => bundle.shirts_waiting_at(station)).sum()
  waiting = numbers(open, bundle => bundle.is_ready_at(station))
  sewing = numbers(open, bundle => bundle.is_being_sewn_at(station))
  "PILE {station.name} shirts={shirts} waiting={waiting} sewing={sewing}"
}

fn station_line(line: Balance, station: Station) -> Text {
  operators = line.crew.operators.count((name, _) => line.crew.station_of(name) == station)
  slowest = if line.is_slowest(station) { "yes" } else { "no" }
  "STATION {station.name} operators={operators} rate={line.rate(station)} slowest={slowest}"
}

fn forecast_line(station: Station, outlook: Outlook) -> Text {
  Outlook { dry_in, pile, idle } = outlook
  "FORECAST {station.name} dry_in={minutes(dry_in)} pile={pile} idle={minutes(idle)}"
}

fn cutting_line(plan: Map<BundleNumber, Planned>, now: Moment) -> Text {
  expected = plan.values().filter(it => it.is_expected(now))
  shirts = expected.sum(it => it.shirts)
  due = plan.values().filter(it => not it.is_late(now)).map(it => it.due).min()
  next = minutes(due.map(it => max(it - now, 0s)))
  late = numbers(plan, it => it.is_late(now))
  "CUTTING planned={plan.size} expected={expected.size} shirts={shirts} next={next} late={late}"
}

fn minutes(span: Duration?) -> Text {
  if span is some(it) { "{it.seconds() / 60}" } else { "-" }
}

// The latest of each kind comes first.
fn suggestion_lines(advice: Suggestions) -> List<Text> {
  var listed = List<Text>()
  if advice.open is some(suggestion) { listed.push("SUGGEST {describe(suggestion)}") }
  for it in reverse advice.taken {
    // The name is from the server's settings, so it may have a space in it.
    name = it.supervisor.percent_encode()
    listed.push("TAKEN {describe(it.suggestion)} at={time.format(it.at)} by={name}")
  }

  for it in reverse advice.withdrawn {
    listed.push("WITHDRAWN {describe(it.suggestion)} at={time.format(it.at)} why={it.reason.name}")
  }

  listed
}

fn describe(suggestion: Suggestion) -> Text {
  move = suggestion.move
  from: Text = if move.from is :at(machine) { machine } else { "-" }
  "{suggestion.id} operator={move.operator} from={from} to={move.to} station={move.station.name}"
}

fn numbers<T>(by_number: Map<BundleNumber, T>, is_listed: fn(T) -> Bool) -> Text {
  var listed = List<Text>()
  for number, bundle in by_number {
    if is_listed(bundle) { listed.push("{number}") }
  }

  if listed.is_empty() { "-" } else { listed.join(",") }
}
