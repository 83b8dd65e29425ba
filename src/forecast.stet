// Projects the next hour, by moving copies of the bundles along the line under its real rules.
//
// It supposes that just the expected bundles are cut, that nothing is scrapped or sent back, that
// everyone stays where they are and keeps their speed, and that each operator takes the lowest
// number in their pile.
import ./bundles { Bundle, BundleNumber, Hand, Shirts }
import ./crew { Crew, Name }
import ./cutting { Planned }
import ./speeds { Speeds }
import ./stations { Station }
import ./ticks { Scale, Ticks, is_before }

const horizon = 1h

pub data Outlook {
  // How long it is until one of the station's operators has nothing to sew, if that's within the
  // hour.
  dry_in: Duration?,
  pile: Int,       // The shirts that are waiting there at the end of the hour.
  idle: Duration,  // The time that its operators have no bundle in hand, added together.
}

pub data Forecast { outlooks: Map<Station, Outlook>, shirts_finished: Int }

pub fn project(
  take open: Map<BundleNumber, Bundle>,
  expected: [(BundleNumber, Planned)],
  people: Crew,
  pace: Speeds,
  now: Moment,
) -> Forecast {
  var run = Run(open, expected, people, pace, now)
  loop {
    run.receive_cutting()
    run.finish_jobs()
    run.start_jobs()
    next = run.next_event() else break
    if is_before(run.end, next) { break }
    run.clock = next
  }

  finished = run.bundles.values().filter(bundle => bundle.stage is :finished)
  Forecast {
    outlooks: Map.of(Station.all, station => (station, run.outlook(station))),
    shirts_finished: finished.sum(it => it.bodies.pieces),
  }
}

// The line as the hour is played out. Its ticks count from the moment of the forecast.
type Run {
  scale: Scale,
  clock: Ticks,
  end: Ticks,
  bundles: Map<BundleNumber, Bundle>,
  piles: Map<Station, Pile>,
  coming: List<Arrival>,  // The one that's due first is last.
  workers: List<Worker>,  // In the order that they were added, which is who takes first.
}

type Pile = Heap<BundleNumber>

data Arrival { bundle: BundleNumber, shirts: Shirts, due: Ticks }

// An operator who was just moved may have a job from their old machine, whatever their seat is now.
data Worker {
  name: Name,
  seat: Seat?,
  task: Task,
  idle: Ticks,                // Their time with no bundle in hand, before the current task.
  ran_dry_at: Ticks? = none,  // When they first found their pile empty.
}

data Seat { machine: Name, station: Station, per_shirt: Ticks }

type Task = job(bundle: BundleNumber, ends: Ticks) | free(since: Ticks)

// ## Setting up

fn Run.new(
  take open: Map<BundleNumber, Bundle>,
  expected: [(BundleNumber, Planned)],
  people: Crew,
  pace: Speeds,
  now: Moment,
) -> Run {
  scale = Scale(pace.all())
  piles = piles_of(open)
  coming = arrivals(expected, scale, now)
  jobs = jobs_in_hand(open, pace, scale, now)
  workers = people.operators.map((name, _) => Worker {
    name,
    seat: seat_of(name, people, pace, scale),
    task: jobs.get(name) else Task.free(scale.ticks(0s)),
    idle: scale.ticks(0s),
  })

  (clock, end) = (scale.ticks(0s), scale.ticks(horizon))
  Run { scale, clock, end, bundles: open, piles, coming, workers }
}

fn piles_of(open: Map<BundleNumber, Bundle>) -> Map<Station, Pile> {
  var piles = Map.of(Station.all, station => (station, Pile()))
  for number, bundle in open {
    for station in ready_stations(bundle) { piles[station].push(number, is_lower) }
  }

  piles
}

fn arrivals(expected: [(BundleNumber, Planned)], scale: Scale, now: Moment) -> List<Arrival> {
  expected.sorted_by(row => row.1.due).reversed().map(((bundle, planned)) => {
    Arrival { bundle, shirts: planned.shirts, due: scale.ticks(planned.due - now) }
  })
}

fn jobs_in_hand(
  open: Map<BundleNumber, Bundle>,
  pace: Speeds,
  scale: Scale,
  now: Moment,
) -> Map<Name, Task> {
  var jobs = Map<Name, Task>()
  for number, bundle in open {
    for place in bundle.places() {
      hand = place.hand else continue
      per_shirt = scale.per_shirt(pace.expected(hand.operator, place.station))
      time = per_shirt.mul_int(bundle.shirts_to_sew(place.station))

      // A bundle that's overdue is taken to end now. One can only start later than now if the clock
      // was set back.
      ends = time.sub(scale.ticks(max(now - hand.since, 0s)))
      jobs[hand.operator] = :job(number, ticks.later(ends, scale.ticks(0s)))
    }
  }

  jobs
}

fn seat_of(operator: Name, people: Crew, pace: Speeds, scale: Scale) -> Seat? {
  :at(machine) = people.operators[operator].post else return none
  station = people.machines[machine].station
  Seat { machine, station, per_shirt: scale.per_shirt(pace.expected(operator, station)) }
}

// ## Playing the hour

// When the next job ends or the next bundle arrives.
fn Run.next_event(self) -> Ticks? {
  var next = @coming.last()?.due
  for worker in @workers {
    :job(_, ends) = worker.task else continue
    if next is some(time) and not is_before(ends, time) { continue }
    next = ends
  }

  next
}

fn Run.receive_cutting(edit self) {
  while @coming.last() is some(arrival) and not is_before(@clock, arrival.due) {
    bundle = Bundle(arrival.shirts)
    for station in ready_stations(bundle) { @piles[station].push(arrival.bundle, is_lower) }
    @bundles[arrival.bundle] = bundle
    _ = @coming.pop()
  }
}

fn Run.finish_jobs(edit self) {
  for edit worker in @workers {
    :job(number, ends) = worker.task else continue
    if is_before(@clock, ends) { continue }

    edit bundle = @bundles[number]
    already_piled = ready_stations(bundle)
    bundle.pass_on(worker.name) catch _ { panic("a worker holds the bundle of their job") }
    for station in ready_stations(bundle) {
      if not already_piled.has(station) { @piles[station].push(number, is_lower) }
    }

    worker.task = :free(@clock)
  }
}

fn Run.start_jobs(edit self) {
  for edit worker in @workers {
    if worker.task is not :free(_) { continue }
    seat = worker.seat else continue
    number = @piles[seat.station].pop(is_lower) else {
      if worker.ran_dry_at is none { worker.ran_dry_at = @clock }
      continue
    }

    // Any `since` will do. It's for timing the operator, and the forecast times nobody.
    hand = Hand { operator: worker.name, machine: seat.machine, since: Moment.epoch() }
    edit bundle = @bundles[number]
    bundle.pick_up(seat.station, hand) catch _ { panic("a pile only has bundles that are ready") }
    ends = @clock.add(seat.per_shirt.mul_int(bundle.shirts_to_sew(seat.station)))
    worker.idle = worker.idle_until(@clock)
    worker.task = :job(number, ends)
  }
}

fn Worker.idle_until(self, time: Ticks) -> Ticks {
  match @task {
    :free(since) => @idle.add(time.sub(since))
    :job(..) => @idle
  }
}

fn ready_stations(bundle: Bundle) -> List<Station> {
  Station.all.filter(station => bundle.is_ready_at(station))
}

fn is_lower(a: BundleNumber, b: BundleNumber) -> Bool { a < b }

// ## Reading the result

fn Run.outlook(self, station: Station) -> Outlook {
  team = @workers.filter(worker => worker.seat?.station == station)
  var idle = @scale.ticks(0s)
  for worker in team { idle = idle.add(worker.idle_until(@end)) }

  Outlook {
    dry_in: team.filter_map(worker => worker.ran_dry_at.map(it => @scale.duration(it))).min(),
    pile: @bundles.map((_, bundle) => bundle.shirts_waiting_at(station)).sum(),
    idle: @scale.duration(idle),
  }
}
