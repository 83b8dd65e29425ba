// Projects the next hour, by moving copies of the bundles along the line under its real rules.
//
// It supposes that just the expected bundles are cut, that nothing is scrapped or sent back, that
// everyone stays where they are and keeps their speed, and that each operator takes the lowest
// number in their pile.
import ./bundles { Bundle, BundleNumber, Hand, Shirts }
import ./crew { Crew, Name }
import ./cutting { Planned }
import ./speeds { Speeds }
import ./stations { Station }
import ./ticks { Scale, Ticks, is_before }

const horizon = 1h

pub data Outlook {
  // How long it is until one of the station's operators has nothing to sew, if that's within the
  // hour.
  dry_in: Duration? = none,
  pile: Int = 0,        // The shirts that are waiting there at the end of the hour.
  idle: Duration = 0s,  // The time that its operators have no bundle in hand, added together.
}

pub data Forecast { outlooks: Map<Station, Outlook>, shirts_finished: Int }

pub fn project(
  take open: Map<BundleNumber, Bundle>,
  expected: [(BundleNumber, Planned)],
  people: Crew,
  pace: Speeds,
  now: Moment,
) -> Forecast {
  var run = Run(open, expected, people, pace, now)
  loop {
    run.receive_cutting()
    run.finish_jobs()
    run.start_jobs()
    next = run.next_event() else break
    if is_before(run.end, next) { break }
    run.clock = next
  }

  on_line = run.bundles.values()
  for station, edit outlook in run.outlooks {
    outlook.pile = on_line.sum(bundle => bundle.shirts_waiting_at(station))
    outlook.idle = run.scale.duration(run.idle[station])
  }

  finished = on_line.filter(bundle => bundle.stage is :finished)
  Forecast { outlooks: run.outlooks, shirts_finished: finished.sum(it => it.bodies.pieces) }
}

data Job { bundle: BundleNumber, ends: Ticks }

data Seat { machine: Name, station: Station, per_shirt: Ticks }

data Arrival { bundle: BundleNumber, shirts: Shirts, due: Ticks }

// An operator who was just moved may have a job from their old machine, whatever their seat is now.
data Worker { name: Name, seat: Seat?, job: Job? }

// Its ticks count from `start`.
type Run {
  start: Moment,
  scale: Scale,
  clock: Ticks,
  end: Ticks,
  bundles: Map<BundleNumber, Bundle>,
  coming: List<Arrival>,  // The one that's due first is last.
  workers: List<Worker>,
  piles: Map<Station, Heap<BundleNumber>>,
  idle: Map<Station, Ticks>,
  outlooks: Map<Station, Outlook>,
}

fn Run.new(
  take open: Map<BundleNumber, Bundle>,
  expected: [(BundleNumber, Planned)],
  people: Crew,
  pace: Speeds,
  now: Moment,
) -> Run {
  scale = Scale(pace.all())
  (clock, end) = (scale.ticks(0s), scale.ticks(horizon))
  var jobs = Map<Name, Job>()
  var piles = Map.of(Station.all, station => (station, Heap<BundleNumber>()))
  for number, bundle in open {
    for station in ready_stations(bundle) { piles[station].push(number, is_lower) }
    for place in bundle.places() {
      hand = place.hand else continue
      per_shirt = scale.per_shirt(pace.expected(hand.operator, place.station))
      time = per_shirt.mul_int(bundle.shirts_to_sew(place.station))

      // A bundle that's overdue is taken to end now. One can only start later than now if the clock
      // was set back.
      ends = time.sub(scale.ticks(max(now - hand.since, 0s)))
      jobs[hand.operator] = Job { bundle: number, ends: ticks.later(ends, clock) }
    }
  }

  workers = people.operators.map((name, operator) => {
    seat: Seat? = match operator.post {
      :at(machine) => {
        station = people.machines[machine].station
        Seat { machine, station, per_shirt: scale.per_shirt(pace.expected(name, station)) }
      }
      :away | :spare => none
    }

    Worker { name, seat, job: jobs.get(name) }
  })

  // An operator is idle for all of the hour that no job takes up.
  var idle = Map.of(Station.all, station => (station, scale.ticks(0s)))
  for worker in workers {
    seat = worker.seat else continue
    free_from = ticks.earlier(worker.job?.ends else clock, end)
    idle[seat.station] = idle[seat.station].add(end.sub(free_from))
  }

  coming = expected.sorted_by(row => row.1.due).reversed().map(((bundle, planned)) => {
    Arrival { bundle, shirts: planned.shirts, due: scale.ticks(planned.due - now) }
  })

  outlooks = Map.of(Station.all, station => (station, Outlook {}))
  Run { start: now, scale, clock, end, bundles: open, coming, workers, piles, idle, outlooks }
}

// When the next job ends or the next bundle arrives.
fn Run.next_event(self) -> Ticks? {
  var next = @coming.last()?.due
  for worker in @workers {
    job = worker.job else continue
    if next is some(time) and not is_before(job.ends, time) { continue }
    next = job.ends
  }

  next
}

fn Run.receive_cutting(edit self) {
  while @coming.last() is some(arrival) and not is_before(@clock, arrival.due) {
    bundle = Bundle(arrival.shirts)
    for station in ready_stations(bundle) { @piles[station].push(arrival.bundle, is_lower) }
    @bundles[arrival.bundle] = bundle
    _ = @coming.pop()
  }
}

fn Run.finish_jobs(edit self) {
  for edit worker in @workers {
    job = worker.job else continue
    if is_before(@clock, job.ends) { continue }
    worker.job = none

    edit bundle = @bundles[job.bundle]
    already_piled = ready_stations(bundle)
    bundle.pass_on(worker.name) catch _ { panic("a worker holds the bundle of their job") }
    for station in ready_stations(bundle) {
      if not already_piled.has(station) { @piles[station].push(job.bundle, is_lower) }
    }
  }
}

fn Run.start_jobs(edit self) {
  for edit worker in @workers {
    if worker.job is not none { continue }
    seat = worker.seat else continue
    number = @piles[seat.station].pop(is_lower) else {
      edit outlook = @outlooks[seat.station]
      if outlook.dry_in is none { outlook.dry_in = @scale.duration(@clock) }
      continue
    }

    edit bundle = @bundles[number]
    hand = Hand { operator: worker.name, machine: seat.machine, since: @start }
    bundle.pick_up(seat.station, hand) catch _ { panic("a pile only has bundles that are ready") }
    ends = @clock.add(seat.per_shirt.mul_int(bundle.shirts_to_sew(seat.station)))
    @idle[seat.station] = @idle[seat.station].sub(ticks.earlier(ends, @end).sub(@clock))
    worker.job = Job { bundle: number, ends }
  }
}

fn ready_stations(bundle: Bundle) -> List<Station> {
  Station.all.filter(station => bundle.is_ready_at(station))
}

fn is_lower(a: BundleNumber, b: BundleNumber) -> Bool { a < b }
