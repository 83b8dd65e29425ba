// Projects the next hour, by moving copies of the bundles along the line under its real rules.
//
// It supposes that just the expected bundles are cut, that nothing is scrapped or sent back, that
// everyone stays where they are and keeps their speed, and that each operator takes the lowest
// number in their pile.
import ./bundles { Bundle, BundleNumber, Hand }
import ./crew { Crew, Name }
import ./cutting { Planned }
import ./speeds { Speeds }
import ./stations { Station }

const horizon = 1h

pub data Outlook {
  // How long it is until one of the station's operators has nothing to sew, if that's within the
  // hour.
  dry_in: Duration? = none,
  pile: Int = 0,        // The shirts that are waiting there at the end of the hour.
  idle: Duration = 0s,  // The time that its operators have no bundle in hand, added together.
}

pub data Forecast { outlooks: Map<Station, Outlook>, shirts_finished: Int }

pub fn project(
  take open: Map<BundleNumber, Bundle>,
  expected: [(BundleNumber, Planned)],
  people: Crew,
  pace: Speeds,
  now: Moment,
) -> Forecast {
  var run = Run(open, expected, people, pace, now)
  loop {
    run.receive_cutting()
    run.finish_jobs()
    run.start_jobs(pace)
    next = run.next_event() else break
    if next > now + horizon { break }
    run.clock = next
  }

  on_line = run.bundles.values()
  for station, edit outlook in run.outlooks {
    outlook.pile = on_line.sum(bundle => bundle.shirts_waiting_at(station))
  }

  finished = on_line.filter(bundle => bundle.stage is :finished)
  Forecast { outlooks: run.outlooks, shirts_finished: finished.sum(it => it.bodies.pieces) }
}

data Job { bundle: BundleNumber, ends: Moment }

data Seat { machine: Name, station: Station }

// An operator who was just moved may have a job from their old machine, whatever their seat is now.
data Worker { name: Name, seat: Seat?, job: Job?, jobs_started: Size = 0 }

type Run {
  start: Moment,
  clock: Moment,
  bundles: Map<BundleNumber, Bundle>,
  coming: List<(BundleNumber, Planned)>,  // The one that's due first is last.
  workers: List<Worker>,
  piles: Map<Station, Heap<BundleNumber>>,
  outlooks: Map<Station, Outlook>,
}

fn Run.new(
  take open: Map<BundleNumber, Bundle>,
  expected: [(BundleNumber, Planned)],
  people: Crew,
  pace: Speeds,
  now: Moment,
) -> Run {
  var jobs = Map<Name, Job>()
  var piles = Map.of(Station.all, station => (station, Heap<BundleNumber>()))
  for number, bundle in open {
    for station in ready_stations(bundle) { piles[station].push(number, is_lower) }
    for place in bundle.places() {
      hand = place.hand else continue
      time = sewing_time(bundle, hand.operator, place.station, pace)

      // A bundle that's overdue is taken to end now. One can only start later than now if the clock
      // was set back.
      jobs[hand.operator] = Job { bundle: number, ends: max(min(hand.since, now) + time, now) }
    }
  }

  workers = people.operators.map((name, operator) => {
    seat: Seat? = match operator.post {
      :at(machine) => Seat { machine, station: people.machines[machine].station }
      :away | :spare => none
    }

    Worker { name, seat, job: jobs.get(name) }
  })

  // An operator is idle for all of the hour that no job takes up.
  var outlooks = Map.of(Station.all, station => (station, Outlook {}))
  for worker in workers {
    seat = worker.seat else continue
    outlooks[seat.station].idle += horizon - min((worker.job?.ends else now) - now, horizon)
  }

  coming = expected.sorted_by(row => row.1.due).reversed()
  Run { start: now, clock: now, bundles: open, coming, workers, piles, outlooks }
}

// When the next job ends or the next bundle arrives.
fn Run.next_event(self) -> Moment? {
  var times = @workers.filter_map(worker => worker.job?.ends)
  if @coming.last() is some((_, planned)) { times.push(planned.due) }
  times.min()
}

fn Run.receive_cutting(edit self) {
  while @coming.last() is some((number, planned)) and planned.due <= @clock {
    bundle = Bundle(planned.shirts)
    for station in ready_stations(bundle) { @piles[station].push(number, is_lower) }
    @bundles[number] = bundle
    _ = @coming.pop()
  }
}

fn Run.finish_jobs(edit self) {
  for edit worker in @workers {
    job = worker.job else continue
    if job.ends > @clock { continue }
    worker.job = none

    edit bundle = @bundles[job.bundle]
    already_piled = ready_stations(bundle)
    bundle.pass_on(worker.name) catch _ { panic("a worker holds the bundle of their job") }
    for station in ready_stations(bundle) {
      if not already_piled.has(station) { @piles[station].push(job.bundle, is_lower) }
    }
  }
}

fn Run.start_jobs(edit self, pace: Speeds) {
  for edit worker in @workers {
    if worker.job is not none { continue }
    seat = worker.seat else continue
    number = @piles[seat.station].pop(is_lower) else {
      edit outlook = @outlooks[seat.station]
      if outlook.dry_in is none { outlook.dry_in = @clock - @start }
      continue
    }

    edit bundle = @bundles[number]
    hand = Hand { operator: worker.name, machine: seat.machine, since: @clock }
    bundle.pick_up(seat.station, hand) catch _ { panic("a pile only has bundles that are ready") }
    var ends = @clock + sewing_time(bundle, worker.name, seat.station, pace)

    // Each sewing time is rounded down by under a microsecond. That mustn't free an operator just
    // before a bundle that arrives as they really finish.
    worker.jobs_started += 1
    if seat.station is :shoulder | :cuff
        and next_due(@coming, ends) is some(due)
        and due - ends <= 1us * worker.jobs_started {
      ends = due
    }

    worker.job = Job { bundle: number, ends }
    @outlooks[seat.station].idle -= min(ends, @start + horizon) - @clock
  }
}

// The first time, at or after `from`, that one of `Run.coming` is due.
fn next_due(coming: [(BundleNumber, Planned)], from: Moment) -> Moment? {
  coming[..coming.partition_point(row => row.1.due >= from)].last().map(row => row.1.due)
}

fn sewing_time(bundle: Bundle, operator: Name, station: Station, pace: Speeds) -> Duration {
  1h * bundle.shirts_to_sew(station) / pace.expected(operator, station)
}

fn ready_stations(bundle: Bundle) -> List<Station> {
  Station.all.filter(station => bundle.is_ready_at(station))
}

fn is_lower(a: BundleNumber, b: BundleNumber) -> Bool { a < b }
