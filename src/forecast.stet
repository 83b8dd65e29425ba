// Projects the next hour, by moving copies of the bundles along the line under its real rules.
//
// It supposes that nothing more is cut, scrapped or sent back, that everyone stays where they are
// and keeps their speed, and that each operator takes the lowest number in their pile.
import ./bundles { Bundle, Hand }
import ./crew { Crew, Name }
import ./speeds { Speeds }
import ./stations { Station }

const horizon = 1h

pub data Outlook {
  // How long it is until one of the station's operators has nothing to sew, if that's within the
  // hour.
  dry_in: Duration? = none,
  pile: Int = 0,        // The shirts that are waiting there at the end of the hour.
  idle: Duration = 0s,  // The time that its operators have no bundle in hand, added together.
}

pub data Forecast { outlooks: Map<Station, Outlook>, shirts_finished: Int }

// `open` has to be in the order of the bundles' numbers.
pub fn project(take open: List<Bundle>, people: Crew, pace: Speeds, now: Moment) -> Forecast {
  var run = Run(open, people, pace, now)
  loop {
    run.finish_jobs()
    run.start_jobs(pace)
    next = run.workers.filter_map(worker => worker.job?.ends).min() else break
    if next > now + horizon { break }
    run.clock = next
  }

  for station, edit outlook in run.outlooks {
    outlook.pile = run.bundles.sum(bundle => bundle.shirts_waiting_at(station))
  }

  finished = run.bundles.filter(bundle => bundle.stage is :finished)
  Forecast { outlooks: run.outlooks, shirts_finished: finished.sum(it => it.bodies.pieces) }
}

// `bundle` is a position in `Run.bundles`.
data Job { bundle: Size, ends: Moment }

data Seat { machine: Name, station: Station }

// An operator who was just moved may have a job from their old machine, whatever their seat is now.
data Worker { name: Name, seat: Seat?, job: Job? }

type Run {
  start: Moment,
  clock: Moment,
  bundles: List<Bundle>,
  workers: List<Worker>,
  piles: Map<Station, Heap<Size>>,
  outlooks: Map<Station, Outlook>,
}

fn Run.new(take open: List<Bundle>, people: Crew, pace: Speeds, now: Moment) -> Run {
  var jobs = Map<Name, Job>(), piles = Map.of(Station.all, station => (station, Heap<Size>()))
  for at, bundle in open {
    for station in ready_stations(bundle) { piles[station].push(at, is_lower) }
    for place in bundle.places() {
      hand = place.hand else continue
      time = sewing_time(bundle, hand.operator, place.station, pace)

      // A bundle that's overdue is taken to end now. One can only start later than now if the clock
      // was set back.
      jobs[hand.operator] = Job { bundle: at, ends: max(min(hand.since, now) + time, now) }
    }
  }

  workers = people.operators.map((name, operator) => {
    seat: Seat? = match operator.post {
      :at(machine) => Seat { machine, station: people.machines[machine].station }
      :away | :spare => none
    }

    Worker { name, seat, job: jobs.get(name) }
  })

  // An operator is idle for all of the hour that no job takes up.
  var outlooks = Map.of(Station.all, station => (station, Outlook {}))
  for worker in workers {
    seat = worker.seat else continue
    outlooks[seat.station].idle += horizon - min((worker.job?.ends else now) - now, horizon)
  }

  Run { start: now, clock: now, bundles: open, workers, piles, outlooks }
}

fn Run.finish_jobs(edit self) {
  for edit worker in @workers {
    job = worker.job else continue
    if job.ends > @clock { continue }
    worker.job = none

    edit bundle = @bundles[job.bundle]
    already_piled = ready_stations(bundle)
    bundle.pass_on(worker.name) catch _ { panic("a worker holds the bundle of their job") }
    for station in ready_stations(bundle) {
      if not already_piled.has(station) { @piles[station].push(job.bundle, is_lower) }
    }
  }
}

fn Run.start_jobs(edit self, pace: Speeds) {
  for edit worker in @workers {
    if worker.job is not none { continue }
    seat = worker.seat else continue
    at = @piles[seat.station].pop(is_lower) else {
      edit outlook = @outlooks[seat.station]
      if outlook.dry_in is none { outlook.dry_in = @clock - @start }
      continue
    }

    edit bundle = @bundles[at]
    hand = Hand { operator: worker.name, machine: seat.machine, since: @clock }
    bundle.pick_up(seat.station, hand) catch _ { panic("a pile only has bundles that are ready") }
    ends = @clock + sewing_time(bundle, worker.name, seat.station, pace)
    worker.job = Job { bundle: at, ends }
    @outlooks[seat.station].idle -= min(ends, @start + horizon) - @clock
  }
}

fn sewing_time(bundle: Bundle, operator: Name, station: Station, pace: Speeds) -> Duration {
  1h * bundle.shirts_to_sew(station) / pace.expected(operator, station)
}

fn ready_stations(bundle: Bundle) -> List<Station> {
  Station.all.filter(station => bundle.is_ready_at(station))
}

fn is_lower(a: Size, b: Size) -> Bool { a < b }
