// How fast each operator sews, judging by the bundles that they finished lately.
import ./bundles { Shirts }
import ./crew { Name }
import ./stations { Station }

const timings_kept = 5
const recent = 2h
const max_times_standard = 4

// In shirts an hour, from ten minutes a shirt. Earlier builds saved timings of up to one a second.
pub type Speed = Int where 6 <= it <= 3_600

pub data Timing { at: Moment, speed: Speed }

// One operator's latest timings at one station, oldest first.
pub data History { timings: List<Timing> = [] }

// A timing that's too fast for the station, or too slow for a Speed, is left out. It's from a
// ticket that was scanned twice in a row or forgotten, and not from sewing.
pub fn History.record(edit self, station: Station, shirts: Shirts, spent: Duration, now: Moment) {
  spec ms = spent.ms()
  spec is_too_fast = 3_600_000_000 * shirts > 4 * standard(station) * spent.micros()
  claim if not is_too_fast and ms <= 600_000 * shirts {
    @timings.last() is some(it) and it.at == now and it.speed == 3_600_000 * shirts / ms
  } else {
    @timings == old @timings
  }

  claim every it in @timings { (old @timings).has(it) or it.speed <= 4 * standard(station) }

  // This multiplies, since rounding a speed or a time down would let some through.
  if spent * (max_times_standard * standard(station)) < 1h * shirts { return }
  speed = Speed.of(shirts * 1h.ms() / spent.ms()) else return
  if @timings.size == timings_kept { _ = @timings.remove(0) }
  @timings.push(Timing { at: now, speed })
}

// It's the median, so that one bundle that was held over a break doesn't count for much.
pub fn History.speed(self, now: Moment) -> Speed? {
  // Only timings from within two hours count.
  claim is_median(result, @timings.filter(it => now - 2h <= it.at <= now + 2h).map(it => it.speed))

  // If the clock was set back, a timing can be in the future.
  median(@timings.filter(it => now - recent <= it.at <= now + recent).map(it => it.speed))
}

// Of two in the middle, this returns the slower.
fn median(speeds: [Speed]) -> Speed? {
  claim is_median(result, speeds)

  if speeds.is_empty() { none } else { speeds.sorted()[(speeds.size - 1) / 2] }
}

// It's one of the speeds. Fewer than half of them are slower, and at most half are faster.
spec fn is_median(found: Speed?, speeds: [Speed]) -> Bool {
  middle = found else return speeds.size == 0
  speeds.has(middle)
    and 2 * speeds.count(it => it < middle) < speeds.size
    and 2 * speeds.count(it => it > middle) <= speeds.size
}

// The speeds to expect at one moment.
pub type Speeds { pub readonly own: Map<(Name, Station), Speed>, typical: Map<Station, Speed> }
  // A station's typical speed is the median of those who have been timed at it.
  claim every station: Station {
    is_median(
      @typical.get(station),
      @own.filter_map(((_, at), speed) => if at == station { speed } else { none }),
    )
  }

pub fn Speeds.new(take own: Map<(Name, Station), Speed>) -> Speeds {
  claim identical(result.own, own)

  var typical = Map<Station, Speed>()
  for station in Station.all {
    timed = own.filter_map(((_, at), speed) => if at == station { speed } else { none })
    if median(timed) is some(speed) { typical[station] = speed }
  }

  Speeds { own, typical }
}

pub fn Speeds.expected(self, operator: Name, station: Station) -> Speed {
  @own.get((operator, station)) else @typical.get(station) else standard(station)
}

// Every speed that `expected` can return. A typical speed is someone's own.
pub fn Speeds.all(self) -> Set<Speed> {
  claim every operator: Name, station: Station { result.has(@expected(operator, station)) }

  Set.of(@own.values() + Station.all.map(station => standard(station)))
}

// What a station is taken to do when nobody has been timed at it.
pub table standard(station: Station) -> Speed {
  :shoulder => 180
  :neck     => 100
  :cuff     => 130
  :join     => 70
  :side     => 80
  :hem      => 120
  :check    => 110
}
