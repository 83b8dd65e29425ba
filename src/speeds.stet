// How fast each operator sews, judging by the bundles that they finished lately.
import server/store
import ./bundles { Bundle, Place, Shirts }
import ./crew { Name }
import ./stations { Station }

const timings_kept = 5
const recent = 2h
const max_times_standard = 4

// In shirts an hour, from ten minutes a shirt. Earlier builds saved timings of up to one a second.
pub type Speed = Int where 6 <= it <= 3_600

pub data Timing { at: Moment, speed: Speed }

// One operator's latest timings at one station, oldest first.
pub data History { timings: List<Timing> = [] }

// The key is a station's name, and then an operator's.
pub type Histories = store.Table<(Text, Name), History>

// A timing that's too fast for the station, or too slow for a Speed, is left out. It's from a
// ticket that was scanned twice in a row or forgotten, and not from sewing.
pub fn History.record(edit self, station: Station, shirts: Shirts, spent: Duration, now: Moment) {
  spec ms = spent.ms()
  spec is_too_fast = 3_600_000_000 * shirts > 4 * standard(station) * spent.micros()
  claim if not is_too_fast and ms <= 600_000 * shirts {
    @timings.last() is some(it) and it.at == now and it.speed == 3_600_000 * shirts / ms
  } else {
    @timings == old @timings
  }

  claim every it in @timings { (old @timings).has(it) or it.speed <= 4 * standard(station) }

  // This multiplies, since rounding a speed or a time down would let some through.
  if spent * (max_times_standard * standard(station)) < 1h * shirts { return }
  speed = Speed.of(shirts * 1h.ms() / spent.ms()) else return
  if @timings.size == timings_kept { _ = @timings.remove(0) }
  @timings.push(Timing { at: now, speed })
}

// ## An operator's own speed

// Returns each operator's speed at each station where they have a recent timing. A timing's age is
// measured from their TAKE while they have a bundle in hand there, so that a slow station isn't
// forgotten during a long bundle. Otherwise it's measured from now.
pub fn own_speeds(
  open: [Bundle],
  histories: Histories,
  now: Moment,
) -> Map<(Name, Station), Speed> {
  claim every name: Name, station: Station {
    is_own_speed(result.get((name, station)), open, histories, name, station, now)
  }

  taken = take_times(open)
  var own = Map<(Name, Station), Speed>()
  for at, station in Station.all {
    invariant every name: Name, each: Station {
      found = own.get((name, each))
      if Int(each) < at {
        is_own_speed(found, open, histories, name, each, now)
      } else {
        found is none
      }
    }

    for row in histories.all().under(station.name) {
      invariant every name: Name, each: Station {
        found = own.get((name, each))
        is_done =
          Int(each) < at or (each == station and not _rest.rows_left().has((each.name, name)))
        if is_done { is_own_speed(found, open, histories, name, each, now) } else { found is none }
      }

      operator = row.key().1
      as_of = taken.get((operator, station)) else now
      timed = row.value().speed(as_of)
      prove is_own_speed(timed, open, histories, operator, station, now)
      if timed is some(speed) { own[(operator, station)] = speed }
    }
  }

  own
}

// When each operator took the bundle that they have in hand, and at which station.
fn take_times(open: [Bundle]) -> Map<(Name, Station), Moment> {
  claim every name: Name, station: Station {
    if result.get((name, station)) is some(since) { has_in_hand(open, name, station, since) }
  }

  claim every name: Name, station: Station, since: Moment {
    if has_in_hand(open, name, station, since) { result.has((name, station)) }
  }

  var times = Map<(Name, Station), Moment>()
  for bundle in open {
    for place in bundle.places() {
      if place.hand is some(hand) { times[(hand.operator, place.station)] = hand.since }
    }
  }

  times
}

// An operator's timings count as they did at the TAKE, at a station where they have a bundle in
// hand. Anywhere else, they count as of now.
pub spec fn is_own_speed(
  found: Speed?,
  open: [Bundle],
  histories: Histories,
  operator: Name,
  station: Station,
  now: Moment,
) -> Bool {
  opaque
  history = histories.row((station.name, operator)) else return found is none
  if any since: Moment { has_in_hand(open, operator, station, since) } {
    any since: Moment {
      has_in_hand(open, operator, station, since) and found == history.speed(since)
    }
  } else {
    found == history.speed(now)
  }
}

// The operator has a bundle in hand at the station, and its latest TAKE was at `since`.
spec fn has_in_hand(open: [Bundle], operator: Name, station: Station, since: Moment) -> Bool {
  any bundle in open {
    any place: Place {
      bundle.is_sewn_in(place)
        and place.station == station
        and place.hand is some(hand)
        and hand.operator == operator
        and hand.since == since
    }
  }
}

// It's the median, so that one bundle that was held over a break doesn't count for much.
fn History.speed(self, as_of: Moment) -> Speed? {
  // Only timings from within two hours of that moment count.
  claim is_median(
    result,
    @timings.filter(it => as_of - 2h <= it.at <= as_of + 2h).map(it => it.speed),
  )

  // If the clock was set back, a timing can be later than that moment.
  median(@timings.filter(it => as_of - recent <= it.at <= as_of + recent).map(it => it.speed))
}

// Of two in the middle, this returns the slower.
fn median(speeds: [Speed]) -> Speed? {
  claim is_median(result, speeds)

  if speeds.is_empty() { none } else { speeds.sorted()[(speeds.size - 1) / 2] }
}

// It's one of the speeds. Fewer than half of them are slower, and at most half are faster.
spec fn is_median(found: Speed?, speeds: [Speed]) -> Bool {
  middle = found else return speeds.size == 0
  speeds.has(middle)
    and 2 * speeds.count(it => it < middle) < speeds.size
    and 2 * speeds.count(it => it > middle) <= speeds.size
}

// ## What to expect of anyone

// The speeds to expect at one moment.
pub type Speeds { pub readonly own: Map<(Name, Station), Speed>, typical: Map<Station, Speed> }
  // A station's typical speed is the median of those who have been timed at it.
  claim every station: Station {
    is_median(
      @typical.get(station),
      @own.filter_map(((_, at), speed) => if at == station { speed } else { none }),
    )
  }

pub fn Speeds.new(take own: Map<(Name, Station), Speed>) -> Speeds {
  claim identical(result.own, own)

  var typical = Map<Station, Speed>()
  for station in Station.all {
    timed = own.filter_map(((_, at), speed) => if at == station { speed } else { none })
    if median(timed) is some(speed) { typical[station] = speed }
  }

  Speeds { own, typical }
}

pub fn Speeds.expected(self, operator: Name, station: Station) -> Speed {
  @own.get((operator, station)) else @typical.get(station) else standard(station)
}

// Every speed that `expected` can return. A typical speed is someone's own.
pub fn Speeds.all(self) -> Set<Speed> {
  claim every operator: Name, station: Station { result.has(@expected(operator, station)) }

  Set.of(@own.values() + Station.all.map(station => standard(station)))
}

// What a station is taken to do when nobody has been timed at it.
pub table standard(station: Station) -> Speed {
  :shoulder => 180
  :neck     => 100
  :cuff     => 130
  :join     => 70
  :side     => 80
  :hem      => 120
  :check    => 110
}
