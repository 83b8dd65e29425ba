// Compares the stations' speeds, to find the one that holds the line back.
import ./bundles { Bundle }
import ./crew { Crew }
import ./speeds { Speeds }
import ./stations { Station }

// The line at one moment.
pub type Balance {
  pub readonly crew: Crew,
  pub readonly speeds: Speeds,
  rates: Map<Station, Int>,
  needed: Set<Station>,  // The stations that some bundle has yet to be started at.
}

pub fn Balance.new(take people: Crew, take pace: Speeds, open: [Bundle]) -> Balance {
  var rates = Map<Station, Int>()
  for name, _ in people.operators {
    station = people.station_of(name) else continue
    rates.get_or_insert(station, 0) += pace.expected(name, station)
  }

  needed = Set.of(Station.all.filter(station => open.any(bundle => bundle.needs(station))))
  Balance { crew: people, speeds: pace, rates, needed }
}

// The shirts an hour that the station's operators can sew between them.
pub fn Balance.rate(self, station: Station) -> Int { @rates.get(station) else 0 }

// A station with no work to come holds nothing back, however slow it is. Several may tie.
pub fn Balance.is_slowest(self, station: Station) -> Bool {
  @needed.has(station) and @needed.all(other => @rate(station) <= @rate(other))
}
