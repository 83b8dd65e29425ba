// The line's stations, and the route that cloth takes through them:
//
//     bodies:   shoulder - neck \
//                                join - side - hem - check
//     sleeves:             cuff /

pub type Part = bodies | sleeves | shirts

pub table Station | sews: Part | step: Int {
  shoulder        | :bodies    | 1
  neck            | :bodies    | 2
  cuff            | :sleeves   | 2
  join            | :shirts    | 3
  side            | :shirts    | 4
  hem             | :shirts    | 5
  check           | :shirts    | 6
}

pub fn Station.next(self) -> Station? {
  claim result == route_after(self).first()

  match self {
    :shoulder => :neck
    :neck | :cuff => :join
    :join => :side
    :side => :hem
    :hem => :check
    :check => none
  }
}

// Whether cloth that only has this part can be at the station.
pub fn Station.receives(self, part: Part) -> Bool { self is :join or @sews == part }

// Whether cloth that leaves this station goes on to reach the other one.
pub fn Station.leads_to(self, other: Station) -> Bool {
  claim result == route_after(self).has(other)

  @step < other.step and (other.sews is :shirts or other.sews == @sews)
}

// The stations that cloth goes through once it has left this one.
pub spec fn route_after(station: Station) -> [Station] {
  match station {
    :shoulder => [:neck, :join, :side, :hem, :check]
    :neck | :cuff => [:join, :side, :hem, :check]
    :join => [:side, :hem, :check]
    :side => [:hem, :check]
    :hem => [:check]
    :check => []
  }
}
