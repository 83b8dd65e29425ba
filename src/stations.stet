// The line's stations, and the route that cloth takes through them:
//
//     bodies:   shoulder - neck \
//                                join - side - hem - check
//     sleeves:             cuff /

pub type Part = bodies | sleeves | shirts

pub table Station | sews: Part | step: Int {
  shoulder        | :bodies    | 1
  neck            | :bodies    | 2
  cuff            | :sleeves   | 2
  join            | :shirts    | 3
  side            | :shirts    | 4
  hem             | :shirts    | 5
  check           | :shirts    | 6
}

pub fn Station.next(self) -> Station? {
  match self {
    :shoulder => :neck
    :neck | :cuff => :join
    :join => :side
    :side => :hem
    :hem => :check
    :check => none
  }
}

// Whether cloth that only has this part can be at the station.
pub fn Station.receives(self, part: Part) -> Bool { self is :join or @sews == part }

// Whether cloth that leaves this station goes on to reach the other one.
pub fn Station.leads_to(self, other: Station) -> Bool {
  @step < other.step and (other.sews is :shirts or other.sews == @sews)
}
