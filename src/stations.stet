// The line's stations, and the route that cloth takes through them:
//
//     bodies:   shoulder - neck \
//                                join - side - hem - check
//     sleeves:             cuff /

pub type Part = bodies | sleeves | shirts

pub table Station | sews: Part {
  shoulder        | :bodies
  neck            | :bodies
  cuff            | :sleeves
  join            | :shirts
  side            | :shirts
  hem             | :shirts
  check           | :shirts
}

pub fn Station.next(self) -> Station? {
  match self {
    :shoulder => :neck
    :neck | :cuff => :join
    :join => :side
    :side => :hem
    :hem => :check
    :check => none
  }
}

// Whether cloth that only has this part can be at the station.
pub fn Station.receives(self, part: Part) -> Bool { self is :join or @sews == part }
