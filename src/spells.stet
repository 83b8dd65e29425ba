// Adds up the time that a stack has spent in hand at one station. A spell runs from an operator's
// TAKE until the stack leaves their hands.
import ./crew { Name }

// They're `alone` while one operator has had every spell. Once they're `unknown`, they stay so, and
// nobody is timed by the stack at that station.
pub type Spells = unstarted | alone(operator: Name, time: Duration) | unknown

pub fn Spells.plus(self, operator: Name, began: Moment, ended: Moment) -> Spells {
  if ended < began { return :unknown }  // The clock was set back.
  match self {
    :unstarted => :alone(operator, ended - began)
    :alone(earlier, time) if earlier == operator => :alone(operator, time + (ended - began))
    :alone(..) | :unknown => :unknown
  }
}

pub fn Spells.are_by(self, operator: Name) -> Bool { self is :alone(name, _) and name == operator }
