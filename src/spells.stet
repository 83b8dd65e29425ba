// Adds up the time that a stack has spent in hand at one station. A spell runs from an operator's
// TAKE until the stack leaves their hands.
import ./crew { Name }

const max_spell = 12h

// They're `alone` while one operator has had every spell. Once they're `unknown`, they stay so, and
// nobody is timed by the stack at that station.
pub type Spells = unstarted | alone(operator: Name, time: Duration) | unknown

pub fn Spells.plus(self, operator: Name, began: Moment, ended: Moment) -> Spells {
  if ended < began { return :unknown }              // The clock was set back.
  if ended - began > max_spell { return :unknown }  // It was left in hand after the shift.
  match self {
    :unstarted => :alone(operator, ended - began)
    :alone(earlier, time) if earlier == operator => :alone(operator, time + (ended - began))
    :alone(..) | :unknown => :unknown
  }
}

pub fn Spells.are_by(self, operator: Name) -> Bool { self is :alone(name, _) and name == operator }

// ## What any number of spells add up to

spec data Spell { operator: Name, began: Moment, ended: Moment }

spec fn added_up(spells: [Spell]) -> Spells {
  last = spells.last() else return :unstarted
  added_up(spells[..spells.size - 1]).plus(last.operator, last.began, last.ended)
}

spec fn were_all_sewn_by(spells: [Spell], operator: Name) -> Bool {
  every spell in spells { spell.operator == operator and is_believable(spell) }
}

// It lasted from no time at all to 12 hours.
spec fn is_believable(spell: Spell) -> Bool {
  0 <= spell.ended.micros() - spell.began.micros() <= 12 * 3_600_000_000
}

// In microseconds. A Duration stops at 2^60 of them, which is 36,000 years.
spec fn time_in_hand(spells: [Spell]) -> Int {
  min(spells.sum(spell => spell.ended.micros() - spell.began.micros()), 1 << 60)
}

pub proof fn spells_add_up(spells: [Spell]) {
  claim (added_up(spells) is :unstarted) == (spells.size == 0)

  // Nobody is timed by someone else's work, by a spell that can't be believed, or by more or less
  // than the time that they had it.
  claim if added_up(spells) is :alone(operator, time) {
    were_all_sewn_by(spells, operator) and time.micros() == time_in_hand(spells)
  }

  // Whoever sewed it alone is timed, however the work was broken up.
  claim if spells.size > 0 and were_all_sewn_by(spells, spells[0].operator) {
    added_up(spells) is :alone(..)
  }

  if spells.size > 0 { spells_add_up(spells[..spells.size - 1]) }
}
