// The line's operators and machines, and who is at which. Other modules can't write these.
import bytes { Bytes }
import ./rejection { Rejection }
import ./stations { Station }

const max_operators = 200
const max_machines = 200

// The name of an operator or a machine. Replies use "-" for none, so a name can't begin with that.
pub type Name = Text where is_name(it)

fn is_name(text: Str) -> Bool {
  1 <= text.size <= 32 and text[0] != '-' and text.bytes.all(c => c is 'a'..='z' | '0'..='9' | '-')
}

// A spare operator is on the floor, but has no machine.
pub type Post = away | spare | at(machine: Name)

pub data Operator {
  skills: List<Station>,
  post: Post = :away,
  own_machine: Name? = none,  // Where they were when they last clocked out. It isn't kept free.
}

pub data Machine { station: Station, is_broken: Bool = false }

pub type Crew {
  pub readonly operators: Map<Name, Operator> = Map(),
  pub readonly machines: Map<Name, Machine> = Map(),
}
  // Whoever is at a machine is trained for its station, and the machine works.
  claim every _, operator in @operators {
    if operator.post is :at(name) {
      @machines.get(name) is some(machine)
        and not machine.is_broken
        and operator.skills.has(machine.station)
    }
  }

  // No machine has two operators.
  // allow(slow-guard): there are at most 200 of them.
  claim every one, first in @operators {
    every other, second in @operators {
      if first.post is :at(_) and first.post == second.post { one == other }
    }
  }

pub Crew is Bytes

pub fn Crew.new() -> Crew { Crew {} }

pub fn Crew.operator(self, name: Name) -> Operator {
  @operators.get(name) else fail Rejection.missing
}

pub fn Crew.machine(self, name: Name) -> Machine { @machines.get(name) else fail Rejection.missing }

// Returns none unless the operator is at a machine.
pub fn Crew.station_of(self, operator: Name) -> Station? {
  claim if @operators.get(operator)?.post is some(:at(machine)) {
    result is some(station) and @machines.get(machine)?.station == station
  } else {
    result is none
  }

  :at(machine) = (try @operators.get(operator)).post else return none
  @machines.get(machine)?.station
}

pub fn Crew.is_staffed(self, machine: Name) -> Bool {
  @operators.any((_, operator) => operator.post == :at(machine))
}

// Someone who isn't on the crew has none.
pub spec fn Crew.own_machine_of(self, operator: Name) -> Name? {
  (try @operators.get(operator)).own_machine
}

// The machines and all the other operators are as they were.
pub spec fn Crew.differs_only_in(self, was: Crew, operator: Name) -> Bool {
  identical(@machines, was.machines) and every other: Name {
    other == operator or @operators.get(other) == was.operators.get(other)
  }
}

// ## Operators

// Adds an operator, or replaces the list of stations that one is trained for.
pub fn Crew.set_skills(edit self, name: Name, take skills: List<Station>) {
  operator = @operators.get(name) else Operator { skills: [] }
  if operator.post is :at(machine) and not skills.has(@machine(machine).station) {
    fail Rejection.busy
  }

  if not @operators.has(name) and @operators.size >= max_operators { fail Rejection.full }
  @operators[name] = Operator { ..operator, skills }
}

pub fn Crew.remove_operator(edit self, name: Name) {
  if @operator(name).post is not :away { fail Rejection.busy }
  @operators.retain((other, _) => other != name)
}

pub fn Crew.clock_in(edit self, name: Name) {
  edit operator = @operators.get(name) else fail Rejection.missing
  if operator.post is :away { operator.post = :spare }
}

pub fn Crew.clock_out(edit self, name: Name) {
  edit operator = @operators.get(name) else fail Rejection.missing
  match operator.post {
    :away => return
    :spare => operator.own_machine = none
    :at(machine) => operator.own_machine = machine
  }

  operator.post = :away
}

pub fn Crew.move(edit self, name: Name, to: Name) {
  claim if succeeds { @operators.get(name)?.post == some(:at(to)) }

  // An operator who is in can go to any working machine that they're trained for, unless someone
  // else is at it. Nobody else moves.
  claim succeeds
    == ((old @operators).get(name) is some(operator)
      and (old @machines).get(to) is some(machine)
      and operator.post is not :away
      and operator.skills.has(machine.station)
      and not machine.is_broken
      and every other, anyone in old @operators { anyone.post != :at(to) or other == name })
  claim every other: Name {
    other == name or @operators.get(other) == (old @operators).get(other)
  }

  operator = @operator(name)
  machine = @machine(to)
  if operator.post == :at(to) { return }
  if operator.post is :away { fail Rejection.away }
  if not operator.skills.has(machine.station) { fail Rejection.untrained }
  if machine.is_broken { fail Rejection.broken }
  if @is_staffed(to) { fail Rejection.occupied }
  @operators[name] = Operator { ..operator, post: :at(to) }
}

// ## Machines

pub fn Crew.add_machine(edit self, name: Name, station: Station) {
  if @machines.has(name) { fail Rejection.exists }
  if @machines.size >= max_machines { fail Rejection.full }
  @machines[name] = Machine { station }
}

pub fn Crew.remove_machine(edit self, name: Name) {
  if not @machines.has(name) { fail Rejection.missing }
  if @is_staffed(name) { fail Rejection.occupied }
  @machines.retain((other, _) => other != name)

  // The name may be given to another machine.
  for _, edit operator in @operators {
    if operator.own_machine == name { operator.own_machine = none }
  }
}

// The machine's operator becomes spare.
pub fn Crew.mark_broken(edit self, name: Name) {
  claim if succeeds {
    every other: Name {
      if other == name {
        @machines.get(name)?.is_broken == true
      } else {
        @machines.get(other) == (old @machines).get(other)
      }
    }
  }

  claim every each: Name {
    was = (old @operators).get(each)?.post
    @operators.get(each)?.post
      == if succeeds and was == some(:at(name)) { some(:spare) } else { was }
  }

  edit machine = @machines.get(name) else fail Rejection.missing
  machine.is_broken = true
  for _, edit operator in @operators {
    if operator.post == :at(name) { operator.post = :spare }
  }
}

pub fn Crew.mark_fixed(edit self, name: Name) {
  edit machine = @machines.get(name) else fail Rejection.missing
  machine.is_broken = false
}
