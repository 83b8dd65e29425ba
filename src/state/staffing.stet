// The changes to the crew that also depend on the bundles or change them. crew.stet has the rest.
part of state

pub fn State.clock_out(edit self, operator: Name, now: Moment) {
  // They're out, and their own machine is the one that they were at. Nobody else's changes.
  spec was = (old @crew).operators.get(operator)?.post
  claim if succeeds { @crew.operators.get(operator)?.post == some(:away) }
  claim if succeeds and was is some(:at(machine)) { @crew.own_machine_of(operator) == machine }
  claim if succeeds and was is some(:spare) { @crew.own_machine_of(operator) is none }
  claim if succeeds { @crew.differs_only_in(old @crew, operator) }

  // So a second OUT finds them out, and changes nothing.
  claim if was is some(:away) and (old self).is_attended() {
    succeeds and identical(self, old self)
  }

  claim if succeeds { @keeps_rules(old self) }

  @crew.clock_out(operator)
  @put_back_work(operator, now)
}

// Clocks an operator in at their own machine, or as spare if they can't be seated there.
pub fn State.come_back(edit self, name: Name) {
  spec was = (old @crew).operators.get(name)
  claim succeeds == (was is not none)

  // They're at their own machine exactly when it's fit for them, and are otherwise spare.
  claim if was is some(it) and it.post is :away {
    if it.own_machine is some(machine) and (old self).is_open_to(it, machine) {
      @crew.operators.get(name) == Operator { ..it, post: :at(machine) }
    } else {
      @crew.operators.get(name) == Operator { ..it, post: :spare }
    }
  }

  // So a second BACK finds them in, and changes nothing.
  claim if was is some(it) and it.post is not :away { identical(self, old self) }

  // Nobody else's place changes, and no bundle moves.
  claim identical(self, State { ..old self, crew: @crew })
    and @crew.differs_only_in(old @crew, name)
  claim if succeeds { @keeps_rules(old self) }

  operator = @crew.operator(name)
  if operator.post is not :away { return }
  @crew.clock_in(name)
  if operator.own_machine is some(machine) and @can_seat(name, machine) {
    @crew.move(name, machine)
  }
}

pub fn State.remove_operator(edit self, operator: Name) {
  claim if succeeds {
    not @crew.operators.has(operator) and @crew.differs_only_in(old @crew, operator)
  }

  claim if succeeds { @keeps_rules(old self) }
  claim if succeeds and (old self).is_filed() {
    every number: BundleNumber { @open.row(number)?.has_spells_by(operator) != true }
  }

  @crew.remove_operator(operator)
  for station in Station.all { @histories.remove((station.name, operator)) }

  // The name may be given to someone else, who mustn't be timed by this operator's work.
  numbers = @open.all().keys()
  for at, number in numbers {
    invariant @keeps_rules(old self)
    invariant if (old self).is_filed() {
      @is_filed() and every other: BundleNumber {
        if @open.row(other)?.has_spells_by(operator) == true { numbers[at..].has(other) }
      }
    }

    if @bundle(number).has_spells_by(operator) {
      @edit_bundle(number, bundle => bundle.forget_spells_by(operator))
    }
  }
}

pub fn State.mark_broken(edit self, machine: Name, now: Moment) {
  claim if succeeds { @keeps_rules(old self) }

  @crew.mark_broken(machine)
  if @sewing_on(machine) is some(operator) { @put_back_work(operator, now) }

  // Nothing is left on the machine. Saying so keeps the proof quick.
  prove if (old self).is_attended() {
    every number: BundleNumber, place: Place {
      if @is_sewing(number, place) {
        (old self).is_sewing(number, place) and place.hand?.machine != machine
      }
    }
  }
}

pub fn State.remove_machine(edit self, machine: Name) {
  // It's nobody's own machine any more, and everyone else keeps theirs.
  claim if succeeds {
    every operator: Name {
      was = (old @crew).own_machine_of(operator)
      @crew.own_machine_of(operator) == if was == machine { none } else { was }
    }
  }

  claim if succeeds { @keeps_rules(old self) }

  @crew.remove_machine(machine)
  if @sewing_on(machine) is not none { fail Rejection.occupied }
}

// ## Who can be seated where

// Whether the operator can be put on the machine. BACK seats people by this, and the rules check
// the open suggestion by it. It reads the tables and not a Balance, so that the rules also catch a
// change with no review after it.
fn State.can_seat(self, name: Name, to: Name) -> Bool {
  operator = @crew.operators.get(name) else return false
  machine = @crew.machines.get(to) else return false
  operator.post is not :away
    and operator.skills.has(machine.station)
    and not machine.is_broken
    and not @crew.is_staffed(to)
    and @sewing_on(to) is none
}

// The operator is in, and the move's machine is open to them.
spec fn State.can_be_made(self, move: Move) -> Bool {
  @crew.operators.get(move.operator) is some(operator)
    and operator.post is not :away
    and @is_open_to(operator, move.to)
}

// The operator is trained for the machine, which works and has nobody and nothing on it. This is
// what the claims go by, so it mustn't share any code with `can_seat`.
spec fn State.is_open_to(self, operator: Operator, name: Name) -> Bool {
  @crew.machines.get(name) is some(machine)
    and operator.skills.has(machine.station)
    and not machine.is_broken
    and (every _, anyone in @crew.operators { anyone.post != :at(name) })
    and every number: BundleNumber {
      if @open.row(number) is some(it) { not it.is_on(name) }
    }
}
