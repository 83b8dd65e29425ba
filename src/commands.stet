// The commands that write. Each one edits a draft of the State, which is discarded if the command
// is rejected, so a command doesn't have to undo its earlier edits.
import ./crew { Name }
import ./protocol { Command }
import ./state { State }

pub fn run(edit state: State, command: Command, client_name: Str, now: Moment) {
  claim if succeeds { state.keeps_rules(old state) and state.is_reviewed(now) }

  carry_out(edit state, command, client_name, now)
  state.review(now)
}

fn carry_out(edit state: State, command: Command, client_name: Str, now: Moment) {
  // Taking the commands one at a time keeps this proof short as more are added.
  claim if succeeds { state.keeps_rules(old state) } by { cases command }

  // A bundle stays on the plan until it's cut, dropped or planned again.
  claim command is :cut(..) | :plan(_) | :unplan(..) or identical(state.planned, old state.planned)

  // An operator keeps their own machine until an OUT or a removal, and a new one has none.
  claim if succeeds and command is not :clock_out(_) | :remove_machine(_) {
    every name: Name {
      state.crew.own_machine_of(name)
        == if command == :remove_operator(name) {
          none
        } else {
          (old state).crew.own_machine_of(name)
        }
    }
  }

  match command {
    :cut(number, size) => state.cut(number, size)
    :pick_up(operator, number, sleeves) => state.pick_up(operator, number, sleeves, now)
    :pass_on(operator, number) => state.pass_on(operator, number, now)
    :put_back(operator, number) =>
      state.edit_bundle(number, bundle => bundle.put_back(operator, now))
    :send_back(operator, number, to, shirts) =>
      state.edit_bundle(number, bundle => bundle.send_back(operator, to, shirts, now))
    :scrap(operator, number, part, count, had) =>
      state.edit_bundle(number, bundle => bundle.scrap(operator, part, count, had))
    :write_off(number) => state.edit_bundle(number, bundle => bundle.write_off())
    :plan(batch) => state.plan(batch, now)
    :unplan(first, last) => state.unplan(first, last)
    :set_skills(operator, skills) => state.crew.set_skills(operator, skills)
    :remove_operator(operator) => state.remove_operator(operator)
    :clock_in(operator) => state.crew.clock_in(operator)
    :clock_out(operator) => state.clock_out(operator, now)
    :come_back(operator) => state.come_back(operator)
    :move(operator, machine) => state.move(operator, machine, client_name, now)
    :accept(id) => state.accept(id, client_name, now)
    :add_machine(machine, station) => state.crew.add_machine(machine, station)
    :remove_machine(machine) => state.remove_machine(machine)
    :mark_broken(machine) => state.mark_broken(machine, now)
    :mark_fixed(machine) => state.crew.mark_fixed(machine)
  }
}
