// The commands that write. Each one edits a draft of the State, which is discarded if the command
// is rejected, so a command doesn't have to undo its earlier edits.
import ./protocol { Command }
import ./state { State }

pub fn run(edit state: State, command: Command) {
  match command {
    :cut(number, size) => state.cut(number, size)
    :set_skills(operator, skills) => state.crew.set_skills(operator, skills)
    :remove_operator(operator) => state.crew.remove_operator(operator)
    :clock_in(operator) => state.crew.clock_in(operator)
    :clock_out(operator) => state.crew.clock_out(operator)
    :move(operator, machine) => state.crew.move(operator, machine)
    :add_machine(machine, station) => state.crew.add_machine(machine, station)
    :remove_machine(machine) => state.crew.remove_machine(machine)
    :mark_broken(machine) => state.crew.mark_broken(machine)
    :mark_fixed(machine) => state.crew.mark_fixed(machine)
  }
}
