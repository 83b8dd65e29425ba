// The commands that write. Each one edits a draft of the State, which is discarded if the command
// is rejected, so a command doesn't have to undo its earlier edits.
import ./protocol { Command }
import ./rejection { Rejection }
import ./state { State }

pub fn run(edit state: State, command: Command, client_name: Str, now: Moment) {
  claim if succeeds { state.keeps_count(old state) }
  claim if succeeds { state.is_reviewed(now) }

  match command {
    :cut(number, size) => state.cut(number, size)
    :pick_up(operator, number, sleeves) => state.pick_up(operator, number, sleeves, now)
    :pass_on(operator, number) => state.pass_on(operator, number, now)
    :put_back(operator, number) => state.edit_bundle(number, bundle => bundle.put_back(operator))
    :send_back(operator, number, to, shirts) =>
      state.edit_bundle(number, bundle => bundle.send_back(operator, to, shirts))
    :scrap(operator, number, part, count, had) =>
      state.edit_bundle(number, bundle => bundle.scrap(operator, part, count, had))
    :write_off(number) => state.edit_bundle(number, bundle => bundle.write_off())
    :set_skills(operator, skills) => state.crew.set_skills(operator, skills)
    :remove_operator(operator) => {
      state.crew.remove_operator(operator)
      state.forget_timings(operator)
    }
    :clock_in(operator) => state.crew.clock_in(operator)
    :clock_out(operator) => {
      state.crew.clock_out(operator)
      state.put_back_work(operator)
    }
    :move(operator, machine) => state.move(operator, machine, client_name, now)
    :accept(id) => state.accept(id, client_name, now)
    :add_machine(machine, station) => state.crew.add_machine(machine, station)
    :remove_machine(machine) => {
      state.crew.remove_machine(machine)
      if state.sewing_on(machine) is not none { fail Rejection.occupied }
    }
    :mark_broken(machine) => {
      state.crew.mark_broken(machine)
      if state.sewing_on(machine) is some(operator) { state.put_back_work(operator) }
    }
    :mark_fixed(machine) => state.crew.mark_fixed(machine)
  }

  state.review(now)
}
