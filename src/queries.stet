// The commands that only read.
import ./board
import ./bundles { Bundle, BundleNumber, Stack }
import ./crew { Crew }
import ./cutting
import ./protocol { Query }
import ./state { State }

// Returns the lines of the reply, apart from its last.
pub fn run(state: State, query: Query, now: Moment) -> List<Text> {
  match query {
    :board => board.lines(state, now)
    :crew => crew_lines(state.crew)
    :bundle(number) => match state.planned.get(number) {
      some(it) => ["PLANNED {number} shirts={it.shirts} due={cutting.format_time(it.due)}"]
      none => bundle_lines(number, state.bundle(number))
    }
  }
}

fn crew_lines(people: Crew) -> List<Text> {
  operators = people.operators.map((name, operator) => {
    post: Text = match operator.post {
      :away => "status=away machine=-"
      :spare => "status=spare machine=-"
      :at(machine) => "status=working machine={machine}"
    }

    "OPERATOR {name} {post} skills={operator.skills.map(skill => skill.name).join(",")}"
  })

  machines = people.machines.map((name, machine) => {
    status = if machine.is_broken { "broken" } else { "ok" }
    "MACHINE {name} station={machine.station.name} status={status}"
  })

  operators + machines
}

fn bundle_lines(number: BundleNumber, bundle: Bundle) -> List<Text> {
  var lines: List<Text> = [
    "BUNDLE {number} size={bundle.size} stage={bundle.stage.name}",
    board.pieces_line(bundle.pieces_cut(), bundle.tally()),
  ]
  match bundle.stage {
    :apart => lines += [stack_line("bodies", bundle.bodies), stack_line("sleeves", bundle.sleeves)]
    :joined => lines.push(stack_line("shirts", bundle.bodies))
    :finished | :written_off => {}
  }

  lines
}

fn stack_line(part: Str, stack: Stack) -> Text {
  place = stack.place
  operator: Text = if place.hand is some(hand) { hand.operator } else { "-" }
  rework = place.rework?.shirts else 0
  "STACK {part} count={stack.pieces} station={place.station.name} operator={operator} rework={rework}"
}
