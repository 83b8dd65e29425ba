// The commands that only read.
import ./crew { Crew }
import ./protocol { Query }
import ./state { State }

// Returns the lines of the reply, apart from its last.
pub fn run(state: State, query: Query) -> List<Text> {
  match query {
    :crew => crew_lines(state.crew)
  }
}

fn crew_lines(people: Crew) -> List<Text> {
  operators = people.operators.map((name, operator) => {
    post: Text = match operator.post {
      :away => "status=away machine=-"
      :spare => "status=spare machine=-"
      :at(machine) => "status=working machine={machine}"
    }

    "OPERATOR {name} {post} skills={operator.skills.map(skill => skill.name).join(",")}"
  })

  machines = people.machines.map((name, machine) => {
    status = if machine.is_broken { "broken" } else { "ok" }
    "MACHINE {name} station={machine.station.name} status={status}"
  })

  operators + machines
}
