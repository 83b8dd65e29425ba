// The commands that write. Each one edits a draft of the State, which is discarded if the command
// is rejected, so a command doesn't have to undo its earlier edits.
import ./protocol { Command }
import ./state { State }

pub fn run(edit state: State, command: Command) {
  match command {
    :cut(number, size) => state.cut(number, size)
  }
}
