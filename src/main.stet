// balance-board --listen HOST:PORT [--data DIR]
//
// Mirrors the bundles on a T-shirt line, and shows which station will run dry and whom to move.
// README.md describes the protocol.
import cli
import net
import system
import tasks
import server/listener
import server/saved_state
import ./access
import ./displays
import ./reviews
import ./state { database }
import ./talk

// The data is only changed by a client's command, or by a timed review.
claim never uses saved_state.Database.change except [talk.respond, reviews.keep_reviewing]

data Options is cli.Cli {
  listen: net.Address,  // where clients connect
  data: cli.File?,      // the folder that holds the line's data (data by default)
}

fn run_listener(address: net.Address, tokens: access.Tokens) {
  has_listened = listener.serve(
    address.host,
    address.port,
    talk.options,
    port => Console.line("listening on {address.line_with_port(port)}"),
    connection => talk.handle_connection(edit connection, tokens),
    talk.send_goodbye,
    background: () => { _ = tasks.all(displays.keep_drawing, reviews.keep_reviewing) },
  )
  if not has_listened { tasks.quit(1) }
}

// The exit code is 2 for a bad setting, 3 if the data is in use, 4 if it's damaged, and 1 for any
// other failure.
fn main() {
  system.private_file_modes()  // so that this machine's other users can't read what it saves
  options = cli.read<Options>("balance-board")
  tokens = access.tokens_from_env()
  data: Path = options.data?.path() else "data"
  with saved_state.Store = database.open_in(data), displays.Screen = displays.new() {
    database.upkeep().run(() => run_listener(options.listen, tokens))
  }
}
