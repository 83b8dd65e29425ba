// Handles one connection. A write gets its reply only once it's on disk, and a read sees only
// what's on disk.
import error
import net
import server/listener
import server/rules
import server/saved_state
import ./access { Client, Tokens }
import ./commands
import ./displays
import ./protocol { Request }
import ./queries
import ./rejection { Rejection }
import ./state { database }

const max_line_size = 512

pub const options: listener.Options = listener.Options {
  request_read_timeout: 30s,
  shutdown_timeout: 4s,
  files_per_connection: 0,
  memory_per_connection: 128 << 10,  // The board of a full line and plan is about 40 KB.
}

pub fn handle_connection(edit connection: listener.Connection, tokens: Tokens) {
  client = sign_in(edit connection, tokens) else return connection.send("ERR denied\n")
  connection.send("OK\n")

  // A terminal is silent for as long as a bundle takes. TCP keepalive drops a dead one.
  connection.idle_timeout = forever
  loop {
    connection.mark_idle()  // A shutdown doesn't wait for a connection that is between requests.
    line = connection.read_line(max_line_size)
    respond(edit connection, client, protocol.parse(line)) catch e {
      match e {
        // The client may be speaking another protocol, so its later lines mustn't run as commands.
        Rejection(:unknown) => return connection.send("ERR unknown\n")
        Rejection(reason) => connection.send("ERR {reason.name}\n")
        error.Error(failure) => {
          Log.line("can't save a change: {failure}")
          return connection.send("ERR down\n")
        }
        listener.EndReason(reason) => fail reason
      }
    }
  }
}

fn sign_in(edit connection: listener.Connection, tokens: Tokens) -> Client? {
  connection.mark_idle()
  (role, token) = try protocol.parse_login(connection.read_line(max_line_size))
  tokens.sign_in(connection.socket, role, token)
}

fn respond(edit connection: listener.Connection, client: Client, request: Request) {
  // Nothing is changed but by the command that was asked for, and only if the client's role may.
  claim before saved_state.Database.change(_, _, _) { client.role is not :display }
  claim before commands.run(_, command, _, _) {
    request == :command(command) and protocol.may_ask(client.role, request)
  }

  // A command isn't answered until its change has been saved.
  claim before listener.Connection.send(_, _) {
    request is not :command(_) or saved_state.Database.change returned _
  }

  if not client.role.covers(request.needed_role()) { fail Rejection.denied }
  match request {
    :query(query) => {
      lines = queries.run(database.state(), query, Clock.now())
      connection.send((lines + ["OK\n"]).join("\n"))
    }
    :watch => displays.mirror(edit connection)
    :command(command) => {
      database.change(
        rules.no_caller(),
        (state, tx) => commands.run(edit state, command, client.name, tx.now),
      )
      connection.send("OK\n")
    }
  }
}

pub fn send_goodbye(socket: net.Conn, reason: listener.EndReason) {
  match reason {
    :full => _ = Net.write(socket, "ERR down\n")
    :too_long => _ = Net.write(socket, "ERR unknown\n")
    :draining | :idle | :stopped(_) | :closed | :aborted => {}
  }
}
