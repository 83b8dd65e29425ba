// Drives the line by its protocol, as talk.stet does, but with no network or disk.
import server/saved_state
import ./commands
import ./protocol
import ./queries
import ./state { State }

pub type Floor { pub state: State = State.new() }

// Returns a line that has been sent these requests, all of which have to succeed.
pub fn after(requests: [Str]) -> Floor {
  var floor = Floor {}
  floor.run(requests)
  floor
}

pub fn Floor.run(edit self, requests: [Str]) {
  for request in requests { expect (request, @send(request)[..]) == (request, "OK") }
}

// Returns "OK" or the rejection for a command, and a query's lines without the last.
pub fn Floor.send(edit self, request: Str) -> Text {
  @respond(request) catch reason { "ERR {reason.name}" }
}

fn Floor.respond(edit self, request: Str) -> Text {
  match protocol.parse(request) {
    :query(query) => queries.run(@state, query).join("\n")
    :command(command) => {
      var draft = copy @state, tx = saved_state.fake_tx("", Moment.epoch())
      commands.run(edit draft, command)
      saved_state.run_rules(@state, draft, edit tx)
      expect tx.broken_rule is none
      @state = draft
      "OK"
    }
  }
}
