// Drives the line by its protocol, as talk.stet does, but with no network or disk.
import time
import server/saved_state
import ./commands
import ./protocol { Query }
import ./queries
import ./replies
import ./state { State }
import ./stations { Station }

pub type Floor { pub state: State = State.new(), pub now: Moment = Moment.epoch() }

// ## Requests that set up a line. main.tests sends them too.

// These add an operator, and a machine with the same name for them to sit at.
pub fn hiring(name: Str, station: Str) -> List<Text> {
  ["MACHINE {name} {station}", "OPERATOR {name} {station}", "IN {name}", "MOVE {name} {name}"]
}

// These hire one operator for each station, who is named after it.
pub fn staffing() -> List<Text> {
  Station.all.flat_map(station => hiring(station.name, station.name))
}

pub const seating_ann: List<Text> = [
  "MACHINE m1 shoulder",
  "OPERATOR ann shoulder neck",
  "IN ann",
  "MOVE ann m1",
]

// ## Lines to start from

// Returns a line that has been sent these requests, all of which have to succeed.
pub fn after(requests: [Text]) -> Floor {
  var floor = Floor {}
  floor.run(requests)
  floor
}

pub fn staffed() -> Floor { after(staffing()) }

// Returns this time, such as "08:05" or "08:10:01", on the day that most tests take place.
pub fn at(clock: Str) -> Moment {
  seconds = if clock.size == 5 { ":00" } else { "" }
  time.parse("2027-01-07T{clock}{seconds}Z") else panic("{clock} isn't a time")
}

// Returns a new line at 08:00 on that day.
pub fn morning() -> Floor { Floor { now: at("08:00") } }

// Returns that morning's line, with Ann at the shoulder, once it has been sent these requests.
pub fn ann_at_m1(requests: [Text] = []) -> Floor {
  var floor = morning()
  floor.run(seating_ann)
  floor.run(requests)
  floor
}

// ## Driving it

pub fn Floor.hire(edit self, name: Str, station: Str) { @run(hiring(name, station)) }

// Has each of these operators sew the bundle in turn.
pub fn Floor.sew(edit self, bundle: Int, operators: [Str]) {
  for operator in operators {
    @run(["TAKE {operator} {bundle} {bundle}", "DONE {operator} {bundle}"])
  }
}

// Has the operator take this long over the bundle.
pub fn Floor.sew_for(edit self, time: Duration, operator: Str, bundle: Int) {
  @run(["TAKE {operator} {bundle} {bundle}"])
  @now += time
  @run(["DONE {operator} {bundle}"])
}

// Has the operator hold the bundle for this long, and then put it back.
pub fn Floor.hold_for(edit self, time: Duration, operator: Str, bundle: Int) {
  @run(["TAKE {operator} {bundle} {bundle}"])
  @now += time
  @run(["PUTBACK {operator} {bundle}"])
}

pub fn Floor.run(edit self, requests: [Text]) {
  for request in requests { expect (request, @send(request)) == (request, "OK") }
}

// Returns "OK" or the rejection for a command, and a query's lines without the last.
pub fn Floor.send(edit self, request: Str) -> Text {
  @respond(request) catch reason { "ERR {reason.name}" }
}

// Returns the lines of the board that begin with this.
pub fn Floor.board(self, prefix: Str) -> Text { replies.lines_of(@ask(:board), prefix) }

pub fn Floor.rate(self, station: Str) -> Int { replies.rate(@ask(:board), station) }

pub fn Floor.place(self, operator: Str) -> Text { replies.place(@ask(:crew), operator) }

fn Floor.ask(self, query: Query) -> Text { queries.run(@state, query, @now).join("\n") }

fn Floor.respond(edit self, request: Str) -> Text {
  match protocol.parse(request) {
    :query(query) => @ask(query)
    :watch => panic("WATCH needs a connection")
    :command(command) => {
      var draft = copy @state, tx = saved_state.fake_tx("", @now)
      commands.run(edit draft, command, "sam", @now)
      saved_state.run_rules(@state, draft, edit tx)
      expect tx.broken_rule is none
      expect draft.open.is_index_valid()
      @state = draft
      "OK"
    }
  }
}
