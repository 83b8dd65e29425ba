// These tests run the real main on a simulated network, disk and clock.
import tasks
import server/scenarios {
  checkpoint, close, move_clock, power_loss, send_sigterm, set_disk_fault, start, wait, write_bytes,
  write_file,
}
import ./floor
import ./replies { at_m1, away, lines_of, place, rate, spare }

with scenarios

// ## Helpers

fn with_server(scenario: fn()) {
  settings = [
    "--listen",
    "127.0.0.1:8090",
    "SUPERVISOR_TOKENS=sam:supervisor-token-for-tests",
    "TERMINAL_TOKENS=line:terminal-token-for-tests",
    "DISPLAY_TOKENS=wall:display-token-for-tests",
  ]
  scenarios.run(main, settings: settings, scenario)
}

// Sends a request on the named connection, which stays open. Returns the reply, which is empty if
// there wasn't one.
fn send(connection: Str, request: Str) -> Text {
  write_bytes(connection, "{request}\n", 10s).bytes().utf8_lossy().trim_end()
}

fn run(connection: Str, requests: [Text]) {
  for request in requests { expect send(connection, request) == "OK" }
}

fn sign_in(connection: Str, role: Str = "supervisor") {
  expect send(connection, "LOGIN {role} {role}-token-for-tests") == "OK"
}

fn set_clock(clock: Str) { move_clock(floor.at(clock) - Clock.now()) }

type Stop = power_loss | signal

// Every connection is closed, so clients have to sign in again.
fn restart(stop: Stop) {
  match stop {
    :power_loss => power_loss()
    :signal => send_sigterm()
  }

  start([])
}

fn watch(connection: Str) {
  sign_in(connection, "display")
  expect send(connection, "WATCH").starts_with("BOARD at=")
}

// Returns what has been sent to the connection, and what arrives in the next second.
fn receive(connection: Str) -> Text {
  wait(1s)
  write_bytes(connection, "", 10ms).bytes().utf8_lossy()
}

fn last_board(boards: Str) -> Text { boards.split_text("BOARD at=").last() else "" }

// These lead to suggestion 1, which puts Ann on m1.
const spare_ann: List<Text> = ["CUT 1 20", "MACHINE m1 shoulder", "OPERATOR ann shoulder", "IN ann"]

// ## Signing in, and roles

test "a client has to sign in first, with a token for the role that it asks for" {
  with_server(() => {
    first_line = each(
      "CUT 1 20",
      "LOGIN supervisor guess",
      "LOGIN supervisor terminal-token-for-tests",
      "LOGIN owner supervisor-token-for-tests",
    )
    reply = write_bytes("stranger", "{first_line}\nCUT 1 20\n", 1s)
    expect reply.bytes() == "ERR denied\n"
    expect reply.is_closed()

    sign_in("sam")
    expect send("sam", "CUT 1 20") == "OK"
  })
}

test "a token only signs in to its own role" {
  with_server(() => {
    (role, owner) =
      (each("display", "terminal", "supervisor"), each("display", "terminal", "supervisor"))
    reply = send("client", "LOGIN {role} {owner}-token-for-tests")
    expect reply == if role == owner { "OK" } else { "ERR denied" }
  })
}

test "a role limits what a client may do" {
  with_server(() => {
    sign_in("wall", "display")
    sign_in("line", "terminal")
    expect send("wall", "CUT 1 20") == "ERR denied"
    expect send("line", "CUT 1 20") == "OK"
    expect send("wall", "CREW") == "OK"
    for request in [
      "OPERATOR ann hem", "MACHINE m1 hem", "MOVE ann m1", "REMOVE MACHINE m1", "WRITEOFF 1",
      "ACCEPT 1",
    ] {
      expect send("line", request) == "ERR denied"
    }
  })
}

// Every command, in an order in which each succeeds, and the lowest role that may send it.
const every_command: List<(Str, Str)> = [
  ("MACHINE m1 shoulder", "supervisor"),
  ("MACHINE m2 neck", "supervisor"),
  ("OPERATOR ann shoulder neck", "supervisor"),
  ("IN ann", "terminal"),
  ("PLAN 2 3 20 2027-01-07T12:00:00Z 600", "supervisor"),
  ("UNPLAN 1 2", "supervisor"),
  ("CUT 1 20", "terminal"),
  ("ACCEPT 1", "supervisor"),
  ("TAKE ann 1", "terminal"),
  ("PUTBACK ann 1", "terminal"),
  ("TAKE ann 1 1", "terminal"),
  ("SCRAP ann 1 bodies 2 OF 20", "terminal"),
  ("DONE ann 1", "terminal"),
  ("MOVE ann m2", "supervisor"),
  ("TAKE ann 1", "terminal"),
  ("REWORK ann 1 shoulder 3", "terminal"),
  ("WRITEOFF 1", "supervisor"),
  ("BROKEN m1", "terminal"),
  ("FIXED m1", "terminal"),
  ("OUT ann", "terminal"),
  ("BACK ann", "terminal"),
  ("OUT ann", "terminal"),
  ("REMOVE OPERATOR ann", "supervisor"),
  ("REMOVE MACHINE m1", "supervisor"),
]

// Returns all that a display can read, apart from what moves with the clock.
fn facts(connection: Str) -> List<Text> {
  queries = ["BOARD", "CREW", "BUNDLE 1", "BUNDLE 2"]
  replies = queries.map(query => send(connection, query)).join("\n")
  expect not replies.contains("ERR denied")
  replies.lines().filter(line => not line.starts_with("BOARD")).map(line => copy line)
}

test "each command works for its own role and those above, and changes nothing for those below" {
  with_server(() => {
    set_clock("08:00:10")
    for role in ["display", "terminal", "supervisor"] { sign_in(role, role) }
    is_all_by_supervisor = each(false, true)
    for (command, role) in every_command {
      before = facts("display")
      expect (command, send("display", command)[..]) == (command, "ERR denied")
      if role == "supervisor" {
        expect (command, send("terminal", command)[..]) == (command, "ERR denied")
      }

      expect facts("display") == before
      run(if is_all_by_supervisor { "supervisor" } else { role }, [command])
      expect facts("display") != before
    }
  })
}

// ## Requests and connections

test "a line that isn't a command closes the connection, and the lines after it aren't run" {
  with_server(() => {
    sign_in("stranger")
    sign_in("client")
    reply = write_bytes("stranger", "{each("HELLO", "CUT 1 ".repeat(100))}\nCUT 1 20\n", 1s)
    expect reply.bytes() == "ERR unknown\n"
    expect reply.is_closed()
    expect send("client", "CUT 1 20") == "OK"
  })
}

test "every verb with the wrong number of arguments is refused, and the connection stays open" {
  with_server(() => {
    sign_in("sam")
    for request in [
      "CUT", "TAKE", "DONE", "PUTBACK", "REWORK", "SCRAP", "WRITEOFF", "PLAN", "UNPLAN", "OPERATOR",
      "MACHINE", "REMOVE", "IN", "OUT", "BACK", "MOVE", "ACCEPT", "BROKEN", "FIXED", "BUNDLE",
      "BOARD x", "WATCH x", "CREW x",
    ] {
      expect (request, send("sam", request)[..]) == (request, "ERR args")
    }

    run("sam", ["CUT 1 20"])
  })
}

test "a report that's cut off in the middle isn't run" {
  with_server(() => {
    sign_in("line", "terminal")
    _ = write_bytes("line", "CUT 1 2", 1s)
    close("line")
    sign_in("sam")
    expect send("sam", "BUNDLE 1") == "ERR missing"
  })
}

test "a command that's rejected partway changes nothing" {
  with_server(() => {
    sign_in("sam")
    run("sam", spare_ann)
    run("sam", ["ACCEPT 1", "TAKE ann 1", "MACHINE m2 shoulder", "MOVE ann m2"])
    before = send("sam", "CREW")
    expect send("sam", "REMOVE MACHINE m1") == "ERR occupied"
    expect send("sam", "CREW") == before
  })
}

test "a terminal stays connected while it's silent" {
  with_server(() => {
    sign_in("line", "terminal")
    wait(2h, jumps: 10)
    expect send("line", "CUT 1 20") == "OK"
  })
}

test "a shutdown doesn't wait for an idle client" {
  with_server(() => {
    sign_in("client")
    watch("wall")
    since = checkpoint()
    send_sigterm()
    expect since.exit_codes() == [0]
    elapsed_ms = checkpoint().at - since.at
    expect elapsed_ms < 1000
  })
}

// ## Displays, and what changes with the clock

test "every display is sent the piles, the forecast and the suggestions as they change" {
  with_server(() => {
    for display in ["east", "west"] { watch(display) }
    sign_in("sam")
    run("sam", spare_ann)
    expect last_board(receive("east")).contains("\nSUGGEST 1 operator=ann from=- to=m1")

    run("sam", ["ACCEPT 1"])
    for display in ["east", "west"] {
      shown = last_board(receive(display))
      expect shown.contains("\nPILE shoulder shirts=20 waiting=1 sewing=-\n")
      expect shown.contains("\nFORECAST shoulder dry_in=6 pile=0 idle=53\n")
      expect shown.contains("\nTAKEN 1 operator=ann") and shown.ends_with(" by=sam\nOK\n")
      expect not shown.contains("SUGGEST")
    }
  })
}

test "a display hears from a quiet line every ten seconds" {
  with_server(() => {
    watch("wall")
    wait(34s)
    expect receive("wall").count("BOARD at=") == 3
  })
}

test "a display that stops reading holds up nobody, and ends on the latest board" {
  with_server(() => {
    watch("stuck")
    sign_in("sam")
    for number in 1..=100 {
      run("sam", ["CUT {number} 1"])
      wait(400ms)
    }

    // The count shows that the server's writes were held up. That takes far more boards over real
    // TCP, so a display can't rely on missing any.
    boards = receive("stuck") + receive("stuck")
    expect boards.count("BOARD at=") < 80
    expect last_board(boards).contains("PIECES cut=300 ")
  })
}

test "a display that sends anything after WATCH is disconnected" {
  with_server(() => {
    watch("wall")
    reply = write_bytes("wall", each("CREW\n", "\n"), 1s)
    expect reply.bytes() == "ERR unknown\n"
    expect reply.is_closed()
  })
}

// Leads to suggestion 1, which rests on one slow bundle at the cuff, and has a display watch it.
fn suggest_from_a_timing() {
  sign_in("sam")
  run("sam", floor.staffing())
  run("sam", ["CUT 1 20", "CUT 2 20", "MACHINE free cuff", "TAKE cuff 1"])
  move_clock(30m)
  run("sam", ["DONE cuff 1", "OPERATOR ann cuff", "IN ann"])
  watch("wall")
  wait(11s)
  expect last_board(receive("wall")).contains("\nSUGGEST 1 operator=ann")
}

test "a suggestion is withdrawn when its timings get old, though nobody reports anything" {
  with_server(() => {
    suggest_from_a_timing()
    move_clock(2h)
    wait(10s)
    shown = last_board(receive("wall"))
    expect shown.contains("\nWITHDRAWN 1 operator=ann") and not shown.contains("SUGGEST")
  })
}

test "a timed review that can't be saved is tried again" {
  with_server(() => {
    suggest_from_a_timing()
    set_disk_fault(:full)
    move_clock(2h)
    wait(20s)
    expect not last_board(receive("wall")).contains("WITHDRAWN")

    set_disk_fault(:ok)
    wait(20s)
    expect last_board(receive("wall")).contains("\nWITHDRAWN 1 operator=ann")
  })
}

test "displays and suggestions follow a bundle that becomes expected and then late, unprompted" {
  with_server(() => {
    set_clock("08:00")
    sign_in("sam")
    run("sam", ["MACHINE m1 shoulder", "OPERATOR bo shoulder", "IN bo"])
    watch("wall")
    run("sam", ["PLAN 1 1 20 2027-01-07T09:30:00Z 0"])
    expect last_board(receive("wall")).ends_with(" expected=0 shirts=0 next=89 late=-\nOK\n")

    set_clock("08:30")
    wait(10s)
    expect last_board(receive("wall")).contains(" shirts=20 next=59 late=-\nSUGGEST 1 operator=bo ")

    set_clock("09:40:01")
    wait(10s)
    expect last_board(receive("wall")).contains(" next=- late=1\nWITHDRAWN 1 operator=bo ")
  })
}

test "setting the clock back shortens a spell, or if it's far enough, leaves the bundle untimed" {
  with_server(() => {
    sign_in("sam")
    run("sam", spare_ann)
    run("sam", ["MOVE ann m1", "TAKE ann 1"])
    move_clock(590s)
    run("sam", ["PUTBACK ann 1", "TAKE ann 1"])

    // The store's clock stands still through a step back of up to a minute.
    (step, expected) = each((-30s, 122), (-2m, 180))
    move_clock(step)
    run("sam", ["DONE ann 1"])
    expect rate(send("sam", "BOARD"), "shoulder") == expected
  })
}

// ## Races

test "when two clients cut the same bundle at once, only one succeeds" {
  with_server(() => {
    for i in 0..2 { sign_in("client-{i}") }
    replies = simulate(only: [], () => tasks.map_index(2, i => send("client-{i}", "CUT 1 20")))
    expect replies.sorted() == ["ERR exists", "OK"]
  })
}

test "when two operators reach for one bundle at once, only one gets it" {
  with_server(() => {
    for name in ["a", "b"] {
      sign_in(name)
      run(name, floor.hiring(name, "cuff"))
    }

    run("a", ["CUT 1 20"])
    replies = simulate(only: [], () => tasks.map(["a", "b"], name => send(name, "TAKE {name} 1")))
    expect replies.sorted() == ["ERR unready", "OK"]
  })
}

test "when two supervisors fill one machine at once, only one succeeds" {
  with_server(() => {
    sign_in("setup")
    run("setup", ["MACHINE m1 hem", "OPERATOR o0 hem", "OPERATOR o1 hem", "IN o0", "IN o1"])
    for i in 0..2 { sign_in("client-{i}") }
    replies = simulate(only: [], () => tasks.map_index(2, i => send("client-{i}", "MOVE o{i} m1")))
    expect replies.sorted() == ["ERR occupied", "OK"]
  })
}

test "when two supervisors accept a suggestion at once, only one takes it" {
  with_server(() => {
    for i in 0..2 { sign_in("client-{i}") }
    run("client-0", spare_ann)
    replies = simulate(only: [], () => tasks.map_index(2, i => send("client-{i}", "ACCEPT 1")))
    expect replies.sorted() == ["ERR taken", "OK"]
  })
}

test "if a machine breaks as its suggestion is accepted, nobody ends up on it" {
  with_server(() => {
    sign_in("sam")
    sign_in("line", "terminal")
    run("sam", spare_ann)
    (accepted, broken) = simulate(
      only: [],
      () => tasks.all(() => send("sam", "ACCEPT 1"), () => send("line", "BROKEN m1")),
    )
    expect broken == "OK"
    expect send("sam", "CREW").starts_with("OPERATOR ann status=spare")
    expect accepted == if send("sam", "BOARD").contains("TAKEN 1") { "OK" } else { "ERR outdated" }
  })
}

test "a bundle that's planned and cut at once ends up cut, and not planned" {
  with_server(() => {
    set_clock("08:00")
    sign_in("sam")
    sign_in("line", "terminal")
    replies = simulate(
      only: [],
      () => tasks.all(
        () => send("sam", "PLAN 1 2 30 2027-01-07T08:00:00Z 0"),
        () => send("line", "CUT 1 20"),
      ),
    )
    expect replies.0 == "OK" and replies.1 == "OK"
    expect send("sam", "BUNDLE 1").starts_with("BUNDLE 1 size=20 ")
    expect lines_of(send("sam", "BOARD"), "CUTTING")
      == "CUTTING planned=1 expected=1 shirts=30 next=0 late=-"
  })
}

test "when two supervisors overfill the plan at once, one is refused and leaves nothing on it" {
  with_server(() => {
    set_clock("08:00")
    for i in 0..2 { sign_in("client-{i}") }
    replies = simulate(only: [], () => tasks.map_index(2, i => {
      send("client-{i}", "PLAN {1_000 * i + 1} {1_000 * i + 501} 1 2027-01-08T08:00:00Z 0")
    }))

    expect replies.sorted() == ["ERR full", "OK"]
    expect lines_of(send("client-0", "BOARD"), "CUTTING").starts_with("CUTTING planned=501 ")
  })
}

test "if an operator comes back as their machine is given away, only one of the two gets it" {
  with_server(() => {
    sign_in("sam")
    sign_in("line", "terminal")
    run("sam", spare_ann)
    run("sam", ["ACCEPT 1", "OPERATOR bo shoulder", "IN bo", "OUT ann"])
    (request, refusal) = each(("ACCEPT 2", "ERR outdated"), ("MOVE bo m1", "ERR occupied"))
    (moved, back) = simulate(
      only: [],
      () => tasks.all(() => send("sam", request), () => send("line", "BACK ann")),
    )
    expect back == "OK"
    expect moved == "OK" or moved == refusal
    crew = send("sam", "CREW")
    expect (place(crew, "ann"), place(crew, "bo"))
      == if moved == "OK" { (spare, at_m1) } else { (at_m1, spare) }
  })
}

test "when two who left the same machine come back at once, only one gets it" {
  with_server(() => {
    sign_in("sam")
    run("sam", ["MACHINE m1 hem"])
    for name in ["ann", "bo"] {
      sign_in(name, "terminal")
      run("sam", ["OPERATOR {name} hem", "IN {name}", "MOVE {name} m1", "OUT {name}"])
    }

    replies = simulate(only: [], () => tasks.map(["ann", "bo"], name => send(name, "BACK {name}")))
    expect replies == ["OK", "OK"]
    expect ["ann", "bo"].map(name => place(send("sam", "CREW"), name)).sorted() == [spare, at_m1]
  })
}

// ## Restarts

test "a bundle that was cut survives a power failure" {
  with_server(() => {
    sign_in("before")
    expect send("before", "CUT 1 20") == "OK"
    restart(:power_loss)
    sign_in("after")
    expect send("after", "CUT 1 20") == "ERR exists"
  })
}

test "the whole board survives a power failure" {
  with_server(() => {
    sign_in("before")
    run("before", spare_ann)
    run("before", ["ACCEPT 1", "CUT 2 20", "CUT 3 20", "WRITEOFF 3", "TAKE ann 1"])
    move_clock(10m)
    run("before", ["DONE ann 1", "MACHINE m2 cuff", "OPERATOR bo cuff", "IN bo"])
    (_, board) = send("before", "BOARD").cut('\n')

    restart(:power_loss)
    sign_in("after")
    expect send("after", "BOARD").cut('\n').1 == board
    run("after", ["ACCEPT 2"])
  })
}

test "spells are added up across a restart, clocking out, a breakdown and a change of machine" {
  with_server(() => {
    sign_in("before")
    run("before", spare_ann)
    run("before", ["MOVE ann m1", "MACHINE m2 shoulder", "TAKE ann 1"])
    move_clock(5m)
    run("before", ["OUT ann"])

    restart(each(Stop.all))
    move_clock(3h)
    sign_in("after")
    run("after", ["IN ann", "MOVE ann m1", "TAKE ann 1"])
    move_clock(3m)
    run("after", ["BROKEN m1", "MOVE ann m2", "TAKE ann 1"])
    move_clock(4m - 1s)  // The requests take some time too, and a rate is rounded down.
    run("after", ["DONE ann 1"])
    expect rate(send("after", "BOARD"), "shoulder") == 100
  })
}

test "a spell of over 12 hours still keeps its bundle from being timed after a restart" {
  with_server(() => {
    set_clock("08:00")
    sign_in("before")
    run("before", floor.seating_ann)
    run("before", ["CUT 1 120", "TAKE ann 1"])
    set_clock("21:00")
    run("before", ["OUT ann"])

    restart(each(Stop.all))
    sign_in("after")
    run("after", ["BACK ann", "TAKE ann 1"])
    set_clock("22:00")
    run("after", ["DONE ann 1"])
    expect rate(send("after", "BOARD"), "shoulder") == 180
  })
}

test "a bundle in hand keeps its operator's timings through a restart" {
  with_server(() => {
    set_clock("08:00")
    sign_in("before")
    run("before", floor.seating_ann)
    run("before", ["CUT 1 200", "CUT 2 200", "TAKE ann 1"])
    set_clock("12:00")
    run("before", ["DONE ann 1", "TAKE ann 2"])
    set_clock("15:00")
    expect rate(send("before", "BOARD"), "shoulder") == 50

    restart(each(Stop.all))
    sign_in("after")
    expect rate(send("after", "BOARD"), "shoulder") == 50
  })
}

test "the plan and its forecast survive a restart" {
  with_server(() => {
    set_clock("08:00")
    sign_in("before")
    run("before", floor.staffing())
    run("before", ["PLAN 1 6 10 2027-01-07T08:00:00Z 600"])
    shown = "\nOUTPUT shirts=30\nCUTTING planned=6 expected=6 shirts=60 next=0 late=-\n"
    expect send("before", "BOARD").contains(shown)

    restart(each(Stop.all))
    sign_in("after")
    expect send("after", "BOARD").contains(shown)
    expect send("after", "BUNDLE 6") == "PLANNED 6 shirts=10 due=2027-01-07T08:50:00Z\nOK"
  })
}

test "an operator's own machine survives a restart" {
  with_server(() => {
    sign_in("before")
    run("before", spare_ann)
    run("before", ["MOVE ann m1", "OUT ann"])

    restart(each(Stop.all))
    sign_in("line", "terminal")
    run("line", ["BACK ann"])
    expect place(send("line", "CREW"), "ann") == at_m1
  })
}

// ## Earlier builds' data

// A data folder that an earlier build wrote.
data Sample { files: [(Str, [u8])], saved_at: Moment }

// Starts the server on the sample, at the time that it was saved, and signs in as "sam".
fn upgrade_from(sample: Sample) {
  send_sigterm()
  for (name, contents) in sample.files { write_file("data/{name}", contents) }
  move_clock(sample.saved_at - Clock.now())
  start([])
  sign_in("sam")
}

// The last build that kept no spells wrote this data folder. Ann, neck and cuff are each at a
// machine of the same name, and the bundles have 20 shirts.
// - Ann had bundle 1 at the shoulder for 4 minutes, and put it back. Cuff has just taken its
//   sleeves.
// - The neck had bundle 2 for 4 minutes, and sent it back to the shoulder.
// - Bundle 3 was written off.
const before_spells = Sample { files: saved_0003, saved_at: Moment.from_ms(1_799_323_991_644) }
const saved_0003 = embed "samples/saved-0003/"

// The last build that had no plan wrote this data folder. Bundles 1 to 4 have 20, 30, 40 and 50
// shirts. Ann has sewn 1 at the shoulder and has just taken 2, and 4 was written off.
const before_plans = Sample { files: saved_0004, saved_at: Moment.from_ms(1_799_329_728_379) }
const saved_0004 = embed "samples/saved-0004/"

// The last build that had no BACK wrote this data folder. Ann is at m1, sewing bundle 1's 20
// shirts. Bo has clocked out from m2, which put bundle 2's 30 back on the pile.
const before_back = Sample { files: saved_0005, saved_at: Moment.from_ms(1_799_331_338_888) }
const saved_0005 = embed "samples/saved-0005/"

test "a bundle that an earlier build saved as interrupted isn't timed at that station" {
  with_server(() => {
    upgrade_from(before_spells)
    for (operator, bundle) in [("ann", 1), ("ann", 2), ("neck", 2)] {
      run("sam", ["TAKE {operator} {bundle}"])
      move_clock(6m)
      run("sam", ["DONE {operator} {bundle}"])
    }

    expect rate(send("sam", "BOARD"), "shoulder") == 180
    expect rate(send("sam", "BOARD"), "neck") == 100

    run("sam", ["TAKE neck 1"])
    move_clock(10m - 1s)
    run("sam", ["DONE neck 1"])
    expect rate(send("sam", "BOARD"), "neck") == 120
  })
}

test "an earlier build's data keeps its pieces, and a spell that began under it counts" {
  with_server(() => {
    upgrade_from(before_spells)
    expect send("sam", "BOARD")
      .contains("PIECES cut=180 waiting=80 sewing=40 finished=0 scrapped=60\n")
    expect send("sam", "BUNDLE 2").contains("station=shoulder operator=- rework=1\n")
    expect send("sam", "BUNDLE 3").contains("stage=written_off\n")

    move_clock(10m)
    run("sam", ["PUTBACK cuff 1", "TAKE cuff 1"])
    move_clock(10m - 10s)
    run("sam", ["DONE cuff 1"])
    expect rate(send("sam", "BOARD"), "cuff") == 60
  })
}

test "an earlier build's data opens with its piles and an empty plan, and its numbers stay cut" {
  with_server(() => {
    upgrade_from(before_plans)
    board = send("sam", "BOARD")
    expect lines_of(board, "PIECES")
      == "PIECES cut=420 waiting=240 sewing=30 finished=0 scrapped=150"
    expect lines_of(board, "PILE") == """
      PILE shoulder shirts=40 waiting=3 sewing=2
      PILE neck shirts=20 waiting=1 sewing=-
      PILE cuff shirts=90 waiting=1,2,3 sewing=-
      PILE join shirts=0 waiting=- sewing=-
      PILE side shirts=0 waiting=- sewing=-
      PILE hem shirts=0 waiting=- sewing=-
      PILE check shirts=0 waiting=- sewing=-
      """
    expect lines_of(board, "CUTTING") == "CUTTING planned=0 expected=0 shirts=0 next=- late=-"

    run("sam", ["PLAN 1 5 20 2027-01-07T13:45:00Z 0"])
    expect lines_of(send("sam", "BOARD"), "CUTTING")
      == "CUTTING planned=1 expected=1 shirts=20 next=0 late=-"
  })
}

test "an earlier build's data opens as it was, and only those who were in have a machine" {
  with_server(() => {
    upgrade_from(before_back)
    expect send("sam", "CREW") == """
      OPERATOR ann status=working machine=m1 skills=shoulder,neck
      OPERATOR bo status=away machine=- skills=shoulder
      MACHINE m1 station=shoulder status=ok
      MACHINE m2 station=shoulder status=ok
      OK
      """
    board = send("sam", "BOARD")
    expect lines_of(board, "PIECES") == "PIECES cut=150 waiting=130 sewing=20 finished=0 scrapped=0"
    expect lines_of(board, "PILE shoulder") == "PILE shoulder shirts=30 waiting=2 sewing=1"

    run("sam", ["BACK bo", "OUT ann"])
    restart(:signal)
    sign_in("after")
    run("after", ["BACK ann"])
    crew = send("after", "CREW")
    expect (place(crew, "ann"), place(crew, "bo")) == (at_m1, spare)
  })
}

// ## Crashes and a bad disk

// A command whose connection was lost may still be on its way to the disk. Changes are saved in
// order, so it has landed once this one has. Ann is in already.
fn finish_saving(connection: Str) { run(connection, ["IN ann"]) }

test "a report that can't be saved isn't shown" {
  with_server(() => {
    watch("wall")
    sign_in("line", "terminal")
    set_disk_fault(:full)
    expect send("line", "CUT 1 20") == "ERR down"
    wait(10s)
    expect last_board(receive("wall")).contains("PIECES cut=0 ")

    set_disk_fault(:ok)
    sign_in("again", "terminal")
    run("again", ["CUT 1 20"])
    expect last_board(receive("wall")).contains("PIECES cut=60 ")
  })
}

test "a report that's sent again while the first is still being saved counts once" {
  with_server(() => {
    for name in ["before", "after"] { sign_in(name) }
    run("before", spare_ann)
    run("before", ["ACCEPT 1", "TAKE ann 1"])
    report = "SCRAP ann 1 bodies 3 OF 20"
    set_disk_fault(:slow(2s))
    expect write_bytes("before", "{report}\n", 100ms).bytes().is_empty()
    close("before")

    expect send("after", "BUNDLE 1").contains("scrapped=0")
    expect send("after", report) == "ERR miscount"
    expect send("after", "BUNDLE 1").contains("scrapped=3")
  })
}

// This runs many times, each with a different fault inside `simulate`: a crash, a power loss, a
// full disk or a failed sync, at each write and sync in turn.
test "whatever fails, a confirmed report is kept, and sending it again counts it once" {
  with_server(() => {
    sign_in("before")
    run("before", spare_ann)
    run("before", ["ACCEPT 1", "TAKE ann 1"])
    report = "SCRAP ann 1 bodies 3 OF 20"
    reply = simulate(() => send("before", report))

    sign_in("after")
    expect send("after", "BUNDLE 1").contains("scrapped=3") or reply != "OK"
    finish_saving("after")
    was_saved = send("after", "BUNDLE 1").contains("scrapped=3")
    expect send("after", report) == if was_saved { "ERR miscount" } else { "OK" }
    expect send("after", "BOARD")
      .contains("PIECES cut=60 waiting=40 sewing=17 finished=0 scrapped=3")
  })
}

test "whatever fails, a move and its suggestion's ending are saved together" {
  with_server(() => {
    sign_in("before")
    run("before", spare_ann)
    reply = simulate(() => send("before", "ACCEPT 1"))

    sign_in("after")
    expect send("after", "CREW").contains("machine=m1") or reply != "OK"
    finish_saving("after")
    has_moved = send("after", "CREW").contains("machine=m1")
    expect send("after", "BOARD").contains(if has_moved { "\nTAKEN 1 " } else { "\nSUGGEST 1 " })
  })
}

test "whatever fails, what a display has shown is kept" {
  with_server(() => {
    watch("wall")
    sign_in("line", "terminal")
    shown = simulate(() => {
      _ = send("line", "CUT 1 20")
      receive("wall")
    })

    restart(:power_loss)
    sign_in("after")
    expect send("after", "BOARD").contains("PIECES cut=60 ") or not shown.contains("PIECES cut=60 ")
  })
}

test "whatever fails, a repeat that's refused as done already has been saved" {
  with_server(() => {
    for i in 0..2 { sign_in("client-{i}") }
    replies = simulate(() => tasks.map_index(2, i => send("client-{i}", "CUT 1 20")))

    restart(:power_loss)
    sign_in("after")
    was_saved = send("after", "BOARD").contains("PIECES cut=60 ")
    expect was_saved or not replies.any(reply => reply == "OK" or reply == "ERR exists")
  })
}

test "whatever fails, a spell whose end is reported twice is counted once" {
  with_server(() => {
    sign_in("before")
    run("before", spare_ann)
    run("before", ["MOVE ann m1", "TAKE ann 1"])
    move_clock(100m)
    _ = simulate(() => send("before", "PUTBACK ann 1"))

    sign_in("after")
    expect send("after", "PUTBACK ann 1") is "OK" | "ERR unheld"
    run("after", ["TAKE ann 1"])
    move_clock(10m)
    run("after", ["DONE ann 1"])
    expect rate(send("after", "BOARD"), "shoulder") == 10
  })
}

test "whatever fails, a PLAN is saved whole or not at all, and is safe to send again" {
  with_server(() => {
    set_clock("08:00")
    sign_in("before")
    run("before", spare_ann)
    request = "PLAN 1 4 20 2027-01-08T08:00:00Z 600"
    reply = simulate(() => send("before", request))

    sign_in("after")
    finish_saving("after")
    shown = lines_of(send("after", "BOARD"), "CUTTING")
    expect shown.contains(" planned=3 ") or (reply != "OK" and shown.contains(" planned=0 "))
    run("after", [request])
    expect lines_of(send("after", "BOARD"), "CUTTING").contains(" planned=3 ")
  })
}

test "whatever fails, a planned bundle that's being cut is either on the plan or on the line" {
  with_server(() => {
    set_clock("08:00")
    sign_in("before")
    run("before", spare_ann)
    run("before", ["PLAN 2 2 20 2027-01-07T08:00:00Z 0"])
    reply = simulate(() => send("before", "CUT 2 20"))

    sign_in("after")
    finish_saving("after")
    was_cut = lines_of(send("after", "BOARD"), "PIECES").contains(" cut=120 ")
    expect was_cut or reply != "OK"
    expect lines_of(send("after", "BOARD"), "CUTTING")
      .contains(if was_cut { " planned=0 " } else { " planned=1 " })
  })
}

test "whatever fails, a confirmed OUT or BACK is kept, and sending it again loses no machine" {
  with_server(() => {
    sign_in("before")
    run("before", spare_ann)
    run("before", ["OPERATOR bo shoulder", "IN bo", "MOVE bo m1"])
    (request, from, to) = each(("OUT bo", at_m1, away), ("BACK bo", away, at_m1))
    if from == away { run("before", ["OUT bo"]) }
    reply = simulate(() => send("before", request))

    sign_in("after")
    finish_saving("after")
    shown = place(send("after", "CREW"), "bo")
    expect shown == to or (reply != "OK" and shown == from)
    run("after", [request, "BACK bo"])
    expect place(send("after", "CREW"), "bo") == at_m1
  })
}
