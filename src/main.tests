// These tests run the real main on a simulated network, disk and clock.
import tasks
import server/scenarios { checkpoint, power_loss, send_sigterm, start, wait, write_bytes }

with scenarios

fn with_server(scenario: fn()) {
  settings = [
    "--listen",
    "127.0.0.1:8090",
    "SUPERVISOR_TOKENS=sam:supervisor-token-for-tests",
    "TERMINAL_TOKENS=line:terminal-token-for-tests",
    "DISPLAY_TOKENS=wall:display-token-for-tests",
  ]
  scenarios.run(main, settings: settings, scenario)
}

// Sends a request on the named connection, which stays open. Returns the reply, which is empty if
// there wasn't one.
fn send(connection: Str, request: Str) -> Text {
  write_bytes(connection, "{request}\n", 10s).bytes().utf8_lossy().trim_end()
}

fn run(connection: Str, requests: [Str]) {
  for request in requests { expect send(connection, request) == "OK" }
}

fn sign_in(connection: Str, role: Str = "supervisor") {
  expect send(connection, "LOGIN {role} {role}-token-for-tests") == "OK"
}

test "a client has to sign in first, with a token for the role that it asks for" {
  with_server(() => {
    first_line = each(
      "CUT 1 20",
      "LOGIN supervisor guess",
      "LOGIN supervisor terminal-token-for-tests",
      "LOGIN owner supervisor-token-for-tests",
    )
    reply = write_bytes("stranger", "{first_line}\nCUT 1 20\n", 1s)
    expect reply.bytes() == "ERR denied\n"
    expect reply.is_closed()

    sign_in("sam")
    expect send("sam", "CUT 1 20") == "OK"
  })
}

test "a role limits what a client may do" {
  with_server(() => {
    sign_in("wall", "display")
    sign_in("line", "terminal")
    expect send("wall", "CUT 1 20") == "ERR denied"
    expect send("line", "CUT 1 20") == "OK"
    expect send("wall", "CREW") == "OK"
    for request in [
      "OPERATOR ann hem", "MACHINE m1 hem", "MOVE ann m1", "REMOVE MACHINE m1", "WRITEOFF 1",
      "ACCEPT 1",
    ] {
      expect send("line", request) == "ERR denied"
    }
  })
}

test "when two supervisors fill one machine at once, only one succeeds" {
  with_server(() => {
    sign_in("setup")
    run("setup", ["MACHINE m1 hem", "OPERATOR o0 hem", "OPERATOR o1 hem", "IN o0", "IN o1"])
    for i in 0..2 { sign_in("client-{i}") }
    replies = simulate(only: [], () => tasks.map_index(2, i => send("client-{i}", "MOVE o{i} m1")))
    expect replies.sorted() == ["ERR occupied", "OK"]
  })
}

// These lead to suggestion 1, which puts Ann on m1.
const spare_ann: List<Str> = ["CUT 1 20", "MACHINE m1 shoulder", "OPERATOR ann shoulder", "IN ann"]

test "when two supervisors accept a suggestion at once, only one takes it" {
  with_server(() => {
    for i in 0..2 { sign_in("client-{i}") }
    run("client-0", spare_ann)
    replies = simulate(only: [], () => tasks.map_index(2, i => send("client-{i}", "ACCEPT 1")))
    expect replies.sorted() == ["ERR taken", "OK"]
  })
}

test "if a machine breaks as its suggestion is accepted, nobody ends up on it" {
  with_server(() => {
    sign_in("sam")
    sign_in("line", "terminal")
    run("sam", spare_ann)
    (accepted, broken) = simulate(
      only: [],
      () => tasks.all(() => send("sam", "ACCEPT 1"), () => send("line", "BROKEN m1")),
    )
    expect broken == "OK"
    expect send("sam", "CREW").starts_with("OPERATOR ann status=spare")
    expect accepted == if send("sam", "BOARD").contains("TAKEN 1") { "OK" } else { "ERR outdated" }
  })
}

// Returns what has been sent to the connection, and what arrives in the next second.
fn receive(connection: Str) -> Text {
  wait(1s)
  write_bytes(connection, "", 10ms).bytes().utf8_lossy()
}

fn watch(connection: Str) {
  sign_in(connection, "display")
  expect send(connection, "WATCH").starts_with("BOARD at=")
}

fn last_board(boards: Str) -> Text { boards.split_text("BOARD at=").last() else "" }

test "every display is sent the piles, the forecast and the suggestions as they change" {
  with_server(() => {
    for display in ["east", "west"] { watch(display) }
    sign_in("sam")
    run("sam", spare_ann)
    expect last_board(receive("east")).contains("\nSUGGEST 1 operator=ann from=- to=m1")

    run("sam", ["ACCEPT 1"])
    for display in ["east", "west"] {
      shown = last_board(receive(display))
      expect shown.contains("\nPILE shoulder shirts=20 waiting=1 sewing=-\n")
      expect shown.contains("\nFORECAST shoulder dry_in=6 pile=0\n")
      expect shown.contains("\nTAKEN 1 operator=ann") and shown.ends_with(" by=sam\nOK\n")
      expect not shown.contains("SUGGEST")
    }
  })
}

test "a display hears from a quiet line every ten seconds" {
  with_server(() => {
    watch("wall")
    wait(34s)
    expect receive("wall").count("BOARD at=") == 3
  })
}

test "a display that stops reading holds up nobody, and then skips to the latest board" {
  with_server(() => {
    watch("stuck")
    sign_in("sam")
    for number in 1..=100 {
      run("sam", ["CUT {number} 1"])
      wait(400ms)
    }

    boards = receive("stuck") + receive("stuck")
    expect boards.count("BOARD at=") < 80
    expect last_board(boards).contains("PIECES cut=300 ")
  })
}

test "a display that sends anything after WATCH is disconnected" {
  with_server(() => {
    watch("wall")
    reply = write_bytes("wall", each("CREW\n", "\n"), 1s)
    expect reply.bytes() == "ERR unknown\n"
    expect reply.is_closed()
  })
}

test "a terminal stays connected while it's silent" {
  with_server(() => {
    sign_in("line", "terminal")
    wait(2h, jumps: 10)
    expect send("line", "CUT 1 20") == "OK"
  })
}

test "a bundle that was cut survives a power failure" {
  with_server(() => {
    sign_in("before")
    expect send("before", "CUT 1 20") == "OK"
    power_loss()
    start([])
    sign_in("after")
    expect send("after", "CUT 1 20") == "ERR exists"
  })
}

test "when two clients cut the same bundle at once, only one succeeds" {
  with_server(() => {
    for i in 0..2 { sign_in("client-{i}") }
    replies = simulate(only: [], () => tasks.map_index(2, i => send("client-{i}", "CUT 1 20")))
    expect replies.sorted() == ["ERR exists", "OK"]
  })
}

test "a line that isn't a command closes the connection, and the lines after it aren't run" {
  with_server(() => {
    sign_in("stranger")
    sign_in("client")
    reply = write_bytes("stranger", "{each("HELLO", "CUT 1 ".repeat(100))}\nCUT 1 20\n", 1s)
    expect reply.bytes() == "ERR unknown\n"
    expect reply.is_closed()
    expect send("client", "CUT 1 20") == "OK"
  })
}

test "a shutdown doesn't wait for an idle client" {
  with_server(() => {
    sign_in("client")
    watch("wall")
    since = checkpoint()
    send_sigterm()
    expect since.exit_codes() == [0]
    elapsed_ms = checkpoint().at - since.at
    expect elapsed_ms < 1000
  })
}
