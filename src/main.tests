// These tests run the real main on a simulated network, disk and clock.
import tasks
import server/scenarios { checkpoint, power_loss, send_sigterm, start, write_bytes }

with scenarios

fn with_server(scenario: fn()) {
  scenarios.run(main, settings: ["--listen", "127.0.0.1:8090"], scenario)
}

// Sends a request on the named connection, which stays open. Returns the reply, which is empty if
// there wasn't one.
fn send(connection: Str, request: Str) -> Text {
  write_bytes(connection, "{request}\n", 10s).bytes().utf8_lossy().trim_end()
}

test "a bundle that was cut survives a power failure" {
  with_server(() => {
    expect send("before", "CUT 1 20") == "OK"
    power_loss()
    start([])
    expect send("after", "CUT 1 20") == "ERR exists"
  })
}

test "when two clients cut the same bundle at once, only one succeeds" {
  with_server(() => {
    replies = simulate(only: [], () => tasks.map_index(2, i => send("client-{i}", "CUT 1 20")))
    expect replies.sorted() == ["ERR exists", "OK"]
  })
}

test "a line that isn't a command closes the connection, and the lines after it aren't run" {
  with_server(() => {
    reply = write_bytes("stranger", "{each("HELLO", "CUT 1 ".repeat(100))}\nCUT 1 20\n", 1s)
    expect reply.bytes() == "ERR unknown\n"
    expect reply.is_closed()
    expect send("client", "CUT 1 20") == "OK"
  })
}

test "a shutdown doesn't wait for an idle client" {
  with_server(() => {
    expect send("client", "CUT 1 20") == "OK"
    since = checkpoint()
    send_sigterm()
    expect since.exit_codes() == [0]
    elapsed_ms = checkpoint().at - since.at
    expect elapsed_ms < 1000
  })
}
