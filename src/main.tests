// These tests run the real main on a simulated network, disk and clock.
import server/scenarios { checkpoint, power_loss, send_sigterm, start, write_bytes }

with scenarios

const open_crisps = "OPEN crisps crunchy,sweet,bitter,salty 417=classic,862=light,305=classic"

fn with_server(scenario: fn()) {
  scenarios.run(main, settings: ["--listen", "127.0.0.1:8090"], scenario)
}

// Sends one or more lines on the named connection, which stays open. Returns what comes back,
// without its last newline.
fn send(connection: Str, request: Str) -> Text {
  write_bytes(connection, "{request}\n", 10s).bytes().utf8_lossy().trim_suffix("\n")
}

// ## Sessions

test "a session is opened once, and survives a power failure" {
  with_server(() => {
    expect send("before", "OPEN crisps crunchy 417=classic") == "ERR too_few"
    expect send("before", open_crisps) == "OK"

    power_loss()
    start([])
    expect send("after", open_crisps) == "ERR session_exists"
  })
}

// ## Connections

test "a line that isn't a command closes the connection, and the lines after it aren't run" {
  with_server(() => {
    reply = write_bytes("confused", "HELLO\n{open_crisps}\n", 1s)
    expect reply.bytes() == "ERR unknown_command\n" and reply.is_closed()
    expect send("leader", open_crisps) == "OK"
  })
}

test "a line that's too long closes the connection" {
  with_server(() => {
    reply = write_bytes("leader", "OPEN {"a".repeat(33 << 10)}\n", 1s)
    expect reply.bytes() == "ERR line_too_long\n" and reply.is_closed()
  })
}

test "a shutdown doesn't wait for an idle client" {
  with_server(() => {
    expect send("leader", open_crisps) == "OK"
    since = checkpoint()
    send_sigterm()
    expect since.exit_codes() == [0]
    expect checkpoint().at - since.at < 1000
  })
}
