// These tests run the real main on a simulated network, disk and clock.
import server/scenarios { checkpoint, power_loss, send_sigterm, start, wait, write_bytes }

with scenarios

const leader_token = "leader-0123456789abcdef"
const booth_token = "booth-0123456789abcdef"
const open_crisps = "OPEN crisps crunchy,sweet,bitter,salty 417=classic,862=light,305=classic"

fn with_server(scenario: fn()) {
  scenarios.run(
    main,
    settings: [
      "--listen",
      "127.0.0.1:8090",
      "LEADER_TOKENS=lee:{leader_token}",
      "BOOTH_TOKENS=lab:{booth_token}",
    ],
    scenario,
  )
}

// Sends one or more lines on the named connection, which stays open. Returns what comes back,
// without its last newline.
fn send(connection: Str, request: Str) -> Text {
  write_bytes(connection, "{request}\n", 10s).bytes().utf8_lossy().trim_suffix("\n")
}

fn sign_in_leader(connection: Str) {
  expect send(connection, "LOGIN leader {leader_token}") == "OK"
}

fn sign_in_booth(connection: Str) { expect send(connection, "LOGIN booth {booth_token}") == "OK" }

// ## Signing in

test "a client that doesn't sign in is turned away, and its lines aren't run" {
  with_server(() => {
    first_line = each(
      open_crisps,
      "LOGIN leader guess",
      "LOGIN leader {booth_token}",
      "LOGIN leader",
      "LOGIN owner {leader_token}",
    )
    reply = write_bytes("stranger", "{first_line}\n{open_crisps}\n", 1s)
    expect reply.bytes() == "ERR denied\n" and reply.is_closed()

    sign_in_leader("leader")
    expect send("leader", open_crisps) == "OK"
  })
}

test "a booth can't use the leader's commands" {
  with_server(() => {
    sign_in_booth("booth")
    request = each(open_crisps, "CLOSE crisps", "SESSIONS", "RECIPES crisps")
    expect send("booth", request) == "ERR denied"
  })
}

test "the server won't start if a booth's token is also a leader's" {
  with_server(() => {
    send_sigterm()
    since = checkpoint()
    start(["BOOTH_TOKENS=lab:{leader_token}"])
    expect since.exit_codes() == [2]
  })
}

test "only a client that has signed in may stay silent for long" {
  with_server(() => {
    sign_in_leader("leader")
    expect not write_bytes("stranger", "", 1s).is_closed()
    wait(30m)
    expect write_bytes("stranger", "", 1s).is_closed()
    expect send("leader", open_crisps) == "OK"
  })
}

// ## Sessions

test "a session is opened once, and survives a power failure" {
  with_server(() => {
    sign_in_leader("before")
    expect send("before", "OPEN crisps crunchy 417=classic") == "ERR too_few"
    expect send("before", open_crisps) == "OK"

    power_loss()
    start([])
    sign_in_leader("after")
    expect send("after", open_crisps) == "ERR session_exists"
  })
}

test "a session's recipes are hidden until it closes, even from the leader" {
  with_server(() => {
    sign_in_leader("leader")
    expect send("leader", "RECIPES crisps\nCLOSE crisps")
      == "ERR no_such_session\nERR no_such_session"
    expect send("leader", "{open_crisps}\nOPEN gum minty,sweet 100=spearmint") == "OK\nOK"
    expect send("leader", "RECIPES crisps") == "ERR session_open"

    expect send("leader", "CLOSE crisps\nCLOSE crisps") == "OK\nOK"
    expect send("leader", "RECIPES crisps") == "OK 3\n305 classic\n417 classic\n862 light"
    expect send("leader", "RECIPES gum") == "ERR session_open"
    expect send("leader", "SESSIONS") == "OK 2\ncrisps closed\ngum open"
    expect send("leader", open_crisps) == "ERR session_exists"
  })
}

// ## Connections

test "a line that isn't a command closes the connection, and the lines after it aren't run" {
  with_server(() => {
    sign_in_leader("leader")
    sign_in_leader("confused")
    reply = write_bytes("confused", "HELLO\n{open_crisps}\n", 1s)
    expect reply.bytes() == "ERR unknown_command\n" and reply.is_closed()
    expect send("leader", open_crisps) == "OK"
  })
}

test "a line that's too long closes the connection" {
  with_server(() => {
    sign_in_leader("leader")
    reply = write_bytes("leader", "OPEN {"a".repeat(33 << 10)}\n", 1s)
    expect reply.bytes() == "ERR line_too_long\n" and reply.is_closed()
  })
}

test "a shutdown doesn't wait for an idle client" {
  with_server(() => {
    sign_in_leader("leader")
    since = checkpoint()
    send_sigterm()
    expect since.exit_codes() == [0]
    expect checkpoint().at - since.at < 1000
  })
}
