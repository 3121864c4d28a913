// These tests run the real main on a simulated network, disk and clock.
import tasks
import server/scenarios {
  checkpoint, close, power_loss, send_sigterm, set_disk_fault, start, wait, write_bytes,
}

with scenarios

const leader_token = "leader-0123456789abcdef"
const booth_token = "booth-0123456789abcdef"

const buttons = "crunchy,sweet,bitter,salty"
const crisps_samples = "417=classic,862=light,305=classic"
const open_crisps = "OPEN crisps {buttons} {crisps_samples}"
const panel: List<Text> = ["ann", "bo", "cy", "di", "ed", "flo"]

fn with_server(scenario: fn()) {
  scenarios.run(
    main,
    settings: [
      "--listen",
      "127.0.0.1:8090",
      "LEADER_TOKENS=lee:{leader_token}",
      "BOOTH_TOKENS=lab:{booth_token}",
    ],
    scenario,
  )
}

// Sends one or more lines on the named connection, which stays open. Returns what comes back,
// without its last newline.
fn send(connection: Str, request: Str) -> Text {
  write_bytes(connection, "{request}\n", 10s).bytes().utf8_lossy().trim_suffix("\n")
}

fn sign_in_leader(connection: Str) {
  expect send(connection, "LOGIN leader {leader_token}") == "OK"
}

fn sign_in_booth(connection: Str) { expect send(connection, "LOGIN booth {booth_token}") == "OK" }

// Opens a session, enrolls its tasters, and leaves the connections "leader" and "booth" signed in.
fn with_session(session: Str, samples: Str, tasters: [Text], scenario: fn()) {
  with_server(() => {
    sign_in_leader("leader")
    sign_in_booth("booth")
    expect send("leader", "OPEN {session} {buttons} {samples}") == "OK"
    expect send("leader", "ENROLL {session} {tasters.join(",")}") == "OK"
    scenario()
  })
}

fn with_crisps(scenario: fn()) { with_session("crisps", crisps_samples, panel, scenario) }

// The tasters t01, t02 and so on, from the first number to the last.
fn numbered(first: Int, last: Int) -> List<Text> {
  List.filled_by(last - first + 1, i => "t{(first + i).zero_pad(2)}")
}

fn hold(sensation: Str) -> Text { "PRESS 0 {sensation}" }

const usual_stop = 10_000

// Streams a whole tasting on the connection "booth". Returns the reply to its stop.
fn taste(session: Str, taster: Str, code: Str, presses: Str, stop: Int = usual_stop) -> Text {
  request = "START {session} {taster} {code}\n{presses}\nSTOP {stop}"
  send("booth", request).lines().get(request.lines().size - 1) else "no reply"
}

// Each of these tasters tastes the code in the same way.
data Row { code: Text, tasters: List<Text>, presses: Text, stop: Int = usual_stop }

fn taste_and_close(session: Str, rows: [Row]) {
  for row in rows {
    for taster in row.tasters {
      expect taste(session, taster, row.code, row.presses, row.stop) == "OK"
    }
  }

  expect send("leader", "CLOSE {session}") == "OK"
}

fn has_tasted(connection: Str, taster: Str, code: Str) -> Bool {
  send(connection, "START crisps {taster} {code}") == "ERR already_tasted"
}

// ## Signing in

test "a client that doesn't sign in is turned away, and its lines aren't run" {
  with_server(() => {
    first_line = each(
      open_crisps,
      "LOGIN leader guess",
      "LOGIN leader {booth_token}",
      "LOGIN leader",
      "LOGIN owner {leader_token}",
    )
    reply = write_bytes("stranger", "{first_line}\n{open_crisps}\n", 1s)
    expect reply.bytes() == "ERR denied\n" and reply.is_closed()

    sign_in_leader("leader")
    expect send("leader", open_crisps) == "OK"
  })
}

test "a booth can't use the leader's commands" {
  with_server(() => {
    sign_in_booth("booth")
    request = each(
      open_crisps,
      "ENROLL crisps eve",
      "PROGRESS crisps",
      "DISCARD crisps ann 417",
      "CLOSE crisps",
      "SESSIONS",
      "RECIPES crisps",
      "SEQUENCE crisps classic",
      "SHARES crisps classic",
      "COMPARE crisps classic light",
      "VERDICT crisps classic light",
      "TIMING crisps classic",
    )
    expect send("booth", request) == "ERR denied"
  })
}

test "a sign-in can have 512 bytes, and the server hangs up on a wrong one of any length" {
  (size, reason) = each((512, "denied"), (513, "line_too_long"))
  with_server(() => {
    reply = write_bytes("stranger", "{"LOGIN leader ".pad_end(size, 'x')}\n", 1s)
    expect reply.bytes() == "ERR {reason}\n" and reply.is_closed()
  })
}

test "the server won't start if a booth's token is also a leader's" {
  with_server(() => {
    send_sigterm()
    since = checkpoint()
    start(["BOOTH_TOKENS=lab:{leader_token}"])
    expect since.exit_codes() == [2]
  })
}

test "only a client that has signed in may stay silent for long" {
  with_server(() => {
    sign_in_leader("leader")
    expect not write_bytes("stranger", "", 1s).is_closed()
    wait(30m)
    expect write_bytes("stranger", "", 1s).is_closed()
    expect send("leader", open_crisps) == "OK"
  })
}

// ## Sessions

test "a session is opened once, and survives a power failure" {
  with_server(() => {
    sign_in_leader("before")
    expect send("before", "OPEN crisps crunchy 417=classic") == "ERR too_few"
    expect send("before", open_crisps) == "OK"

    power_loss()
    start([])
    sign_in_leader("after")
    expect send("after", open_crisps) == "ERR session_exists"
  })
}

test "a session's recipes are hidden until it closes, even from the leader" {
  with_server(() => {
    sign_in_leader("leader")
    expect send("leader", "RECIPES crisps\nCLOSE crisps")
      == "ERR no_such_session\nERR no_such_session"
    expect send("leader", "{open_crisps}\nOPEN gum minty,sweet 100=spearmint") == "OK\nOK"
    expect send("leader", "RECIPES crisps") == "ERR session_open"

    expect send("leader", "CLOSE crisps\nCLOSE crisps") == "OK\nOK"
    expect send("leader", "RECIPES crisps") == "OK 3\n305 classic\n417 classic\n862 light"
    expect send("leader", "RECIPES gum") == "ERR session_open"
    expect send("leader", "SESSIONS") == "OK 2\ncrisps closed\ngum open"
    expect send("leader", open_crisps) == "ERR session_exists"
  })
}

test "a request with several faults is refused for its form, its role, its lists, and then its name" {
  with_session("halves", "100=std,200=new", numbered(1, 16), () => {
    for (connection, request, reason) in [
      ("leader", "OPEN halves sweet 100=std,100=new", "too_few"),
      ("leader", "OPEN halves sweet,salty 100=std,100=new", "duplicate"),
      ("leader", "OPEN halves sweet,salty 100=std", "session_exists"),
      ("leader", "PRESS soon sweet", "bad_argument"),
      ("booth", "CLOSE Gum", "bad_argument"),
      ("booth", "CLOSE gum", "denied"),
    ] {
      expect send(connection, request) == "ERR {reason}"
    }
  })
}

// ## Tastings

test "a booth streams a tasting, which is saved once" {
  with_crisps(() => {
    expect send("booth", "START crisps ann 417") == "OK crunchy,sweet,bitter,salty"
    for line in ["PRESS 800 crunchy", "PRESS 5200 salty", "STOP 9000"] {
      expect send("booth", line) == "OK"
    }

    expect send("booth", "STOP 9000") == "ERR not_started"
    expect has_tasted("booth", "ann", "417")
    expect taste("crisps", "ann", "305", hold("sweet")) == "OK"
  })
}

test "a tasting needs a booth, and a known session, taster and code" {
  with_crisps(() => {
    expect send("leader", "START crisps ann 417") == "ERR denied"
    expect send("booth", "START gum ann 417") == "ERR no_such_session"
    expect send("booth", "START crisps anne 417") == "ERR no_such_taster"
    expect send("booth", "START crisps ann 418") == "ERR no_such_code"
  })
}

test "any refusal abandons the tasting, so that none is saved with a gap" {
  with_crisps(() => {
    (slip, reason) = each(
      ("PRESS 900 sour", "no_such_sensation"),
      ("PRESS 100 sweet", "out_of_order"),
      ("PRESS soon sweet", "bad_argument"),
      ("START crisps anne 417", "no_such_taster"),
    )
    _ = send("booth", "START crisps ann 417\nPRESS 500 crunchy")
    expect send("booth", "{slip}\nPRESS 2000 salty\nSTOP 3000")
      == "ERR {reason}\nERR not_started\nERR not_started"
    expect not has_tasted("booth", "ann", "417")
  })
}

test "a new start abandons the tasting under way" {
  with_crisps(() => {
    _ = send("booth", "START crisps ann 417\nPRESS 500 crunchy\nSTART crisps bo 417")
    expect send("booth", "STOP 900") == "ERR empty_tasting"
    expect not has_tasted("booth", "ann", "417") and not has_tasted("booth", "bo", "417")
  })
}

test "a tasting that's cut short isn't saved" {
  with_crisps(() => {
    _ = send("booth", "START crisps ann 417\nPRESS 500 crunchy")
    _ = write_bytes("booth", "STOP 90", 1s)  // The rest of "STOP 9000" never arrives.
    close("booth")

    sign_in_booth("booth")
    expect taste("crisps", "ann", "417", hold("sweet")) == "OK"
  })
}

test "a closed session takes nothing more, but still says what was saved" {
  with_crisps(() => {
    expect taste("crisps", "ann", "417", hold("sweet")) == "OK"
    _ = send("booth", "START crisps bo 417\nPRESS 500 crunchy")
    expect send("leader", "CLOSE crisps\nENROLL crisps gus") == "OK\nERR session_closed"
    expect send("booth", "STOP 900\nSTART crisps cy 417")
      == "ERR session_closed\nERR session_closed"
    expect has_tasted("booth", "ann", "417")
  })
}

test "a list of tasters is enrolled whole or not at all, up to 500" {
  with_crisps(() => {
    crowd = List.filled_by(493, i => "taster-{i}").join(",")
    expect send("leader", "ENROLL crisps {crowd}") == "OK"
    expect send("leader", "ENROLL crisps gus,hal") == "ERR too_many"
    expect send("leader", "ENROLL crisps hal,ann,hal") == "OK"
    expect send("booth", "START crisps gus 417") == "ERR no_such_taster"
  })
}

test "when two booths send the same serving at once, one is saved" {
  with_crisps(() => {
    sign_in_booth("other")
    for booth in ["booth", "other"] { _ = send(booth, "START crisps ann 417\nPRESS 0 sweet") }
    replies =
      simulate(only: [], () => tasks.map(["booth", "other"], booth => send(booth, "STOP 9")))
    expect replies.sorted() == ["ERR already_tasted", "OK"]
  })
}

test "a booth is told when the disk is full, and can send its tasting again" {
  with_crisps(() => {
    set_disk_fault(:full)
    expect taste("crisps", "ann", "417", hold("sweet")) == "ERR not_saved"
    set_disk_fault(:ok)
    expect taste("crisps", "ann", "417", hold("sweet")) == "OK"
  })
}

// This runs many times, with a crash, a power loss or a disk fault at each write and sync in turn.
test "whatever fails, a confirmed tasting is kept" {
  with_crisps(() => {
    reply = simulate(() => taste("crisps", "ann", "417", "PRESS 0 crunchy\nPRESS 1000 sweet"))
    sign_in_booth("later")
    if reply == "OK" { expect has_tasted("later", "ann", "417") }
    if reply == "ERR not_saved" { expect not has_tasted("later", "ann", "417") }
  })
}

test "whatever fails while two booths send the same serving, neither is wrongly told it's saved" {
  with_crisps(() => {
    sign_in_booth("other")
    for booth in ["booth", "other"] { _ = send(booth, "START crisps ann 417\nPRESS 0 sweet") }
    replies = simulate(() => tasks.map(["booth", "other"], booth => send(booth, "STOP 9")))
    expect replies != ["OK", "OK"]

    power_loss()
    start([])
    sign_in_booth("later")
    if replies.has("OK") or replies.has("ERR already_tasted") {
      expect has_tasted("later", "ann", "417")
    }
  })
}

// ## Running a session

test "the leader sees who has tasted which codes, in this session alone" {
  with_crisps(() => {
    expect send("leader", "OPEN crisps-2 a,b 417=classic\nENROLL crisps-2 bo") == "OK\nOK"
    for (taster, code) in [("bo", "862"), ("ed", "417"), ("bo", "305")] {
      expect taste("crisps", taster, code, hold("sweet")) == "OK"
    }

    expect send("leader", "PROGRESS crisps") == "OK 6\nann\nbo 305 862\ncy\ndi\ned 417\nflo"
    expect send("leader", "PROGRESS crisps-2") == "OK 1\nbo"
    expect send("leader", "PROGRESS gum") == "ERR no_such_session"
  })
}

test "tasters and codes are listed in their order as text" {
  with_crisps(() => {
    expect send("leader", "OPEN sorted sweet,salty 900=std,1000=std,0100=new") == "OK"
    expect send("leader", "ENROLL sorted b,a_,a1,a-,a") == "OK"
    for code in ["900", "1000", "0100"] { expect taste("sorted", "a", code, hold("sweet")) == "OK" }
    expect send("leader", "PROGRESS sorted") == "OK 5\na 0100 1000 900\na-\na1\na_\nb"
    expect send("leader", "CLOSE sorted\nRECIPES sorted") == "OK\nOK 3\n0100 new\n1000 std\n900 std"
  })
}

test "a spoiled tasting can be discarded and done again, until the session closes" {
  with_crisps(() => {
    expect send("leader", "DISCARD crisps ann 417") == "ERR no_such_tasting"
    expect taste("crisps", "ann", "417", hold("sweet")) == "OK"
    expect send("leader", "DISCARD crisps ann 417") == "OK"
    expect taste("crisps", "ann", "417", hold("salty")) == "OK"
    expect send("leader", "CLOSE crisps\nDISCARD crisps ann 417") == "OK\nERR session_closed"
  })
}

test "a discard leaves the same taster's, code's and session's other tastings" {
  with_crisps(() => {
    expect send("leader", "OPEN crisps-2 a,b 417=classic\nENROLL crisps-2 ann") == "OK\nOK"
    expect send("booth", "START crisps-2 ann 417\nPRESS 0 a\nSTOP 9") == "OK a,b\nOK\nOK"
    for (taster, code) in [("ann", "417"), ("ann", "305"), ("bo", "417")] {
      expect taste("crisps", taster, code, hold("sweet")) == "OK"
    }

    expect send("leader", "DISCARD crisps ann 417") == "OK"
    expect send("leader", "PROGRESS crisps") == "OK 6\nann 305\nbo 417\ncy\ndi\ned\nflo"
    expect send("leader", "PROGRESS crisps-2") == "OK 1\nann 417"
  })
}

test "whatever fails, the leader's change is kept if it's confirmed, and not if it's refused" {
  set_time_limit(120s)
  (request, sessions_after, progress_after) = each(
    ("OPEN gum a,b 100=mint", "OK 2\ncrisps open\ngum open", "OK 1\nann 417"),
    ("ENROLL crisps bo", "OK 1\ncrisps open", "OK 2\nann 417\nbo"),
    ("DISCARD crisps ann 417", "OK 1\ncrisps open", "OK 1\nann"),
    ("CLOSE crisps", "OK 1\ncrisps closed", "OK 1\nann 417"),
  )
  with_session("crisps", crisps_samples, ["ann"], () => {
    expect taste("crisps", "ann", "417", hold("sweet")) == "OK"
    unchanged = send("leader", "SESSIONS\nPROGRESS crisps")
    changed = "{sessions_after}\n{progress_after}"

    reply = simulate(() => send("leader", request))
    power_loss()
    start([])
    sign_in_leader("later")
    found = send("later", "SESSIONS\nPROGRESS crisps")
    match reply[..] {
      "OK" => expect found == changed
      "ERR not_saved" => expect found == unchanged
      "ERR maybe_saved" | "" => expect found == changed or found == unchanged
      else => panic("unexpected reply: {reply}")
    }
  })
}

// ## Results

// The presses that hold each of these for a quarter of the usual mouthful.
fn in_quarters(held: [Str; 4]) -> Text {
  List.filled_by(4, i => "PRESS {i * usual_stop / 4} {held[i]}").join("\n")
}

// The reply to SHARES, if they're the same at every moment.
fn steady_shares(counts: Str, shares: Str) -> Text {
  "OK 100 {counts}\n{List.filled_by(100, moment => "{moment} {shares}").join("\n")}"
}

test "the leader reads a recipe's sequence and shares, which a restart doesn't change" {
  with_crisps(() => {
    for seat, taster in panel {
      middle = ["sweet", "bitter", "salty"][seat % 3]
      last = if taster == "flo" { "bitter" } else { "salty" }
      expect taste("crisps", taster, "417", in_quarters(["crunchy", "crunchy", middle, last]))
        == "OK"
    }

    expect send("leader", "CLOSE crisps") == "OK"
    sequence = "OK 2 tasters=6 threshold=4\n0 50 crunchy\n75 100 salty"
    expect send("leader", "SEQUENCE crisps classic") == sequence
    expect send("leader", "SEQUENCE crisps light") == "OK 0 tasters=0 threshold=1"
    expect send("leader", "SEQUENCE crisps deluxe") == "ERR no_such_recipe"

    shares = send("leader", "SHARES crisps classic")
    lines = shares.lines()
    expect lines.size == 101 and lines[0] == "OK 100 tasters=6 threshold=4"
    expect [lines[50], lines[51], lines[100]] == ["49 crunchy=100.0", "50", "99 salty=83.3"]

    power_loss()
    start([])
    sign_in_leader("after")
    expect send("after", "SEQUENCE crisps classic") == sequence
  })
}

test "a share or a lead that ends in exactly a half rounds up" {
  with_session("halves", "100=std,200=new", numbered(1, 16), () => {
    taste_and_close("halves", [
      Row { code: "100", tasters: numbered(1, 16), presses: hold("sweet") },
      Row { code: "200", tasters: numbered(1, 13), presses: hold("salty") },
      Row { code: "200", tasters: numbered(14, 16), presses: hold("sweet") },
    ])
    expect send("leader", "SHARES halves new")
      == steady_shares("tasters=16 threshold=8", "salty=81.3")
    expect send("leader", "VERDICT halves std new") == """
      OK 3
      new different tasters=16 threshold=8 p=0.0005
      0 100 sweet std lead=81.3
      0 100 salty new lead=81.3
      """
  })
}

test "sensations with equal shares come in the order that the session gave them" {
  with_session("tied", "100=std", numbered(1, 20), () => {
    taste_and_close("tied", [
      Row { code: "100", tasters: numbered(1, 10), presses: hold("bitter") },
      Row { code: "100", tasters: numbered(11, 20), presses: hold("sweet") },
    ])
    counts = "tasters=20 threshold=9"
    expect send("leader", "SHARES tied std") == steady_shares(counts, "sweet=50.0 bitter=50.0")
    expect send("leader", "SEQUENCE tied std") == "OK 2 {counts}\n0 100 sweet\n0 100 bitter"
  })
}

test "the leader reads where two recipes part ways" {
  with_crisps(() => {
    for taster in panel {
      expect taste("crisps", taster, "417", in_quarters(["crunchy", "crunchy", "salty", "salty"]))
        == "OK"
      if taster == "flo" { continue }
      expect taste("crisps", taster, "862", in_quarters(["crunchy", "sweet", "salty", "bitter"]))
        == "OK"
    }

    expect send("leader", "CLOSE crisps") == "OK"
    spans = "25 50 crunchy classic\n25 50 sweet light\n75 100 bitter light\n75 100 salty classic"
    expect send("leader", "COMPARE crisps classic light")
      == "OK 4 tasters=6,5 threshold=4,4\n{spans}"
    expect send("leader", "COMPARE crisps light classic")
      == "OK 4 tasters=5,6 threshold=4,4\n{spans}"
    expect send("leader", "COMPARE crisps light deluxe") == "ERR no_such_recipe"
  })
}

test "the threshold follows the session's own number of sensations, pressed or not" {
  (count, report) = each(
    (2, "OK 0 tasters=3 threshold=4"),
    (3, "OK 1 tasters=3 threshold=3\n0 100 s2"),
    (20, "OK 1 tasters=3 threshold=2\n0 100 s19"),
  )
  with_crisps(() => {
    sensations = List.filled_by(count, i => "s{i}").join(",")
    expect send("leader", "OPEN gum {sensations} 417=classic\nENROLL gum ann,bo,cy") == "OK\nOK"
    for taster in panel[..3] {
      expect taste("gum", taster, "417", hold("s{count - 1}")) == "OK"
    }

    expect send("leader", "CLOSE gum\nSEQUENCE gum classic") == "OK\n{report}"
  })
}

test "keen tasters can't carry a sensation by tasting a recipe under both of its codes" {
  with_crisps(() => {
    for taster in panel[..3] {
      for code in ["417", "305"] { expect taste("crisps", taster, code, hold("bitter")) == "OK" }
    }

    for taster in panel[3..] { expect taste("crisps", taster, "417", hold("sweet")) == "OK" }
    expect send("leader", "CLOSE crisps\nSEQUENCE crisps classic")
      == "OK\nOK 0 tasters=6 threshold=4"
  })
}

test "while a session is open, a right guess at a recipe gets the same reply as a wrong one" {
  with_crisps(() => {
    request = "{each("SEQUENCE crisps", "SHARES crisps", "COMPARE crisps light")} {each("classic", "deluxe")}"
    expect send("leader", request) == "ERR session_open"
  })
}

test "a tasting that races the close is counted just if it's confirmed" {
  with_crisps(() => {
    _ = send("booth", "START crisps ann 417\nPRESS 0 sweet")
    (stop, report) = simulate(
      only: [],
      () => tasks.all(
        () => send("booth", "STOP 9"),
        () => send("leader", "CLOSE crisps\nSEQUENCE crisps classic"),
      ),
    )
    if stop == "OK" {
      expect report == "OK\nOK 0 tasters=1 threshold=2"
    } else {
      expect stop == "ERR session_closed" and report == "OK\nOK 0 tasters=0 threshold=1"
    }
  })
}

test "whatever fails around the close, a report that has been read never changes" {
  with_crisps(() => {
    sign_in_leader("reader")
    _ = send("booth", "START crisps ann 417\nPRESS 0 sweet")
    (stop, _, report) = simulate(
      () => tasks.all(
        () => send("booth", "STOP 9"),
        () => send("leader", "CLOSE crisps"),
        () => send("reader", "CLOSE crisps\nSEQUENCE crisps classic"),
      )
    )
    power_loss()
    start([])
    sign_in_leader("later")
    later = send("later", "SEQUENCE crisps classic")
    if report.contains("tasters=") {
      expect report.lines().last() == some(later[..])
      if stop == "OK" { expect later == "OK 0 tasters=1 threshold=2" }
    }
  })
}

// ## Verdicts

const plain = "PRESS 0 crunchy"
const bitter = "PRESS 0 crunchy\nPRESS 5000 bitter"

test "a verdict lists smaller differences after larger ones, either way round and after a restart" {
  with_session("crisps", "417=classic,862=light", numbered(1, 6), () => {
    taste_and_close("crisps", [
      Row { code: "417", tasters: numbered(1, 6), presses: "PRESS 0 crunchy\nPRESS 6000 salty" },
      Row { code: "862", tasters: numbered(1, 6), presses: "PRESS 0 crunchy\nPRESS 4000 bitter" },
    ])
    rest = """
      different tasters=6 threshold=4 p=0.0313
      40 60 crunchy classic lead=100.0
      40 100 bitter light lead=100.0
      60 100 salty classic lead=100.0
      """
    expect send("leader", "VERDICT crisps classic light") == "OK 4\nlight {rest}"
    expect send("leader", "VERDICT crisps light classic") == "OK 4\nclassic {rest}"

    power_loss()
    start([])
    sign_in_leader("after")
    expect send("after", "VERDICT crisps classic light") == "OK 4\nlight {rest}"
  })
}

test "a verdict sees six of twenty tasters change, which a comparison doesn't" {
  with_session("paired", "100=std,200=new", numbered(1, 20), () => {
    taste_and_close("paired", [
      Row { code: "100", tasters: numbered(1, 15), presses: plain },
      Row { code: "100", tasters: numbered(16, 20), presses: bitter },
      Row { code: "200", tasters: numbered(1, 6), presses: bitter },
      Row { code: "200", tasters: numbered(7, 15), presses: plain },
      Row { code: "200", tasters: numbered(16, 20), presses: bitter },
    ])
    expect send("leader", "COMPARE paired std new") == "OK 0 tasters=20,20 threshold=9,9"
    expect send("leader", "VERDICT paired std new") == """
      OK 3
      new different tasters=20 threshold=9 p=0.0313
      50 100 crunchy std lead=30.0
      50 100 bitter new lead=30.0
      """
  })
}

test "the tasters who changed are dealt first, even if they're the 1st and 13th by name" {
  with_session("grouped", "100=std,200=new", numbered(1, 20), () => {
    taste_and_close("grouped", [
      Row { code: "100", tasters: numbered(1, 15), presses: plain },
      Row { code: "100", tasters: numbered(16, 20), presses: bitter },
      Row { code: "200", tasters: numbered(1, 5), presses: bitter },
      Row { code: "200", tasters: numbered(6, 12), presses: plain },
      Row { code: "200", tasters: ["t13"], presses: bitter },
      Row { code: "200", tasters: numbered(14, 15), presses: plain },
      Row { code: "200", tasters: numbered(16, 20), presses: bitter },
    ])
    expect send("leader", "VERDICT grouped std new") == """
      OK 3
      new different tasters=20 threshold=9 p=0.0313
      50 100 crunchy std lead=30.0
      50 100 bitter new lead=30.0
      """
  })
}

test "a third of 96 tasters changing is different, whether their names are together or apart" {
  set_time_limit(120s)
  step = each(3, 1)
  tasters = numbered(1, 96)
  changed = List.filled_by(32, i => tasters[i * step])
  with_session("thirds", "100=std,200=new", tasters, () => {
    taste_and_close("thirds", [
      Row { code: "100", tasters, presses: hold("sweet") },
      Row { code: "200", tasters: changed, presses: hold("bitter") },
      Row {
        code: "200",
        tasters: tasters.filter(each => not changed.has(each)),
        presses: hold("sweet"),
      },
    ])
    expect send("leader", "VERDICT thirds std new") == """
      OK 3
      new different tasters=96 threshold=32 p=0.0005
      0 100 sweet std lead=33.3
      0 100 bitter new lead=33.3
      """
  })
}

test "a taster is dealt by the average of their pairs' differences, and not by the total" {
  with_session("dealt", "100=std,101=std,200=new,201=new", numbered(1, 13), () => {
    later = "PRESS 0 crunchy\nPRESS 7000 bitter"
    taste_and_close("dealt", [
      Row { code: "100", tasters: numbered(1, 11), presses: plain },
      Row { code: "100", tasters: numbered(12, 13), presses: bitter },
      Row { code: "101", tasters: ["t02"], presses: plain },
      Row { code: "200", tasters: ["t01"], presses: bitter },
      Row { code: "200", tasters: ["t02"], presses: later },
      Row { code: "200", tasters: numbered(3, 11), presses: bitter },
      Row { code: "200", tasters: numbered(12, 13), presses: plain },
      Row { code: "201", tasters: ["t02"], presses: later },
    ])
    expect send("leader", "VERDICT dealt std new") == """
      OK 3
      new different tasters=13 threshold=7 p=0.0332
      50 100 crunchy std lead=66.2
      50 100 bitter new lead=66.2
      """
  })
}

fn with_many(scenario: fn()) {
  with_session("many", "100=std,200=new,300=twin,400=late,500=none", numbered(1, 7), () => {
    taste_and_close("many", [
      Row { code: "100", tasters: numbered(1, 7), presses: plain },
      Row { code: "200", tasters: numbered(1, 7), presses: bitter },
      Row { code: "300", tasters: numbered(1, 7), presses: plain },
      Row { code: "400", tasters: numbered(1, 6), presses: bitter },
    ])
    scenario()
  })
}

test "each recipe gets a verdict in the order named, which allows for how many there are" {
  with_many(() => {
    expect send("leader", "VERDICT many std twin,new,late") == """
      OK 5
      twin unclear tasters=7 threshold=5 p=1.0000
      new different tasters=7 threshold=5 p=0.0469
      50 100 crunchy std lead=100.0
      50 100 bitter new lead=100.0
      late too_few tasters=6 threshold=4 p=0.0938
      """
    expect send("leader", "VERDICT many std none")
      == "OK 1\nnone too_few tasters=0 threshold=1 p=1.0000"
  })
}

test "a verdict splits a taster's vote among repeats, and leaves out one who missed the control" {
  with_session("repeats", "100=std,200=new,201=new", numbered(1, 9), () => {
    taste_and_close("repeats", [
      Row { code: "100", tasters: numbered(1, 8), presses: plain },
      Row { code: "200", tasters: numbered(1, 9), presses: bitter },
      Row { code: "201", tasters: numbered(1, 4), presses: plain },
    ])
    expect send("leader", "VERDICT repeats std new") == """
      OK 3
      new different tasters=8 threshold=5 p=0.0391
      50 100 crunchy std lead=75.0
      50 100 bitter new lead=75.0
      """
  })
}

test "recipes that different people tasted can be compared, but have too few for a verdict" {
  with_session("apart", "100=std,200=new", numbered(1, 12), () => {
    taste_and_close("apart", [
      Row { code: "100", tasters: numbered(1, 6), presses: hold("sweet") },
      Row { code: "200", tasters: numbered(7, 12), presses: hold("salty") },
    ])
    expect send("leader", "VERDICT apart std new")
      == "OK 1\nnew too_few tasters=0 threshold=1 p=1.0000"
    expect send("leader", "COMPARE apart std new")
      == "OK 2 tasters=6,6 threshold=4,4\n0 100 sweet std\n0 100 salty new"
  })
}

test "a swap leaves an unpaired tasting with its recipe, whichever is the control" {
  with_session("twothirds", "100=std,101=std,200=new", numbered(1, 6), () => {
    taste_and_close("twothirds", [
      Row { code: "100", tasters: numbered(1, 6), presses: plain },
      Row { code: "101", tasters: numbered(1, 6), presses: bitter },
      Row { code: "200", tasters: numbered(1, 6), presses: bitter },
    ])
    rest = "unclear tasters=6 threshold=4 p=0.3594"
    expect send("leader", "VERDICT twothirds std new") == "OK 1\nnew {rest}"
    expect send("leader", "VERDICT twothirds new std") == "OK 1\nstd {rest}"
  })
}

test "the saved tastings are paired in the order that RECIPES lists their codes" {
  with_session("order", "900=std,1000=std,0100=std,200=new", numbered(1, 6), () => {
    taste_and_close("order", [
      Row { code: "900", tasters: numbered(1, 6), presses: plain },
      Row { code: "1000", tasters: numbered(1, 6), presses: bitter },
      Row { code: "200", tasters: numbered(1, 6), presses: bitter },
    ])
    expect send("leader", "VERDICT order std new")
      == "OK 1\nnew unclear tasters=6 threshold=4 p=1.0000"
  })
}

test "when a tasting is discarded, the recipe's next one takes its place in the pair" {
  tasters = numbered(1, 6)
  with_session("shifted", "100=std,101=std,102=std,200=new", tasters, () => {
    for taster in tasters {
      expect taste("shifted", taster, "100", bitter) == "OK"
      expect send("leader", "DISCARD shifted {taster} 100") == "OK"
    }

    taste_and_close("shifted", [
      Row { code: "101", tasters, presses: plain },
      Row { code: "102", tasters, presses: bitter },
      Row { code: "200", tasters, presses: bitter },
    ])
    expect send("leader", "VERDICT shifted std new")
      == "OK 1\nnew unclear tasters=6 threshold=4 p=0.3594"
  })
}

test "unequal repeats can show a difference with five tasters, but not with four" {
  stretches = "50 100 crunchy std lead=100.0\n50 100 bitter new lead=100.0"
  (session, count, reply) = each(
    ("five", 5, "OK 3\nnew different tasters=5 threshold=4 p=0.0313\n{stretches}"),
    ("four", 4, "OK 1\nnew too_few tasters=4 threshold=4 p=0.0625"),
  )
  with_session(session, "100=std,101=std,200=new", numbered(1, count), () => {
    taste_and_close(session, [
      Row { code: "100", tasters: numbered(1, count), presses: plain },
      Row { code: "101", tasters: numbered(1, count), presses: plain },
      Row { code: "200", tasters: numbered(1, count), presses: bitter },
    ])
    expect send("leader", "VERDICT {session} std new") == reply
  })
}

test "a verdict isn't swayed by a short stretch that luck could give" {
  with_session("luck", "100=std,200=new", numbered(1, 12), () => {
    sweet = "PRESS 0 sweet\nPRESS 5000 salty"
    crunchy = "PRESS 0 crunchy\nPRESS 5000 salty"
    taste_and_close("luck", [
      Row { code: "100", tasters: numbered(1, 6), presses: sweet },
      Row { code: "100", tasters: numbered(7, 12), presses: crunchy },
      Row { code: "200", tasters: numbered(1, 6), presses: "{crunchy}\nPRESS 9800 bitter" },
      Row { code: "200", tasters: ["t07"], presses: "{sweet}\nPRESS 9800 bitter" },
      Row { code: "200", tasters: numbered(8, 12), presses: sweet },
    ])
    expect send("leader", "COMPARE luck std new")
      == "OK 2 tasters=12,12 threshold=7,7\n98 100 bitter new\n98 100 salty std"
    expect send("leader", "VERDICT luck std new")
      == "OK 1\nnew unclear tasters=12 threshold=7 p=0.3906"
  })
}

test "a verdict has a comparison's refusals first, then too many recipes, and then duplicates" {
  with_many(() => {
    expect send("leader", "OPEN live {buttons} 100=std,200=new") == "OK"
    ten = List.filled(10, "new").join(",")
    for (request, reason) in [
      ("many std", "bad_argument"),
      ("many std new,", "bad_argument"),
      ("many std,twin new", "bad_argument"),
      ("gone std {ten},new", "no_such_session"),
      ("live std new", "session_open"),
      ("live std nope", "session_open"),
      ("live std std", "session_open"),
      ("live std {ten},new", "session_open"),
      ("many std new,nope", "no_such_recipe"),
      ("many nope new,new", "no_such_recipe"),
      ("many std {ten},nope", "no_such_recipe"),
      ("many std {ten},new", "too_many"),
      ("many std {ten}", "duplicate"),
      ("many std new,std", "duplicate"),
      ("many std new,new", "duplicate"),
    ] {
      expect send("leader", "VERDICT {request}") == "ERR {reason}"
    }
  })
}

// ## Timings

fn with_toffee(scenario: fn()) {
  with_session("toffee", "100=soft,200=hard,300=spare", numbered(1, 7), () => {
    tasters = numbered(1, 6)
    taste_and_close("toffee", [
      Row { code: "100", tasters, presses: "PRESS 500 crunchy\nPRESS 5500 sweet", stop: 10_500 },
      Row { code: "200", tasters, presses: "PRESS 4000 crunchy\nPRESS 19000 sweet", stop: 34_000 },
    ])
    scenario()
  })
}

test "a timing tells a soft toffee from a hard one, which a verdict can't, and after a restart" {
  with_toffee(() => {
    expect send("leader", "VERDICT toffee soft hard")
      == "OK 1\nhard unclear tasters=6 threshold=4 p=1.0000"
    soft = """
      OK 2 tasters=6 tastings=6
      wait average=0.50 shortest=0.50 longest=0.50
      mouthful average=10.00 shortest=10.00 longest=10.00
      """
    expect send("leader", "TIMING toffee soft") == soft
    expect send("leader", "TIMING toffee hard") == """
      OK 2 tasters=6 tastings=6
      wait average=4.00 shortest=4.00 longest=4.00
      mouthful average=30.00 shortest=30.00 longest=30.00
      """
    expect send("leader", "TIMING toffee spare") == "OK 0 tasters=0 tastings=0"

    power_loss()
    start([])
    sign_in_leader("after")
    expect send("after", "TIMING toffee soft") == soft
  })
}

test "a timing gives the average and the extremes, and a later start only lengthens the wait" {
  (delay, wait_line) = each(
    (0, "wait average=1.67 shortest=0.00 longest=4.00"),
    (1_000, "wait average=2.67 shortest=1.00 longest=5.00"),
  )
  with_session("spread", "100=std", numbered(1, 3), () => {
    for (taster, pressed, stop) in [
      ("t01", 0, 8_000),
      ("t02", 1_000, 21_000),
      ("t03", 4_000, 13_000),
    ] {
      expect taste("spread", taster, "100", "PRESS {pressed + delay} crunchy", stop + delay) == "OK"
    }

    expect send("leader", "CLOSE spread") == "OK"
    expect send("leader", "TIMING spread std") == """
      OK 2 tasters=3 tastings=3
      {wait_line}
      mouthful average=12.33 shortest=8.00 longest=20.00
      """
  })
}

test "the extremes show when a percent of the average mouthful isn't the time of a press" {
  with_session("uneven", "100=std", numbered(1, 12), () => {
    presses = "PRESS 0 crunchy\nPRESS 8000 bitter"
    taste_and_close("uneven", [
      Row { code: "100", tasters: numbered(1, 6), presses, stop: 10_000 },
      Row { code: "100", tasters: numbered(7, 12), presses, stop: 30_000 },
    ])
    expect send("leader", "TIMING uneven std")
      .ends_with("mouthful average=20.00 shortest=10.00 longest=30.00")
    expect send("leader", "SEQUENCE uneven std")
      == "OK 2 tasters=12 threshold=7\n0 27 crunchy\n80 100 bitter"
  })
}

test "a timing covers all of a recipe's codes" {
  with_session("twice", "100=std,101=std", numbered(1, 2), () => {
    taste_and_close("twice", [
      Row { code: "100", tasters: ["t01"], presses: "PRESS 1000 crunchy", stop: 11_000 },
      Row { code: "101", tasters: ["t01"], presses: "PRESS 2000 crunchy", stop: 14_000 },
      Row { code: "100", tasters: ["t02"], presses: "PRESS 500 crunchy", stop: 20_500 },
      Row { code: "101", tasters: ["t02"], presses: "PRESS 1500 crunchy", stop: 19_500 },
    ])
    expect send("leader", "TIMING twice std") == """
      OK 2 tasters=2 tastings=4
      wait average=1.25 shortest=0.50 longest=2.00
      mouthful average=15.00 shortest=10.00 longest=20.00
      """
  })
}

test "a keen taster can't pull a timing's averages their way by tasting again" {
  with_session("keen", "100=std,101=std", numbered(1, 2), () => {
    taste_and_close("keen", [
      Row { code: "100", tasters: ["t01"], presses: "PRESS 1000 crunchy", stop: 11_000 },
      Row { code: "101", tasters: ["t01"], presses: "PRESS 1000 crunchy", stop: 11_000 },
      Row { code: "101", tasters: ["t02"], presses: "PRESS 4000 crunchy", stop: 44_000 },
    ])
    expect send("leader", "TIMING keen std") == """
      OK 2 tasters=2 tastings=3
      wait average=2.50 shortest=1.00 longest=4.00
      mouthful average=25.00 shortest=10.00 longest=40.00
      """
  })
}

test "a timing is rounded only to print, from a millisecond up to an hour" {
  with_session("edges", "100=std", numbered(1, 2), () => {
    taste_and_close("edges", [
      Row { code: "100", tasters: ["t01"], presses: "PRESS 1004 crunchy", stop: 1_005 },
      Row { code: "100", tasters: ["t02"], presses: "PRESS 1005 crunchy", stop: 3_600_000 },
    ])
    expect send("leader", "TIMING edges std") == """
      OK 2 tasters=2 tastings=2
      wait average=1.00 shortest=1.00 longest=1.01
      mouthful average=1799.50 shortest=0.00 longest=3599.00
      """
  })
}

test "a timing leaves out a tasting that was discarded or never stopped" {
  with_session("redone", "100=std", numbered(1, 2), () => {
    expect taste("redone", "t01", "100", "PRESS 9000 crunchy", stop: 600_000) == "OK"
    expect send("leader", "DISCARD redone t01 100") == "OK"
    expect taste("redone", "t01", "100", "PRESS 700 crunchy", stop: 15_700) == "OK"
    expect send("booth", "START redone t02 100\nPRESS 100 crunchy").ends_with("OK")
    expect send("leader", "CLOSE redone") == "OK"
    expect send("leader", "TIMING redone std") == """
      OK 2 tasters=1 tastings=1
      wait average=0.70 shortest=0.70 longest=0.70
      mouthful average=15.00 shortest=15.00 longest=15.00
      """
  })
}

test "a tasting that's sent again after its discard is restored, and keeps a fresh one out" {
  with_session("resent", "100=std", ["t01"], () => {
    expect taste("resent", "t01", "100", hold("sweet"), stop: 600_000) == "OK"
    expect send("leader", "DISCARD resent t01 100") == "OK"
    expect taste("resent", "t01", "100", hold("sweet"), stop: 600_000) == "OK"
    expect send("booth", "START resent t01 100") == "ERR already_tasted"
    expect send("leader", "CLOSE resent") == "OK"
    expect send("leader", "TIMING resent std") == """
      OK 2 tasters=1 tastings=1
      wait average=0.00 shortest=0.00 longest=0.00
      mouthful average=600.00 shortest=600.00 longest=600.00
      """
  })
}

test "a timing has a sequence's refusals, in the same order" {
  with_toffee(() => {
    expect send("leader", "OPEN live {buttons} 100=std,200=new") == "OK"
    for (request, reason) in [
      ("toffee nope", "no_such_recipe"),
      ("nope soft", "no_such_session"),
      ("nope nope", "no_such_session"),
      ("toffee", "bad_argument"),
      ("toffee soft hard", "bad_argument"),
      ("nope Soft", "bad_argument"),
      ("live std", "session_open"),
      ("live nope", "session_open"),
    ] {
      expect send("leader", "TIMING {request}\nSEQUENCE {request}") == "ERR {reason}\nERR {reason}"
    }

    expect send("booth", "TIMING toffee soft") == "ERR denied"
  })
}

// ## A model that doesn't know the recipes

type Taster = ann | bo

table Cup | code: Str {
  first   | "305"
  second  | "417"
  third   | "862"
}

type Recipe = classic | light | deluxe

type Action =
  | enroll(Taster)
  | taste(Taster, Cup)
  | discard(Taster, Cup)
  | guess(Recipe, Recipe)
  | reopen(Recipe)
  | lose_power

type Actions = List<Action> where it.size <= 12

data Model { enrolled: Set<Taster> = Set(), tasted: Set<(Taster, Cup)> = Set() }

fn Model.progress(self) -> Text {
  var reply = "OK {@enrolled.size}"
  for taster in Taster.all.filter(taster => @enrolled.has(taster)) {
    reply.add("\n{taster.name}")
    for cup in Cup.all.filter(cup => @tasted.has((taster, cup))) { reply.add(" {cup.code}") }
  }

  reply
}

// Takes the action on the server and in the model, and expects the model's reply.
fn Model.act(edit self, action: Action) {
  match action {
    :enroll(taster) => {
      expect send("leader", "ENROLL crisps {taster.name}") == "OK"
      @enrolled.add(taster)
    }
    :taste(taster, cup) => {
      reply = send("booth", "START crisps {taster.name} {cup.code}\nPRESS 0 sweet\nSTOP 9")
      if not @enrolled.has(taster) {
        expect reply == "ERR no_such_taster\nERR not_started\nERR not_started"
      } else if @tasted.add((taster, cup)) {
        expect reply == "OK crunchy,sweet\nOK\nOK"
      } else {
        expect reply == "ERR already_tasted\nERR not_started\nERR not_started"
      }
    }
    :discard(taster, cup) => {
      expected = if @tasted.has((taster, cup)) { "OK" } else { "ERR no_such_tasting" }
      expect send("leader", "DISCARD crisps {taster.name} {cup.code}") == expected
      @tasted.retain(serving => serving != (taster, cup))
    }
    :guess(one, other) => for request in [
      "RECIPES crisps",
      "SEQUENCE crisps {one.name}",
      "SHARES crisps {one.name}",
      "COMPARE crisps {one.name} {other.name}",
      "VERDICT crisps {one.name} {other.name}",
      "TIMING crisps {one.name}",
    ] {
      expect send("leader", request) == "ERR session_open"
      expect send("booth", request) == "ERR denied"
    }
    :reopen(recipe) => {
      samples = Cup.all.map(cup => "{cup.code}={recipe.name}").join(",")
      expect send("leader", "OPEN crisps crunchy,sweet {samples}") == "ERR session_exists"
    }
    :lose_power => {
      power_loss()
      start([])
      for connection in ["leader", "booth"] { close(connection) }
      sign_in_leader("leader")
      sign_in_booth("booth")
    }
  }
}

fn check_against_model(recipes: [Recipe; 3], actions: [Action]) {
  with_server(() => {
    sign_in_leader("leader")
    sign_in_booth("booth")

    // The leader lists the samples by recipe, so their order would show which ones share one.
    cups = Cup.all.sorted_by(cup => Int(recipes[Int(cup)]))
    samples = cups.map(cup => "{cup.code}={recipes[Int(cup)].name}").join(",")
    expect send("leader", "OPEN crisps crunchy,sweet {samples}") == "OK"

    var model = Model {}
    for action in actions {
      model.act(action)
      expect send("leader", "SESSIONS\nPROGRESS crisps") == "OK 1\ncrisps open\n{model.progress()}"
    }

    revealed = Cup.all.map(cup => "{cup.code} {recipes[Int(cup)].name}").join("\n")
    expect send("leader", "CLOSE crisps\nRECIPES crisps") == "OK\nOK 3\n{revealed}"
  })
}

test "an open session agrees with a model that doesn't know the recipes" (
  recipes: [Recipe; 3],
  actions: Actions,
) {
  check_against_model(recipes, actions)
}

test "a whole session gets the same replies, whichever codes share a recipe" {
  var actions: List<Action> = [:taste(:ann, :first), :enroll(:ann), :enroll(:bo)]
  for cup in Cup.all { actions.append([:taste(:ann, cup), :taste(:ann, cup)]) }
  actions.append([:lose_power, :taste(:bo, :third), :discard(:bo, :first), :discard(:ann, :second)])
  for recipe in Recipe.all { actions.append([:guess(recipe, :light), :reopen(recipe)]) }
  check_against_model([each(Recipe.all), each(Recipe.all), each(Recipe.all)], actions)
}

// ## Connections

test "a line that isn't a command closes the connection, and the lines after it aren't run" {
  with_server(() => {
    sign_in_leader("leader")
    sign_in_leader("confused")
    reply = write_bytes("confused", "HELLO\n{open_crisps}\n", 1s)
    expect reply.bytes() == "ERR unknown_command\n" and reply.is_closed()
    expect send("leader", open_crisps) == "OK"
  })
}

test "spaces around a request, and a carriage return after it, are ignored" {
  with_server(() => {
    sign_in_leader("leader")
    expect send("leader", "  SESSIONS  \r") == "OK 0"
  })
}

test "a line that's too long closes the connection" {
  with_server(() => {
    sign_in_leader("leader")
    reply = write_bytes("leader", "OPEN {"a".repeat(33 << 10)}\n", 1s)
    expect reply.bytes() == "ERR line_too_long\n" and reply.is_closed()
  })
}

test "a shutdown doesn't wait for an idle client" {
  with_server(() => {
    sign_in_leader("leader")
    since = checkpoint()
    send_sigterm()
    expect since.exit_codes() == [0]
    expect checkpoint().at - since.at < 1000
  })
}
