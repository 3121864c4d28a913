// Parses a line into a request, and frames a reply of several lines. README.md lists the commands.
import ./rejection { Rejection }
import ./sessions { Sample }
import ./state { Serving }
import ./terms { Code, Elapsed, Name }

pub type Request = leader(LeaderRequest) | booth(BoothRequest)

pub type LeaderRequest =
  | open(session: Name, sensations: List<Name>, samples: List<Sample>)
  | enroll(session: Name, tasters: List<Name>)
  | discard(Serving)
  | close(session: Name)
  | query(Query)

// A request that changes nothing.
pub type Query =
  | progress(session: Name)
  | sessions
  | recipes(session: Name)
  | report(session: Name, report: Report)

pub type Report =
  | sequence(recipe: Name)
  | shares(recipe: Name)
  | compare(first: Name, second: Name)
  | verdict(control: Name, recipes: List<Name>)
  | timing(recipe: Name)

pub type BoothRequest = start(Serving) | press(at: Elapsed, sensation: Name) | stop(at: Elapsed)

// A listing ends with its newline, and is Frozen, so that sending it takes no copy. There may be no
// memory left for one.
pub type Reply = line(Text) | listing(Frozen<Text>)

// A listing's first line has the number of lines that follow, and then any remarks.
pub fn listing(lines: [Text], remarks: Str = "") -> Text {
  claim result == "OK " + signed_decimal(lines.size) + remarks + lines.flat_map(line => "\n" + line)

  var reply = "OK {lines.size}{remarks}"
  for line in lines { reply.add("\n{line}") }
  reply
}

pub fn parse(line: [u8]) -> Request {
  text = line.utf8() else fail Rejection.unknown_command
  words = text.words().list()
  match words.first() else "" {
    "OPEN" | "ENROLL" | "PROGRESS" | "DISCARD" | "CLOSE" | "SESSIONS" | "RECIPES" | "SEQUENCE"
      | "SHARES" | "COMPARE" | "VERDICT" | "TIMING" => :leader(parse_for_leader(words))
    "START" | "PRESS" | "STOP" => :booth(parse_for_booth(words))
    else => fail Rejection.unknown_command
  }
}

fn parse_for_leader(words: [Str]) -> LeaderRequest {
  // These two can't be undone.
  claim if succeeds and result is :discard(serving) {
    words == ["DISCARD", serving.session[..], serving.taster[..], serving.code[..]]
  }

  claim if succeeds and result is :close(session) { words == ["CLOSE", session[..]] }

  match words {
    ["OPEN", session, sensations, samples] =>
      :open(parse_name(session), parse_names(sensations), parse_samples(samples))
    ["ENROLL", session, tasters] => :enroll(parse_name(session), parse_names(tasters))
    ["PROGRESS", session] => :query(:progress(parse_name(session)))
    ["DISCARD", session, taster, code] => :discard(parse_serving(session, taster, code))
    ["CLOSE", session] => :close(parse_name(session))
    ["SESSIONS"] => :query(:sessions)
    ["RECIPES", session] => :query(:recipes(parse_name(session)))
    ["SEQUENCE", session, recipe] =>
      :query(:report(parse_name(session), :sequence(parse_name(recipe))))
    ["SHARES", session, recipe] => :query(:report(parse_name(session), :shares(parse_name(recipe))))
    ["COMPARE", session, first, second] =>
      :query(:report(parse_name(session), :compare(parse_name(first), parse_name(second))))
    ["VERDICT", session, control, recipes] =>
      :query(:report(parse_name(session), :verdict(parse_name(control), parse_names(recipes))))
    ["TIMING", session, recipe] => :query(:report(parse_name(session), :timing(parse_name(recipe))))
    else => fail Rejection.bad_argument
  }
}

fn parse_for_booth(words: [Str]) -> BoothRequest {
  match words {
    ["START", session, taster, code] => :start(parse_serving(session, taster, code))
    ["PRESS", at, sensation] => :press(parse_elapsed(at), parse_name(sensation))
    ["STOP", at] => :stop(parse_elapsed(at))
    else => fail Rejection.bad_argument
  }
}

fn parse_serving(session: Str, taster: Str, code: Str) -> Serving {
  Serving { session: parse_name(session), taster: parse_name(taster), code: parse_code(code) }
}

fn parse_elapsed(word: Str) -> Elapsed {
  milliseconds = word.parse_digits(10) else fail Rejection.bad_argument
  Elapsed.of(milliseconds) else fail Rejection.bad_argument
}

fn parse_name(word: Str) -> Name { Name.of(word) else fail Rejection.bad_argument }

fn parse_code(word: Str) -> Code { Code.of(word) else fail Rejection.bad_argument }

fn parse_names(list: Str) -> List<Name> { list.split(',').map(word => parse_name(word)) }

// Reads a list such as "417=classic,862=light".
fn parse_samples(list: Str) -> List<Sample> {
  list.split(',').map(pair => {
    (code, some(recipe)) = pair.cut('=') else fail Rejection.bad_argument
    Sample { code: parse_code(code), recipe: parse_name(recipe) }
  })
}
