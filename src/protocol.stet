// Parses a line into a request. README.md lists the commands.
import ./rejection { Rejection }
import ./sessions { Sample }
import ./terms { Code, Name }

pub type LeaderRequest =
  | open(session: Name, sensations: List<Name>, samples: List<Sample>)
  | close(session: Name)
  | sessions
  | recipes(session: Name)

pub fn parse(line: [u8]) -> LeaderRequest {
  text = line.utf8() else fail Rejection.unknown_command
  match text.words().list() {
    ["OPEN", session, sensations, samples] =>
      :open(parse_name(session), parse_names(sensations), parse_samples(samples))
    ["CLOSE", session] => :close(parse_name(session))
    ["SESSIONS"] => :sessions
    ["RECIPES", session] => :recipes(parse_name(session))
    [word, ..] if is_command(word) => fail Rejection.bad_argument
    else => fail Rejection.unknown_command
  }
}

fn is_command(word: Str) -> Bool { word is "OPEN" | "CLOSE" | "SESSIONS" | "RECIPES" }

fn parse_name(word: Str) -> Name { Name.of(word) else fail Rejection.bad_argument }

fn parse_code(word: Str) -> Code { Code.of(word) else fail Rejection.bad_argument }

fn parse_names(list: Str) -> List<Name> { list.split(',').map(word => parse_name(word)) }

// Reads a list such as "417=classic,862=light".
fn parse_samples(list: Str) -> List<Sample> {
  list.split(',').map(pair => {
    (code, some(recipe)) = pair.cut('=') else fail Rejection.bad_argument
    Sample { code: parse_code(code), recipe: parse_name(recipe) }
  })
}
