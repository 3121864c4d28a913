// Carries out the panel leader's requests.
import cores
import server/rules
import ./protocol { LeaderRequest, listing }
import ./rejection { Rejection }
import ./reports
import ./sessions { Session }
import ./state { database, State }
import ./terms { Name }

// Returns the reply, once any change is on disk.
pub fn respond(request: LeaderRequest) -> Text {
  match request {
    :open(name, sensations, samples) => {
      session = Session(sensations, samples)
      database.change(rules.no_caller(), (state, _) => state.open_session(name, session))
      "OK"
    }
    :enroll(name, tasters) => {
      database.change(rules.no_caller(), (state, _) => state.enroll(name, tasters))
      "OK"
    }
    :progress(name) => listing(progress_lines(database.state(), name))
    :discard(serving) => {
      database.change(rules.no_caller(), (state, _) => state.discard_tasting(serving))
      "OK"
    }
    :close(name) => {
      database.change(rules.no_caller(), (state, _) => state.close_session(name))
      "OK"
    }
    :sessions => listing(session_lines(database.state()))
    :recipes(name) => listing(recipe_lines(database.state().session(name)))
    :report(name, report) => {
      // A large report takes a while, and booths in other sessions mustn't wait for it.
      state = database.state()
      cores.compute(() => reports.write(state, name, report)) else fail Rejection.busy
    }
  }
}

fn session_lines(state: State) -> List<Text> {
  var lines = List<Text>()
  for row in state.sessions.all() {
    lines.push("{row.key()} {if row.value().is_closed { "closed" } else { "open" }}")
  }

  lines
}

fn progress_lines(state: State, session: Name) -> List<Text> {
  if not state.sessions.has(session) { fail Rejection.no_such_session }
  state.tasters_of(session).map(taster => {
    var line = "{taster}"
    for code in state.codes_tasted(session, taster) { line.add(" {code}") }
    line
  })
}

fn recipe_lines(session: Session) -> List<Text> {
  session.unblind().map(sample => "{sample.code} {sample.recipe}")
}
