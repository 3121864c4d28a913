// Carries out the panel leader's requests.
import cores
import ./protocol { LeaderRequest, listing }
import ./rejection { Rejection }
import ./reports
import ./saving
import ./sessions { Session }
import ./state { Change, database, State }
import ./terms { Name }

// Returns the reply, once any change is on disk.
pub fn respond(request: LeaderRequest) -> Text {
  match request {
    :open(name, sensations, samples) => confirm(:open(name, Session(sensations, samples)))
    :enroll(name, tasters) => confirm(:enroll(name, tasters))
    :progress(name) => listing(progress_lines(database.state(), name))
    :discard(serving) => confirm(:discard(serving))
    :close(name) => confirm(:close(name))
    :sessions => listing(session_lines(database.state()))
    :recipes(name) => listing(recipe_lines(database.state().session(name)))
    :report(name, report) => {
      // A large report takes a while, and booths in other sessions mustn't wait for it.
      state = database.state()
      cores.compute(() => reports.write(state, name, report)) else fail Rejection.busy
    }
  }
}

fn confirm(change: Change) -> Text {
  saving.save(change)
  "OK"
}

fn session_lines(state: State) -> List<Text> {
  var lines = List<Text>()
  for row in state.sessions.all() {
    lines.push("{row.key()} {if row.value().is_closed { "closed" } else { "open" }}")
  }

  lines
}

fn progress_lines(state: State, session: Name) -> List<Text> {
  if not state.sessions.has(session) { fail Rejection.no_such_session }
  state.tasters_of(session).map(taster => {
    var line = "{taster}"
    for code in state.codes_tasted(session, taster) { line.add(" {code}") }
    line
  })
}

fn recipe_lines(session: Session) -> List<Text> {
  session.unblind().map(sample => "{sample.code} {sample.recipe}")
}
