// Carries out the panel leader's requests.
import cores
import ./protocol { LeaderRequest, listing, Query }
import ./rejection { Rejection }
import ./reports
import ./saving
import ./sessions { Session }
import ./state { Change, database, Panel, State }

// Returns the reply, once any change is on disk.
pub fn respond(request: LeaderRequest) -> Text {
  // A change is only confirmed once it's on disk.
  claim if succeeds and request is not :query(_) { saving.save returned _ }

  match request {
    :open(name, sensations, samples) => confirm(:open(name, Session(sensations, samples)))
    :enroll(name, tasters) => confirm(:enroll(name, tasters))
    :discard(serving) => confirm(:discard(serving))
    :close(name) => confirm(:close(name))
    :query(query) => look_up(query)
  }
}

fn look_up(query: Query) -> Text {
  state = database.state()
  if query is not :report(_, _) { return answer(state, query) }

  // A large report takes a while, and booths in other sessions mustn't wait for it.
  cores.compute(() => answer(state, query)) else fail Rejection.busy
}

pub fn answer(state: State, query: Query) -> Text {
  claim if succeeds and query is :report(name, report) {
    result == reports.write(state, name, report)
  }

  match query {
    :progress(name) => {
      if not state.sessions.has(name) { fail Rejection.no_such_session }
      listing(progress_lines(state.panel(name)))
    }
    :sessions => listing(session_lines(state))
    :recipes(name) => listing(recipe_lines(state.session(name)))
    :report(name, report) => reports.write(state, name, report)
  }
}

fn confirm(change: Change) -> Text {
  saving.save(change)
  "OK"
}

fn session_lines(state: State) -> List<Text> {
  state.session_names().map(name => "{name} {if state.is_open(name) { "open" } else { "closed" }}")
}

fn progress_lines(panel: Panel) -> List<Text> {
  panel.tasters().map(taster => {
    var line = "{taster}"
    for code in panel.codes_tasted(taster) { line.add(" {code}") }
    line
  })
}

fn recipe_lines(session: Session) -> List<Text> {
  session.unblind().map(sample => "{sample.code} {sample.recipe}")
}
