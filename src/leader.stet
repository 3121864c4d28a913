// Carries out the panel leader's requests.
import cores
import tasks
import ./protocol { LeaderRequest, listing, Query, Reply }
import ./rejection { Rejection }
import ./reports
import ./saving
import ./sessions { Session }
import ./state { Change, database, Panel, State }

// Returns the reply, once any change is on disk.
pub fn respond(request: LeaderRequest) -> Reply {
  // A change is only confirmed once it's on disk.
  claim if succeeds and request is not :query(_) { saving.save returned _ }

  match request {
    :open(name, sensations, samples) => confirm(:open(name, Session(sensations, samples)))
    :enroll(name, tasters) => confirm(:enroll(name, tasters))
    :discard(serving) => confirm(:discard(serving))
    :close(name) => confirm(:close(name))
    :query(query) => look_up(query)
  }
}

// The work is isolated, so that if it runs out of memory, the connection is left to say so.
fn look_up(query: Query) -> Reply {
  state = database.state()
  lines = tasks.isolated(() => {
    text = if query is :report(_, _) {
      // A large report takes a while, and booths in other sessions mustn't wait for it.
      cores.compute(() => answer(state, query)) else fail Rejection.busy
    } else {
      answer(state, query)
    }

    Frozen.of(text + "\n")
  }) catch tasks.StopReport(stop) {
    match stop.reason {
      :memory | :canceled | :shutdown => fail Rejection.busy
      :panic | :cpu => panic("a query was stopped: {stop}")
    }
  }

  :listing(lines)
}

pub fn answer(state: State, query: Query) -> Text {
  claim if succeeds and query is :report(name, report) {
    result == reports.write(state, name, report)
  }

  match query {
    :progress(name) => {
      if not state.sessions.has(name) { fail Rejection.no_such_session }
      listing(progress_lines(state.panel(name)))
    }
    :sessions => listing(session_lines(state))
    :recipes(name) => listing(recipe_lines(state.session(name)))
    :report(name, report) => reports.write(state, name, report)
  }
}

fn confirm(change: Change) -> Reply {
  saving.save(change)
  :line("OK")
}

fn session_lines(state: State) -> List<Text> {
  state.session_names().map(name => "{name} {if state.is_open(name) { "open" } else { "closed" }}")
}

fn progress_lines(panel: Panel) -> List<Text> {
  panel.tasters().map(taster => {
    var line = "{taster}"
    for code in panel.codes_tasted(taster) { line.add(" {code}") }
    line
  })
}

fn recipe_lines(session: Session) -> List<Text> {
  session.unblind().map(sample => "{sample.code} {sample.recipe}")
}
