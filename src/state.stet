// The stored data, and the rules that every change to it has to follow.
import server/saved_state
import server/store
import ./rejection { Rejection }
import ./sessions { Session }
import ./terms { Name }

const max_sessions = 10_000

pub type State { pub readonly sessions: store.Table<Name, Session> = store.Table() }

pub State is store.Tables

pub const database = saved_state.Database<State>.new()

pub State is saved_state.Stored {
  // This runs after every change, and nothing is saved if a rule is broken.
  fn rules(before: State, after: State, edit tx: saved_state.Tx) {
    closed_is_final = after.sessions.all_old_rows(before.sessions, session => not session.is_closed)
    kept_closed_is_final = tx.keeps_rule("a closed session never changes", closed_is_final)
    proved require kept_closed_is_final
  }
}

// ## Sessions

pub fn State.session(self, name: Name) -> Session {
  @sessions.get(name) else fail Rejection.no_such_session
}

pub fn State.open_session(edit self, name: Name, session: Session) {
  if @sessions.has(name) { fail Rejection.session_exists }
  if @sessions.size() >= max_sessions { fail Rejection.too_many }
  @sessions.insert(name, session)
}

// Closing a session again does nothing, so it's safe to retry.
pub fn State.close_session(edit self, name: Name) {
  var session = @session(name)
  if session.is_closed { return }
  session.close()
  @sessions.put(name, session)
}
