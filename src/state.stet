// The stored data, and the rules that every change to it has to follow.
import server/saved_state
import server/store
import ./rejection { Rejection }
import ./sessions { Session }
import ./terms { Name }

const max_sessions = 10_000

pub type State { sessions: store.Table<Name, Session> = store.Table() }

pub State is store.Tables

pub const database = saved_state.Database<State>.new()

pub State is saved_state.Stored {
  fn rules(_before: State, _after: State, edit _tx: saved_state.Tx) {}
}

pub fn State.open_session(edit self, name: Name, session: Session) {
  if @sessions.has(name) { fail Rejection.session_exists }
  if @sessions.size() >= max_sessions { fail Rejection.too_many }
  @sessions.insert(name, session)
}
