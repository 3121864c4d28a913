// Carries out the panel leader's requests.
import server/rules
import ./protocol { LeaderRequest }
import ./sessions { Session }
import ./state { database }

// Returns the reply, once any change is on disk.
pub fn respond(request: LeaderRequest) -> Text {
  match request {
    :open(name, sensations, samples) => {
      session = Session(sensations, samples)
      database.change(rules.no_caller(), (state, _) => state.open_session(name, session))
      "OK"
    }
  }
}
