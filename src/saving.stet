// The one way to save a change. It's outside state.stet so that it can't edit a table by itself.
import server/rules
import server/saved_state
import ./state { Change, database, State }

// Returns once the change is on disk.
pub fn save(change: Change) {
  claim before State.apply(_, applied) { applied == change }
  claim if succeeds {
    State.apply returned _ and saved_state.Database.change returned _
  }

  database.change(rules.no_caller(), (state, _) => state.apply(change))
}
