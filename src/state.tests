// These tests break each rule in `State.rules` on purpose, which the commands never do.
import ./fixtures { tasting }

fn serving(session: Name, taster: Name) -> Serving { Serving { session, taster, code: "417" } }

fn plan() -> Session {
  Session(["crunchy", "sweet"], [sessions.Sample { code: "417", recipe: "classic" }])
}

// Returns whether the rules allow this edit, starting with the sessions "open" and "closed". Ann
// has tasted in both.
fn is_allowed(make_edit: fn(edit State) fails Rejection) -> Bool {
  var before = State {}
  for name in [Name("open"), Name("closed")] {
    before.open_session(name, plan())
    before.enroll(name, ["ann"])
    before.add_tasting(serving(name, "ann"), tasting([(0, 0)], 9))
  }

  before.close_session("closed")

  var after = copy before, tx = saved_state.fake_tx("", Moment.epoch())
  make_edit(edit after)
  saved_state.run_rules(before, after, edit tx)
  tx.broken_rule is none
}

test "a closed session can't be reopened or removed" {
  expect is_allowed(state => state.close_session("open"))
  expect not is_allowed(state => state.sessions.put("closed", plan()))
  expect not is_allowed(state => state.sessions.remove("closed"))
}

test "a closed session's tasters and tastings can't change" {
  session: Name = each("open", "closed")
  is_open = session == "open"
  expect is_allowed(state => state.tasters.remove((session, "ann"))) == is_open
  expect is_allowed(state => state.tastings.remove(serving(session, "ann").key())) == is_open
  expect is_allowed(state => state.tastings.put(serving(session, "bo").key(), tasting([(0, 1)], 9)))
    == is_open
}

test "a tasting can't be overwritten" {
  expect not is_allowed(
    state => state.tastings.put(serving("open", "ann").key(), tasting([(0, 1)], 9))
  )
}
