// These tests break each rule in `State.rules` on purpose, which the commands never do.

fn plan() -> Session {
  Session(["crunchy", "sweet"], [sessions.Sample { code: "417", recipe: "classic" }])
}

// Returns whether the rules allow this edit, starting with the sessions "open" and "closed".
fn is_allowed(make_edit: fn(edit State) fails Rejection) -> Bool {
  var before = State {}
  for name in [Name("open"), Name("closed")] { before.open_session(name, plan()) }
  before.close_session("closed")

  var after = copy before, tx = saved_state.fake_tx("", Moment.epoch())
  make_edit(edit after)
  saved_state.run_rules(before, after, edit tx)
  tx.broken_rule is none
}

test "a closed session can't be reopened or removed" {
  expect is_allowed(state => state.close_session("open"))
  expect not is_allowed(state => state.sessions.put("closed", plan()))
  expect not is_allowed(state => state.sessions.remove("closed"))
}
