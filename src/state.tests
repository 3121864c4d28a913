// These tests break each rule in `State.rules` on purpose, which the commands never do.
import ./fixtures { tasting }

fn serving(session: Name, taster: Name) -> Serving { Serving { session, taster, code: "417" } }

fn plan(sensation: Name = "sweet", code: Code = "417", recipe: Name = "classic") -> Session {
  Session(["crunchy", sensation], [sessions.Sample { code, recipe }])
}

// Returns whether the rules allow this edit, starting with the sessions "open" and "closed". Ann
// and Cy have tasted in both, and Bo hasn't yet.
fn is_allowed(make_edit: fn(edit State) fails Rejection) -> Bool {
  var before = State {}
  for name in [Name("open"), Name("closed")] {
    before.open_session(name, plan())
    before.enroll(name, ["ann", "bo", "cy"])
    for taster in [Name("ann"), Name("cy")] {
      before.add_tasting(serving(name, taster), tasting([(0, 0)], 9))
    }
  }

  before.close_session("closed")

  var after = copy before, tx = saved_state.fake_tx("", Moment.epoch())
  make_edit(edit after)
  saved_state.run_rules(before, after, edit tx)
  tx.broken_rule is none
}

test "a closed session can't be reopened or removed" {
  expect is_allowed(state => state.close_session("open"))
  expect not is_allowed(state => state.sessions.put("closed", plan()))
  expect not is_allowed(state => state.sessions.remove("closed"))
}

test "an open session can't be removed, or given other sensations, codes or recipes" {
  expect is_allowed(state => state.sessions.put("new", plan()))
  expect not is_allowed(state => state.sessions.remove("open"))

  var other = each(plan(sensation: "sour"), plan(code: "418"), plan(recipe: "light"))
  if each(false, true) { other.close() }
  expect not is_allowed(state => state.sessions.put("open", other))
}

test "a taster can't be removed, whether or not they've tasted" {
  key: (Name, Name) = (each("open", "closed"), each("ann", "bo"))
  expect not is_allowed(state => state.tasters.remove(key))
}

test "a closed session's tasters and tastings can't change" {
  session: Name = each("open", "closed")
  is_open = session == "open"
  expect is_allowed(state => state.tasters.put((session, "di"), Enrolled {})) == is_open
  expect is_allowed(state => state.tastings.remove(serving(session, "ann").key())) == is_open
  expect is_allowed(state => state.tastings.put(serving(session, "bo").key(), tasting([(0, 1)], 9)))
    == is_open
}

test "a tasting can't be overwritten" {
  expect not is_allowed(
    state => state.tastings.put(serving("open", "ann").key(), tasting([(0, 1)], 9))
  )
}

test "a tasting can't be saved where no report would find it" {
  stray = each(serving("open", "di"), Serving { ..serving("open", "bo"), code: "418" })
  expect not is_allowed(state => state.tastings.put(stray.key(), tasting([(0, 1)], 9)))
}

test "a change can't remove two tastings, or hide a removal by adding one" {
  (removes_another, adds_one) = each((true, false), (false, true), (true, true))
  expect not is_allowed(state => {
    state.discard_tasting(serving("open", "ann"))
    if removes_another { state.discard_tasting(serving("open", "cy")) }
    if adds_one {
      state.add_tasting(serving("open", "bo"), tasting([(0, 1)], 9))
    }
  })
}
