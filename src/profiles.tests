import ./fixtures { steady_tally, tasting }

fn throughout(sensation: SensationIndex) -> Span { Span { start: 0, end: 100, sensation } }

// With eight buttons, twelve tasters need five votes.
fn profile(groups: [(Int, SensationIndex)]) -> Profile { Profile(steady_tally(groups), 8) }

test "the leading sensation isn't reported unless it reaches the threshold" {
  expect profile([(4, 0), (3, 1), (3, 2), (2, 3)]).sequence().is_empty()
  expect profile([(5, 0), (3, 1), (3, 2), (1, 3)]).sequence() == [throughout(0)]
}

test "a runner-up can clear chance without dominating" {
  found = profile([(5, 0), (6, 7), (1, 2)])
  expect found.sensations_at(0) == [7, 0]
  expect found.sequence() == [throughout(7)]
}

test "sensations that tie both dominate" {
  expect profile([(6, 3), (6, 1)]).sequence() == [throughout(1), throughout(3)]
}

test "a fraction of a vote short isn't enough" {
  var tally = steady_tally([(4, 0), (4, 1), (3, 2)])
  tally.add_taster(List.filled(15, tasting([(0, 0)], 1)) + [tasting([(0, 3)], 1)])
  expect Profile(tally, 8).sequence().is_empty()
}

test "nothing is reported from no tasters, or from one however often they taste" {
  var tally = Tally()
  if each(false, true) { tally.add_taster(List.filled(16, tasting([(0, 0)], 1))) }
  expect Profile(tally, SensationCount(each(2..=20))).sequence().is_empty()
}
