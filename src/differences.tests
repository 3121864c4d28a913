import ./fixtures { steady_tally }

// The textbook's formula, in floating point. The votes may be fractions.
fn z_score(votes: F64, m: F64, other_votes: F64, n: F64) -> F64 {
  pooled = (votes + other_votes) / (m + n)
  h = 1.0 / m + 1.0 / n
  (votes / m - other_votes / n - h / 2.0) / (pooled * (1.0 - pooled) * h).sqrt()
}

test "the test in whole numbers agrees with the textbook's, for every third of a vote" {
  (m, n) = each((1, 1), (1, 30), (4, 4), (12, 12), (9, 25), (25, 9), (500, 3))
  for thirds in 0..=3 * m {
    for other_thirds in 0..=3 * n {
      first = Share { weight: thirds * one_vote / 3, tasters: m }
      second = Share { weight: other_thirds * one_vote / 3, tasters: n }
      z = z_score(F64(thirds) / 3.0, F64(m), F64(other_thirds) / 3.0, F64(n))
      expect first.is_clearly_above(second) == (z > 1.96)
    }
  }
}

fn profile(groups: [(Int, SensationIndex)]) -> Profile { Profile(steady_tally(groups), 4) }

test "three tasters can't tell two recipes apart, but four can, and so can the largest panel" {
  expect leads(profile([(3, 0)]), profile([(3, 1)])).is_empty()

  tasters = each(4, 500)
  expect leads(profile([(tasters, 0)]), profile([(tasters, 1)]))
    == [Span { start: 0, end: 100, sensation: 0 }]
}

test "a clear gap isn't reported if the sensation is down to chance in both recipes" {
  even = profile([(10, 0), (10, 1), (10, 2), (10, 3)])
  without = profile([(14, 1), (13, 2), (13, 3)])
  expect share(even, 0, 0).is_clearly_above(share(without, 0, 0))
  expect leads(even, without).is_empty()
}

test "a recipe doesn't differ from itself, or from one that nobody tasted" {
  crunchy = profile([(12, 0)])
  expect leads(crunchy, crunchy).is_empty()
  expect leads(crunchy, profile([])).is_empty() and leads(profile([]), crunchy).is_empty()
}
