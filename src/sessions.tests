fn sensations(count: Size) -> List<Name> { List.filled_by(count, i => Name("sensation-{i}")) }

// The samples take turns among the recipes.
fn samples(count: Size, recipes: Int) -> List<Sample> {
  List.filled_by(count, i => Sample { code: Code("{100 + i}"), recipe: Name("r{i % recipes}") })
}

test "a plan can reach each limit, but not pass it" {
  _ = Session(sensations(2), samples(1, 1))
  _ = Session(sensations(20), samples(200, 20))
  _ = Session(sensations(2), samples(16, 1))
  expect Session(sensations(1), samples(1, 1)) fails :too_few
  expect Session(sensations(2), samples(0, 1)) fails :too_few
  expect Session(sensations(21), samples(1, 1)) fails :too_many
  expect Session(sensations(2), samples(201, 20)) fails :too_many
  expect Session(sensations(2), samples(17, 1)) fails :too_many
}

test "a sensation or a code can't be listed twice" {
  expect Session(sensations(3) + sensations(1), samples(2, 2)) fails :duplicate

  clash = Sample { code: "100", recipe: "other" }
  expect Session(sensations(3), samples(2, 2) + [clash]) fails :duplicate
}
