type Lead = Int where -3 <= it <= 3
type Near = Int where 0 <= it < 10

test "the heaviest stretch is the same as a fresh search finds" (
  fills: [(Near, Lead)],
  is_late: Bool,
) {
  var runs = Runs()
  for (near, lead) in fills {
    moment = if is_late { 90 + near } else { near }
    if runs.leads[moment] == 0 { runs.fill(moment, lead) }
    weights = runs.leads.chunks_by(each => each.sign()).map(stretch => stretch.sum().abs())
    expect weights.max() == runs.heaviest
  }
}

test "a moment joins the stretches on both sides, but only those of the same recipe" {
  (middle, heaviest) = each((1, 8), (-1, 4), (-5, 5), (0, 4))
  var runs = Runs()
  runs.fill(4, 3)
  runs.fill(6, 4)
  runs.fill(5, middle)
  expect runs.heaviest == heaviest
}
