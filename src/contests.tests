import ./fixtures { paired_group, steady_tally }

// Each group's tasters hold one sensation throughout the recipe, and one throughout the control.
fn steady_contest(
  groups: [(Int, SensationIndex, SensationIndex)],
  buttons: SensationCount,
) -> Contest {
  tallies = groups.map(
    ((tasters, recipe, control)) => paired_group(
      steady_tally([(tasters, recipe)]),
      steady_tally([(tasters, control)]),
    )
  )

  Contest(tallies, buttons)
}

test "a recipe is ahead once its lead squared reaches the number of tasters" {
  (agreeing, lead) = each((6, 3 * one_vote), (7, 0))
  contest = steady_contest([(3, 0, 1), (agreeing, 0, 0)], 4)
  expect contest.lead(no_swap, 0, 0) == lead
}

test "a recipe is only ahead if its own votes reach the threshold" {
  (changing, lead) = each((9, 9 * one_vote), (8, 0))
  contest = steady_contest([(changing, 0, 1), (1, 2, 0), (19 - changing, 2, 2)], 4)
  expect contest.threshold.votes == 9
  expect contest.lead(no_swap, 0, 0) == max(lead - one_vote, 0)
  expect contest.lead(no_swap, 0, 1) == -lead
}

test "a swap exchanges the votes of just its groups" {
  contest = steady_contest([(1, 0, 1), (2, 0, 1), (8, 0, 1)], 4)
  expect contest.swap_count() == 8
  leads = List.filled_by(8, swap => contest.lead(Swap(swap), 99, 0) / one_vote)
  expect leads == [11, 9, 7, 5, -5, -7, -9, -11]
}

test "with no tasters there's one swap, and nobody is ahead" {
  contest = steady_contest([], 4)
  expect contest.swap_count() == 1 and contest.lead(no_swap, 0, 0) == 0
}
