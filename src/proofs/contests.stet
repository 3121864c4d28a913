part of contests

spec fn Cell.is_made_from(self, weights: [GroupWeight]) -> Bool {
  @votes == weights.sum(each => each.real)
    and @most == weights.sum(each => max(each.real, each.swapped))
    and every i in 0..max_groups {
      @gains[i] == if i < weights.size { weights[i].swapped - weights[i].real } else { 0 }
    }
}

spec fn recipe_weights(
  groups: [Group],
  moment: MomentIndex,
  sensation: SensationIndex,
) -> [GroupWeight] {
  groups.map(group => GroupWeight {
    real: group.recipe.weight(moment, sensation),
    swapped: group.swapped_recipe.weight(moment, sensation),
  })
}

spec fn control_weights(
  groups: [Group],
  moment: MomentIndex,
  sensation: SensationIndex,
) -> [GroupWeight] {
  groups.map(group => GroupWeight {
    real: group.control.weight(moment, sensation),
    swapped: group.swapped_control.weight(moment, sensation),
  })
}

spec fn are_made_from(
  cells: Cells,
  groups: [Group],
  moment: MomentIndex,
  sensation: SensationIndex,
) -> Bool {
  cells.recipe.is_made_from(recipe_weights(groups, moment, sensation))
    and cells.control.is_made_from(control_weights(groups, moment, sensation))
}

spec fn Cell.gain_of_first(self, groups: Int, swap: Int) -> Int {
  if not (0 < groups <= max_groups) { return 0 }
  @gain_of_first(groups - 1, swap)
    + if is_swapped(swap, groups - 1) { @gains[groups - 1] } else { 0 }
}

proof fn cells_have_the_votes(
  contest: Contest,
  swap: Int,
  moment: MomentIndex,
  sensation: SensationIndex,
) {
  recipe = contest.cells[sensation][moment].recipe
  control = contest.cells[sensation][moment].control
  ours = votes(contest.groups_after(swap), moment, sensation).recipe
  theirs = votes(contest.groups_after(swap), moment, sensation).control

  claim ours == recipe.votes + recipe.gain_of_first(max_groups, swap) and ours <= recipe.most
  claim theirs == control.votes + control.gain_of_first(max_groups, swap) and theirs <= control.most

  after = contest.groups_after(swap)
  first_groups_add_up(
    recipe,
    recipe_weights(contest.groups, moment, sensation),
    after.map(group => group.recipe.weight(moment, sensation)),
    max_groups,
    swap,
  )
  first_groups_add_up(
    control,
    control_weights(contest.groups, moment, sensation),
    after.map(group => group.control.weight(moment, sensation)),
    max_groups,
    swap,
  )
}

// `after` has each group's votes after the swap.
proof fn first_groups_add_up(
  cell: Cell,
  weights: [GroupWeight],
  after: [Int],
  count: Int,
  swap: Int,
) {
  decreases count
  require cell.is_made_from(weights) and 0 <= count <= max_groups
  require after.size == weights.size and every i, each in weights {
    after[i] == if is_swapped(swap, i) { each.swapped } else { each.real }
  }

  done = min(count, weights.size)

  claim after[..done].sum()
    == weights[..done].sum(each => each.real) + cell.gain_of_first(count, swap)
  claim after[..done].sum() <= weights[..done].sum(each => max(each.real, each.swapped))

  if count > 0 { first_groups_add_up(cell, weights, after, count - 1, swap) }
}

pub proof fn a_swap_keeps_tasters_and_threshold(swapped: Contest, real: Contest, first: Int) {
  require swapped.is_swap_of(real, first)

  claim swapped.tasters == real.tasters and swapped.threshold == real.threshold
}

// One swap after another is the swap of the groups that are in just one of them.
pub proof fn swaps_combine(
  swapped: Contest,
  real: Contest,
  first: Swap,
  second: Swap,
  moment: MomentIndex,
  sensation: SensationIndex,
) {
  require swapped.is_swap_of(real, first)

  claim swapped.lead_after(second, moment, sensation)
    == real.lead_after(first ^ second, moment, sensation)

  a_swap_keeps_tasters_and_threshold(swapped, real, first)
  prove every i in 0..max_groups {
    is_swapped(first ^ second, i) == (is_swapped(first, i) != is_swapped(second, i))
  }

  prove every i in 0..real.groups.size {
    swapped.groups[i].after(is_swapped(second, i))
      == real.groups[i].after(is_swapped(first ^ second, i))
  }

  prove swapped.groups_after(second) == real.groups_after(first ^ second)
}

pub proof fn no_swap_changes_nothing(contest: Contest) {
  claim contest.groups_after(no_swap) == contest.groups
}

pub proof fn a_mirror_keeps_tasters_and_threshold(one: Contest, other: Contest) {
  require other.is_mirror_of(one)

  claim other.tasters == one.tasters and other.threshold == one.threshold
}

// Naming the other recipe as the control only changes which is ahead, in every swap.
pub proof fn a_mirror_negates_the_lead(
  one: Contest,
  other: Contest,
  swap: Int,
  moment: MomentIndex,
  sensation: SensationIndex,
) {
  require other.is_mirror_of(one)

  claim other.lead_after(swap, moment, sensation) == -one.lead_after(swap, moment, sensation)

  a_mirror_keeps_tasters_and_threshold(one, other)
  (first, second) = (one.groups_after(swap), other.groups_after(swap))
  prove second.map(group => group.recipe.weight(moment, sensation))
    == first.map(group => group.control.weight(moment, sensation))
  prove second.map(group => group.control.weight(moment, sensation))
    == first.map(group => group.recipe.weight(moment, sensation))
  totals = votes(first, moment, sensation)
  prove votes(second, moment, sensation)
    == Totals { recipe: totals.control, control: totals.recipe }
}
