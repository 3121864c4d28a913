part of contests

spec fn Cell.is_made_from(
  self,
  groups: [Group],
  moment: MomentIndex,
  sensation: SensationIndex,
) -> Bool {
  @total == groups.sum(
    group => group.recipe.weight(moment, sensation) + group.control.weight(moment, sensation)
  )
    and every i in 0..max_groups {
      @leads[i]
        == if i < groups.size {
          groups[i].recipe.weight(moment, sensation) - groups[i].control.weight(moment, sensation)
        } else {
          0
        }
    }
}

spec fn Cell.lead_of_first(self, groups: Int, swap: Int) -> Int {
  if not (0 < groups <= max_groups) { return 0 }
  lead = @leads[groups - 1]
  @lead_of_first(groups - 1, swap) + if is_swapped(swap, groups - 1) { -lead } else { lead }
}

proof fn cell_has_the_votes(
  contest: Contest,
  swap: Int,
  moment: MomentIndex,
  sensation: SensationIndex,
) {
  cell = contest.cells[sensation][moment]
  ours = votes(contest.groups_after(swap), moment, sensation).0
  theirs = votes(contest.groups_after(swap), moment, sensation).1

  claim ours >= 0 and theirs >= 0
  claim cell.total == ours + theirs and cell.lead_of_first(max_groups, swap) == ours - theirs

  first_groups_add_up(cell, contest, max_groups, swap, moment, sensation)
}

proof fn first_groups_add_up(
  cell: Cell,
  contest: Contest,
  count: Int,
  swap: Int,
  moment: MomentIndex,
  sensation: SensationIndex,
) {
  decreases count

  groups = contest.groups

  require cell.is_made_from(groups, moment, sensation) and 0 <= count <= max_groups

  done = min(count, groups.size)
  ours = votes(contest.groups_after(swap)[..done], moment, sensation).0
  theirs = votes(contest.groups_after(swap)[..done], moment, sensation).1

  claim ours >= 0 and theirs >= 0 and cell.lead_of_first(count, swap) == ours - theirs
  claim ours + theirs == groups[..done].sum(
    group => group.recipe.weight(moment, sensation) + group.control.weight(moment, sensation)
  )

  if count == 0 { return }
  first_groups_add_up(cell, contest, count - 1, swap, moment, sensation)
  if count <= groups.size {
    (before, last) = (
      votes(contest.groups_after(swap)[..count - 1], moment, sensation),
      contest.groups_after(swap)[count - 1],
    )

    // The last group adds its own votes, whichever way round they are.
    prove ours == before.0 + last.recipe.weight(moment, sensation)
      and theirs == before.1 + last.control.weight(moment, sensation)
  }
}

// Swapping all the other groups only changes which recipe is ahead.
pub proof fn the_opposite_swap_mirrors(
  contest: Contest,
  swap: Int,
  moment: MomentIndex,
  sensation: SensationIndex,
) {
  require 0 <= swap < contest.swap_count()

  opposite = contest.swap_count() - 1 - swap

  claim contest.lead_after(opposite, moment, sensation)
    == -contest.lead_after(swap, moment, sensation)

  prove every i in 0..contest.groups.size { is_swapped(opposite, i) != is_swapped(swap, i) } by {
    bits_are_opposite(swap, contest.groups.size, i)
  }

  (one, other) = (contest.groups_after(swap), contest.groups_after(opposite))

  prove other.map(group => group.recipe.weight(moment, sensation))
    == one.map(group => group.control.weight(moment, sensation))
  prove other.map(group => group.control.weight(moment, sensation))
    == one.map(group => group.recipe.weight(moment, sensation))
  (ours, theirs) = votes(one, moment, sensation)
  prove votes(contest.groups_after(opposite), moment, sensation) == (theirs, ours)
}

proof fn bits_are_opposite(swap: Swap, groups: Int, i: Int) {
  require 0 <= i < groups <= max_groups and swap < 1 << groups

  claim is_swapped((1 << groups) - 1 - swap, i) != is_swapped(swap, i)
}

pub proof fn a_swap_keeps_the_panel(swapped: Contest, real: Contest, first: Int) {
  require swapped.is_swap_of(real, first)

  claim swapped.tasters == real.tasters and swapped.threshold == real.threshold
}

// One swap after another is the swap of the groups that are in just one of them.
pub proof fn swaps_combine(
  swapped: Contest,
  real: Contest,
  first: Swap,
  second: Swap,
  moment: MomentIndex,
  sensation: SensationIndex,
) {
  require swapped.is_swap_of(real, first)

  claim swapped.lead_after(second, moment, sensation)
    == real.lead_after(first ^ second, moment, sensation)

  a_swap_keeps_the_panel(swapped, real, first)
  prove every i in 0..max_groups {
    is_swapped(first ^ second, i) == (is_swapped(first, i) != is_swapped(second, i))
  }

  prove every i in 0..real.groups.size {
    swapped.groups[i].after(is_swapped(second, i))
      == real.groups[i].after(is_swapped(first ^ second, i))
  }

  prove swapped.groups_after(second) == real.groups_after(first ^ second)
}

pub proof fn no_swap_changes_nothing(contest: Contest) {
  claim contest.groups_after(no_swap) == contest.groups
}

pub proof fn an_exchange_mirrors(
  one: Contest,
  other: Contest,
  moment: MomentIndex,
  sensation: SensationIndex,
) {
  require other.is_swap_of(one, one.swap_count() - 1)

  claim other.lead_after(no_swap, moment, sensation) == -one.lead_after(no_swap, moment, sensation)

  swaps_combine(other, one, Swap(one.swap_count() - 1), no_swap, moment, sensation)
  the_opposite_swap_mirrors(one, no_swap, moment, sensation)
}

pub proof fn the_last_swap_has_every_group(contest: Contest) {
  all = contest.swap_count() - 1

  claim contest.groups_after(all) == contest.groups.map(group => group.after(true))

  prove every i in 0..contest.groups.size { is_swapped(all, i) } by {
    bits_are_opposite(no_swap, contest.groups.size, i)
  }
}
