part of verdicts

proof fn the_heaviest_pass(
  contest: Contest,
  found: [Stretch],
  counts: [Int],
  recipes: Int,
  first: Int,
) {
  require counts.size == found.size and 0 <= first <= found.size
  require every i, stretch in found { counts[i] == rivals(contest, found[i + 1..], stretch.weight) }
  require every i in first..counts.size {
    odds_against_luck * counts[i] * recipes < contest.swap_count()
  }

  require first == 0 or odds_against_luck * counts[first - 1] * recipes >= contest.swap_count()

  claim every i in 0..found.size { are_rare_from(i, contest, found, recipes) == (i >= first) }
  claim first == found.size or is_rare(contest, [], found[found.size - 1].weight, recipes)
}

// A verdict of `different` has a stretch that's rare before anything is set aside.
spec fn Judgment.stands_out(self, contest: Contest, recipes: Int) -> Bool {
  @verdict is not :different or any stretch in @listed {
    is_rival(contest, no_swap, [], stretch.weight) and is_rare(contest, [], stretch.weight, recipes)
  }
}

// Whether every swap that's found different has a stretch whose weight is rare in the real
// tastings.
spec fn all_stand_out(real: Contest, recipes: Int, judgments: [Judgment]) -> Bool {
  every swap, judgment in judgments {
    judgment.verdict is not :different or any stretch in judgment.listed {
      is_rival(real, swap, [], stretch.weight) and is_rare(real, [], stretch.weight, recipes)
    }
  }
}

proof fn few_stand_out(
  real: Contest,
  recipes: RecipeCount,
  panels: [Contest],
  judgments: [Judgment],
) {
  require panels.size == real.swap_count() and judgments.size == panels.size
  require every swap, panel in panels {
    panel.is_swap_of(real, swap) and judgments[swap].stands_out(panel, recipes)
  }

  claim 100 * judgments.count(judgment => judgment.verdict is :different) * recipes
    < 5 * panels.size

  prove every swap, judgment in judgments {
    every stretch in judgment.listed {
      rivals(panels[swap], [], stretch.weight) == rivals(real, [], stretch.weight)
        and is_rival(panels[swap], no_swap, [], stretch.weight)
          == is_rival(real, swap, [], stretch.weight)
    }
  } by {
    stretches.a_swap_keeps_the_rivals(panels[swap], real, Swap(swap), [], stretch.weight)
  }

  prove all_stand_out(real, recipes, judgments)

  first = judgments.first_where(judgment => judgment.verdict is :different) else return
  if first.listed.first_where(each => is_rare(real, [], each.weight, recipes)) is some(stretch) {
    all_rival_the_lightest(real, recipes, judgments, 0, stretch.weight)
  }
}

// It goes through the swaps, and keeps the lightest of their rare weights. Every swap that's found
// different is a rival of that weight, which has few rivals.
proof fn all_rival_the_lightest(
  real: Contest,
  recipes: RecipeCount,
  judgments: [Judgment],
  done: Int,
  weight: Int,
) {
  decreases judgments.size - done
  require 0 <= done <= judgments.size and judgments.size == real.swap_count()
  require all_stand_out(real, recipes, judgments) and is_rare(real, [], weight, recipes)
  require every swap in 0..done {
    judgments[swap].verdict is not :different or is_rival(real, swap, [], weight)
  }

  claim 100 * judgments.count(judgment => judgment.verdict is :different) * recipes
    < 5 * judgments.size

  if done == judgments.size { return }

  next = judgments[done].listed.first_where(
    each => is_rival(real, done, [], each.weight) and is_rare(real, [], each.weight, recipes)
  )
  lightest = if next is some(stretch) { min(weight, stretch.weight) } else { weight }

  all_rival_the_lightest(real, recipes, judgments, done + 1, lightest)
}
