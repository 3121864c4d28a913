part of verdicts

// ## Which stretches are listed

proof fn the_heaviest_pass(
  contest: Contest,
  found: [Stretch],
  counts: [Int],
  recipes: Int,
  first: Int,
) {
  require counts.size == found.size and 0 <= first <= found.size
  require every i, stretch in found { counts[i] == rivals(contest, found[i + 1..], stretch.weight) }
  require every i in first..counts.size {
    odds_against_luck * counts[i] * recipes < contest.swap_count()
  }

  require first == 0 or odds_against_luck * counts[first - 1] * recipes >= contest.swap_count()

  claim every i in 0..found.size { are_rare_from(i, contest, found, recipes) == (i >= first) }
  claim first == found.size or is_rare(contest, [], found[found.size - 1].weight, recipes)
}

// ## Swaps as the real tastings

// This is one step of the rule about luck, in src/luck.stet. `swapped` has the contest that each
// swap stands for, and `judgments` what it would get.
pub proof fn few_swapped_contests_are_different(
  real: Contest,
  recipes: RecipeCount,
  swapped: [Contest],
  judgments: [Judgment],
) {
  require swapped.size == real.swap_count() and judgments.size == swapped.size
  require every swap, contest in swapped {
    contest.is_swap_of(real, swap)
      and judge(contest, recipes) returns _
      and judgments[swap] == judge(contest, recipes)
  }

  claim 100 * judgments.count(judgment => judgment.verdict is :different) * recipes
    < 5 * swapped.size

  few_stand_out(real, recipes, swapped, judgments)
}

// A verdict of `different` has a stretch that's rare before anything is set aside.
spec fn Judgment.stands_out(self, contest: Contest, recipes: Int) -> Bool {
  @verdict is not :different or any stretch in @listed {
    is_rival(contest, no_swap, [], stretch.weight) and is_rare(contest, [], stretch.weight, recipes)
  }
}

// Whether every swap that's found different has a stretch whose weight is rare in the real
// tastings.
spec fn all_stand_out(real: Contest, recipes: Int, judgments: [Judgment]) -> Bool {
  every swap, judgment in judgments {
    judgment.verdict is not :different or any stretch in judgment.listed {
      is_rival(real, swap, [], stretch.weight) and is_rare(real, [], stretch.weight, recipes)
    }
  }
}

proof fn few_stand_out(
  real: Contest,
  recipes: RecipeCount,
  swapped: [Contest],
  judgments: [Judgment],
) {
  require swapped.size == real.swap_count() and judgments.size == swapped.size
  require every swap, contest in swapped {
    contest.is_swap_of(real, swap) and judgments[swap].stands_out(contest, recipes)
  }

  claim 100 * judgments.count(judgment => judgment.verdict is :different) * recipes
    < 5 * swapped.size

  prove every swap, judgment in judgments {
    every stretch in judgment.listed {
      rivals(swapped[swap], [], stretch.weight) == rivals(real, [], stretch.weight)
        and is_rival(swapped[swap], no_swap, [], stretch.weight)
          == is_rival(real, swap, [], stretch.weight)
    }
  } by {
    stretches.a_swap_keeps_the_rivals(swapped[swap], real, Swap(swap), [], stretch.weight)
  }

  prove all_stand_out(real, recipes, judgments)

  first = judgments.first_where(judgment => judgment.verdict is :different) else return
  if first.listed.first_where(each => is_rare(real, [], each.weight, recipes)) is some(stretch) {
    all_rival_the_lightest(real, recipes, judgments, 0, stretch.weight)
  }
}

// It goes through the swaps, and keeps the lightest of their rare weights. Every swap that's found
// different is a rival of that weight, which has few rivals.
proof fn all_rival_the_lightest(
  real: Contest,
  recipes: RecipeCount,
  judgments: [Judgment],
  done: Int,
  weight: Int,
) {
  decreases judgments.size - done
  require 0 <= done <= judgments.size and judgments.size == real.swap_count()
  require all_stand_out(real, recipes, judgments) and is_rare(real, [], weight, recipes)
  require every swap in 0..done {
    judgments[swap].verdict is not :different or is_rival(real, swap, [], weight)
  }

  claim 100 * judgments.count(judgment => judgment.verdict is :different) * recipes
    < 5 * judgments.size

  if done == judgments.size { return }

  next = judgments[done].listed.first_where(
    each => is_rival(real, done, [], each.weight) and is_rare(real, [], each.weight, recipes)
  )
  lightest = if next is some(stretch) { min(weight, stretch.weight) } else { weight }

  all_rival_the_lightest(real, recipes, judgments, done + 1, lightest)
}

// ## Naming the other recipe as the control

pub proof fn the_control_could_be_either(one: Contest, other: Contest, recipes: RecipeCount) {
  require other.is_mirror_of(one)

  claim if judge(one, recipes) returns ours {
    if judge(other, recipes) returns theirs { ours == theirs }
  }

  contests.a_mirror_keeps_tasters_and_threshold(one, other)
  stretches.a_mirror_keeps_the_stretches(one, other)
  found = stretches.find(one)
  prove every i, stretch in found {
    rivals(one, found[i + 1..], stretch.weight) == rivals(other, found[i + 1..], stretch.weight)
  } by {
    stretches.a_mirror_keeps_the_rivals(one, other, found[i + 1..], stretch.weight)
  }

  prove if stretches.count_rivals(one, found) returns ours {
    if stretches.count_rivals(other, found) returns theirs { ours == theirs }
  }
}
