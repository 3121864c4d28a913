// Whether a recipe really differs from the control, and in which stretches.
import ./contests { Contest, no_swap, Swap }
import ./stretches { is_rival, rivals, Stretch }

part proofs/verdicts

pub const max_recipes = 10

// How many recipes were named after the control.
pub type RecipeCount = Int where 1 <= it <= max_recipes

const odds_against_luck = 20  // The test is at the 5% level.

pub type Verdict = different | unclear | too_few

// The heaviest stretch's p is `p_swaps` out of all the contest's swaps.
pub data Judgment { verdict: Verdict, p_swaps: Int, listed: List<Stretch> }

// Whether a stretch of this weight has a p below 0.05.
spec fn is_rare(contest: Contest, aside: [Stretch], weight: Int, recipes: Int) -> Bool {
  100 * rivals(contest, aside, weight) * recipes < 5 * contest.swap_count()
}

// Whether this stretch and each heavier one is rare, once those that are heavier still are set
// aside.
spec fn are_rare_from(first: Int, contest: Contest, found: [Stretch], recipes: Int) -> Bool {
  opaque
  every i in max(first, 0)..found.size {
    is_rare(contest, found[i + 1..], found[i].weight, recipes)
  }
}

pub fn judge(contest: Contest, recipes: RecipeCount) -> Judgment {
  spec all = stretches.find(contest)

  claim every i, stretch in all {
    result.listed.has(stretch) == are_rare_from(i, contest, all, recipes)
  }

  claim every stretch in result.listed { all.has(stretch) and stretch.is_real(contest) }
  claim every i in 1..result.listed.size {
    result.listed[i - 1].span.is_before(result.listed[i].span)
  }

  claim result.p_swaps
    == if all.last() is some(heaviest) {
      min(rivals(contest, [], heaviest.weight) * recipes, contest.swap_count())
    } else {
      contest.swap_count()
    }

  claim (result.verdict is :different) == not result.listed.is_empty()
  claim (result.verdict is :too_few)
    == (result.listed.is_empty() and contest.tasters < 6 + [2, 4, 7].count(step => recipes >= step))
  claim result.stands_out(contest, recipes)

  found = stretches.find(contest)
  counts = stretches.count_rivals(contest, found)
  swaps = contest.swap_count()

  // Setting a stretch aside can only lower another's p. So going down from the heaviest, until one
  // fails, lists the same stretches as testing all of them in rounds.
  failed = counts.find_last_where(count => odds_against_luck * count * recipes >= swaps)
  first = (failed else -1) + 1
  listed = in_report_order(found, first)
  proof the_heaviest_pass(contest, found, counts, recipes, first)
  if not listed.is_empty() {
    proof stretches.the_real_tastings_are_a_rival(contest, found[found.size - 1])
  }

  verdict: Verdict = if not listed.is_empty() {
    :different
  } else if contest.tasters < fewest_tasters(recipes) {
    :too_few
  } else {
    :unclear
  }

  Judgment { verdict, p_swaps: min((counts.last() else swaps) * recipes, swaps), listed }
}

// Returns the stretches from `first` on, in the order of a comparison's lines.
fn in_report_order(found: [Stretch], first: Int) -> List<Stretch> {
  require 0 <= first <= found.size
  proved require stretches.are_apart(found)

  claim result.size == found.size - first and every stretch in result { found.has(stretch) }
  claim every i, stretch in found { result.has(stretch) == (i >= first) }
  claim every i in 1..result.size { result[i - 1].span.is_before(result[i].span) }

  found[first..].sorted_by(stretch => (stretch.span.start, stretch.span.sensation))
}

// With fewer, no p could be low enough, unless the recipes were tasted unequally often.
table fewest_tasters(recipes: RecipeCount) -> Int {
  1     => 6
  2..=3 => 7
  4..=6 => 8
  else  => 9
}
