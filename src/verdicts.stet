// Whether a recipe really differs from the control, and in which stretches.
import ./contests { Contest }
import ./stretches { Stretch }

pub const max_recipes = 10

// How many recipes were named after the control.
pub type RecipeCount = Int where 1 <= it <= max_recipes

const odds_against_luck = 20  // The test is at the 5% level.

pub type Verdict = different | unclear | too_few

// The heaviest stretch's p is `p_swaps` out of all the contest's swaps.
pub data Judgment { verdict: Verdict, p_swaps: Int, listed: List<Stretch> }

pub fn judge(contest: Contest, recipes: RecipeCount) -> Judgment {
  found = stretches.find(contest)
  rivals = stretches.count_rivals(contest, found)
  swaps = contest.swap_count()

  // Setting a stretch aside can only lower another's p. So going down from the heaviest, until one
  // fails, lists the same stretches as testing all of them in rounds.
  failed = rivals.find_last_where(count => odds_against_luck * count * recipes >= swaps)
  listed = found[(failed else -1) + 1..]
  verdict: Verdict = if not listed.is_empty() {
    :different
  } else if contest.tasters < fewest_tasters(recipes) {
    :too_few
  } else {
    :unclear
  }

  Judgment {
    verdict,
    p_swaps: min((rivals.last() else swaps) * recipes, swaps),
    listed: listed.sorted_by(stretch => (stretch.span.start, stretch.span.sensation)),
  }
}

// With fewer, no p could be low enough.
table fewest_tasters(recipes: RecipeCount) -> Int {
  1     => 6
  2..=3 => 7
  4..=6 => 8
  else  => 9
}
