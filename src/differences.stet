// Where two recipes part ways.
import ./profiles { Profile }
import ./spans { Span }
import ./tallies { one_vote }
import ./terms { max_sensations, moment_count, MomentIndex, SensationIndex }

// 1.96 squared, in ten-thousandths, for a two-sided test at the 5% level.
const critical_z_squared = 38_416

// A sensation's weight at one moment, and the number of tasters who could have given it.
data Share { weight: Int, tasters: Int }

// The same test in its other usual form, as chi-squared with Yates's correction. The two rows of
// the table are the recipes: `a` and `c` are the weight for a sensation, and `b` and `d` the rest.
//
//     ad - bc > n/2   and   n * (ad - bc - n/2)^2 / ((a + b)(c + d)(a + c)(b + d)) > 3.8416
spec fn is_significant(a: Int, b: Int, c: Int, d: Int) -> Bool {
  n = a + b + c + d
  twice_excess = 2 * (a * d - b * c) - n * one_vote
  margins = (a + b) * (c + d) * (a + c) * (b + d)
  twice_excess > 0 and 10_000 * n * twice_excess * twice_excess > 38_416 * 4 * margins * one_vote
}

spec fn Share.is_significantly_above(self, other: Share) -> Bool {
  is_significant(
    @weight,
    @tasters * one_vote - @weight,
    other.weight,
    other.tasters * one_vote - other.weight,
  )
}

// The test for two proportions, with Yates's correction. If p and q are the shares, m and n the
// numbers of tasters, s the share of both groups together, and h = 1/m + 1/n, it asks whether
//
//     p - q - h/2 > 1.96 * sqrt(s * (1 - s) * h)
//
// Both sides are squared and multiplied out, so that nothing is rounded.
fn Share.is_clearly_above(self, other: Share) -> Bool {
  claim result == @is_significantly_above(other)

  tasters = i128(@tasters) + other.tasters
  chosen = i128(@weight) + other.weight
  not_chosen = tasters * one_vote - chosen
  gap = 2 * (i128(@weight) * other.tasters - i128(other.weight) * @tasters) - tasters * one_vote
  gap > 0
    and 10_000 * gap * gap * tasters
      > 4 * critical_z_squared * chosen * not_chosen * @tasters * other.tasters
}

fn share(profile: Profile, moment: MomentIndex, sensation: SensationIndex) -> Share {
  Share { weight: profile.weight(moment, sensation), tasters: profile.tally.tasters }
}

pub spec fn is_ahead(
  recipe: Profile,
  other: Profile,
  moment: MomentIndex,
  sensation: SensationIndex,
) -> Bool {
  ours = recipe.weight(moment, sensation)
  theirs = other.weight(moment, sensation)
  recipe.clears_chance(moment, sensation)
    and is_significant(
      ours,
      recipe.tally.tasters * one_vote - ours,
      theirs,
      other.tally.tasters * one_vote - theirs,
    )
}

// Returns the spans in which a sensation is chosen more in one recipe than in the other.
pub fn leads(recipe: Profile, other: Profile) -> List<Span> {
  // **Differences.** They're just the moments at which a sensation clears chance in this recipe,
  // and its share is significantly higher than in the other.
  claim every moment in 0..moment_count {
    every sensation in 0..max_sensations {
      spans.is_covered(result, moment, sensation) == is_ahead(recipe, other, moment, sensation)
    }
  }

  // A difference never reports a sensation that's down to chance, or names the wrong recipe.
  claim every span in result {
    every moment in span.start..span.end {
      recipe.clears_chance(moment, span.sensation)
        and recipe.weight(moment, span.sensation) * other.tally.tasters
          > other.weight(moment, span.sensation) * recipe.tally.tasters
    }
  }

  claim spans.are_whole_and_in_order(result)

  spans.find((moment, sensation) => {
    recipe.clears_chance(moment, sensation)
      and share(recipe, moment, sensation).is_clearly_above(share(other, moment, sensation))
  })
}

// Whatever the formula says, one panel never tells two recipes apart by three votes or fewer.
pub proof fn a_small_gap_is_never_a_difference(tasters: Int, ours: Int, theirs: Int) {
  all = tasters * one_vote

  require 0 <= ours <= all and 0 <= theirs <= all and ours - theirs <= 3 * one_vote

  claim not is_significant(ours, all - ours, theirs, all - theirs)

  gap = ours - theirs
  excess = gap - one_vote
  if excess <= 0 { return }

  // The margins grow at least as fast as the gap does, so this bounds the whole statistic.
  prove 3 * excess * excess <= 4 * one_vote * gap
}

// But a gap between all of four or more tasters and none of them is always significant.
pub proof fn all_against_none_is_a_difference(tasters: Int) {
  require tasters >= 4

  claim is_significant(tasters * one_vote, 0, 0, tasters * one_vote)
}
