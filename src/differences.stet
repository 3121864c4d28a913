// Where two recipes part ways.
import ./profiles { Profile }
import ./spans { Span }
import ./tallies { one_vote }
import ./terms { MomentIndex, SensationIndex }

// 1.96 squared, in ten-thousandths, for a two-sided test at the 5% level.
const critical_z_squared = 38_416

// A sensation's weight at one moment, and the number of tasters who could have given it.
data Share { weight: Int, tasters: Int }

// The test for two proportions, with Yates's correction. If p and q are the shares, m and n the
// numbers of tasters, s the share of both groups together, and h = 1/m + 1/n, it asks whether
//
//     p - q - h/2 > 1.96 * sqrt(s * (1 - s) * h)
//
// Both sides are squared and multiplied out, so that nothing is rounded.
fn Share.is_clearly_above(self, other: Share) -> Bool {
  tasters = i128(@tasters) + other.tasters
  chosen = i128(@weight) + other.weight
  not_chosen = tasters * one_vote - chosen
  gap = 2 * (i128(@weight) * other.tasters - i128(other.weight) * @tasters) - tasters * one_vote
  gap > 0
    and 10_000 * gap * gap * tasters
      > 4 * critical_z_squared * chosen * not_chosen * @tasters * other.tasters
}

fn share(profile: Profile, moment: MomentIndex, sensation: SensationIndex) -> Share {
  Share { weight: profile.weight(moment, sensation), tasters: profile.tally.tasters }
}

// Returns the spans in which a sensation is chosen more in one recipe than in the other.
pub fn leads(leader: Profile, other: Profile) -> List<Span> {
  // A difference never reports a sensation that's down to chance, or names the wrong recipe.
  claim every span in result {
    every moment in span.start..span.end {
      leader.clears_chance(moment, span.sensation)
        and leader.weight(moment, span.sensation) * other.tally.tasters
          > other.weight(moment, span.sensation) * leader.tally.tasters
    }
  }

  claim spans.are_whole_and_in_order(result)

  spans.find((moment, sensation) => {
    leader.clears_chance(moment, sensation)
      and share(leader, moment, sensation).is_clearly_above(share(other, moment, sensation))
  })
}
