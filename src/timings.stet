// How long a recipe's tasters waited before their first press, and how long their mouthfuls took.
import ./rounding { rounded }
import ./tallies { one_vote }
import ./tastings { Tasting }
import ./terms { Elapsed, max_repeats }

pub type Phase = wait | mouthful

pub fn length_of(tasting: Tasting, phase: Phase) -> Elapsed {
  first_press = tasting.presses[0].at
  match phase {
    :wait => first_press
    :mouthful => tasting.stopped_at - first_press
  }
}

// How long one phase took in each of one taster's tastings of a recipe.
pub type Lengths = List<Elapsed> where 1 <= it.size <= max_repeats

// These are in hundredths of a second, as they're printed.
pub data Figures { average: Int, shortest: Int, longest: Int }

const ms_per_hundredth = 10

// Each taster counts once in the average, however often they tasted.
pub fn figures(by_taster: [Lengths]) -> Figures {
  require not by_taster.is_empty()

  all = by_taster.flat_map(lengths => lengths)
  shortest = all.min() else panic("there's a tasting")
  longest = all.max() else panic("there's a tasting")
  total = by_taster.sum(lengths => own_average(lengths))
  Figures {
    average: rounded(total, by_taster.size * one_vote * ms_per_hundredth),
    shortest: rounded(shortest, ms_per_hundredth),
    longest: rounded(longest, ms_per_hundredth),
  }
}

// It's multiplied by one_vote, so that nothing is rounded.
fn own_average(lengths: Lengths) -> Int { lengths.sum() * (one_vote / lengths.size) }
