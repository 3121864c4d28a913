// How long a recipe's tasters waited before their first press, and how long their mouthfuls took.
import ./gathering { has_tasted, repeats_of, saved_repeats, times_tasted }
import ./rounding { rounded }
import ./state { Panel }
import ./tastings { Tasting }
import ./terms { average_scale, Code, Elapsed, max_repeats, Name }

part proofs/timings

pub type Phase = wait | mouthful

pub fn length_of(tasting: Tasting, phase: Phase) -> Elapsed {
  // The wait ends at the earliest press, and the mouthful is the rest of the tasting.
  spec boundary = if phase is :wait { result } else { tasting.stopped_at - result }
  claim any press in tasting.presses { press.at == boundary }
  claim every press in tasting.presses { press.at >= boundary }

  first_press = tasting.presses[0].at
  match phase {
    :wait => first_press
    :mouthful => tasting.stopped_at - first_press
  }
}

// How long one phase took in each of one taster's tastings of a recipe.
pub type Lengths = List<Elapsed> where 1 <= it.size <= max_repeats

spec fn saved_lengths(panel: Panel, codes: [Code], taster: Name, phase: Phase) -> [Elapsed] {
  saved_repeats(panel, codes, taster).map(tasting => length_of(tasting, phase))
}

// `codes` are the recipe's.
pub fn gather(panel: Panel, codes: [Code], phase: Phase) -> List<Lengths> {
  // Each taster of the recipe comes once, with each of their saved tastings of it.
  spec counted = panel.tasters().filter(taster => times_tasted(panel, codes, taster) > 0)
  claim result.size == counted.size and every i, taster in counted {
    result[i] == saved_lengths(panel, codes, taster, phase)
      and result[i].size == times_tasted(panel, codes, taster)
  }

  panel.tasters()
    .filter(taster => has_tasted(panel, codes, taster))
    .map(taster => Lengths(repeats_of(panel, codes, taster).map(each => length_of(each, phase))))
}

// These are in hundredths of a second, as they're printed.
pub data Figures { average: Int, shortest: Int, longest: Int }

const ms_per_hundredth = 10

// The nearest hundredth of a second to this many milliseconds over the divisor. Halves round up.
spec fn hundredths(ms: Int, divisor: Int) -> Int {
  if divisor > 0 { (ms + 5 * divisor) / (10 * divisor) } else { 0 }
}

// A taster's average, multiplied by average_scale.
spec fn scaled_average(lengths: Lengths) -> Int {
  claim result * lengths.size == lengths.sum() * average_scale

  lengths.sum() * average_scale / lengths.size
}

spec fn average_of(by_taster: [Lengths]) -> Int {
  hundredths(by_taster.sum(lengths => scaled_average(lengths)), by_taster.size * average_scale)
}

pub fn figures(by_taster: [Lengths]) -> Figures {
  require not by_taster.is_empty()

  // **No extra weight.** Each taster counts once in the average, however often they tasted.
  claim result.average == average_of(by_taster)

  claim every lengths in by_taster {
    every length in lengths { result.shortest <= hundredths(length, 1) <= result.longest }
  }

  claim any lengths in by_taster {
    any length in lengths { hundredths(length, 1) == result.shortest }
  }

  claim any lengths in by_taster {
    any length in lengths { hundredths(length, 1) == result.longest }
  }

  claim result.shortest <= result.average <= result.longest

  all = by_taster.flat_map(lengths => lengths)
  shortest = all.min() else panic("there's a tasting")
  longest = all.max() else panic("there's a tasting")
  total = by_taster.sum(lengths => own_average(lengths))
  proof average_is_between(by_taster, shortest, longest)
  Figures {
    average: rounded(total, by_taster.size * average_scale * ms_per_hundredth),
    shortest: rounded(shortest, ms_per_hundredth),
    longest: rounded(longest, ms_per_hundredth),
  }
}

// It's multiplied by average_scale, so that nothing is rounded.
fn own_average(lengths: Lengths) -> Int {
  claim result == scaled_average(lengths)

  lengths.sum() * (average_scale / lengths.size)
}
