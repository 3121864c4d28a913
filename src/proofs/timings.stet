part of timings

// ## An average is between its extremes

proof fn average_is_between(by_taster: [Lengths], low: Int, high: Int) {
  require not by_taster.is_empty() and low >= 0
  require every lengths in by_taster {
    every length in lengths { low <= length <= high }
  }

  claim hundredths(low, 1) <= average_of(by_taster) <= hundredths(high, 1)

  prove every lengths in by_taster {
    low * average_scale <= scaled_average(lengths) <= high * average_scale
  }
}

// ## Tasting again

// A taster who tastes again, and takes their own average time, doesn't move the recipe's average.
pub proof fn tasting_again_adds_no_weight(
  before: [Lengths],
  after: [Lengths],
  keen: Size,
  again: Elapsed,
) {
  require keen < before.size and after.size == before.size
  require every i, lengths in before {
    after[i] == if i == keen { lengths + [again] } else { lengths }
  }

  require again * before[keen].size == before[keen].sum()

  claim figures(after).average == figures(before).average

  steady_average(before[keen], again)
  sums_move(before, after, lengths => scaled_average(lengths), 0)
}

proof fn sums_move<T: Exact>(before: [T], after: [T], f: fn(T) -> Int, step: Int) {
  require after.size == before.size and every i, item in before { f(after[i]) == f(item) + step }

  claim after.sum(f) == before.sum(f) + step * before.size

  if not before.is_empty() {
    sums_move(before[..before.size - 1], after[..after.size - 1], f, step)
  }
}

proof fn steady_average(lengths: Lengths, average: Int) {
  require lengths.sum() == average * lengths.size

  claim scaled_average(lengths) == average * average_scale
}

// ## A later start

// Whether the two have the same tasters and tastings, but every press and stop is a second later.
pub spec fn is_a_second_later(late: Panel, early: Panel) -> Bool {
  late.tasters() == early.tasters() and every taster: Name {
    every code: Code {
      match (late.saved(taster, code), early.saved(taster, code)) {
        (some(now), some(was)) => now.stopped_at == was.stopped_at + 1_000
          and now.presses.size == was.presses.size
          and every i, press in was.presses { now.presses[i].at == press.at + 1_000 }
        (now, was) => now is none and was is none
      }
    }
  }
}

// Each wait figure is then a second longer, and the mouthful figures are the same.
pub proof fn a_delay_only_lengthens_the_wait(
  early: Panel,
  late: Panel,
  codes: [Code],
  phase: Phase,
) {
  require is_a_second_later(late, early)

  spec gain = if phase is :wait { 100 } else { 0 }
  claim if gather(early, codes, phase) returns before {
    if gather(late, codes, phase) returns after {
      after.size == before.size
        and if not before.is_empty() {
          (was, now) = (figures(before), figures(after))
          now.average == was.average + gain
            and now.shortest == was.shortest + gain
            and now.longest == was.longest + gain
        }
    }
  }

  seconds = if phase is :wait { 1 } else { 0 }
  prove every taster in early.tasters() {
    times_tasted(late, codes, taster) == times_tasted(early, codes, taster)
  }

  prove every taster in early.tasters() {
    is_longer_by(
      saved_lengths(late, codes, taster, phase),
      saved_lengths(early, codes, taster, phase),
      seconds,
    )
  } by {
    own_lengths_move(early, late, codes, taster, phase)
  }

  if gather(early, codes, phase) returns before {
    if gather(late, codes, phase) returns after {
      if not before.is_empty() { figures_move_together(before, after, seconds) }
    }
  }
}

spec fn is_longer_by(later: [Elapsed], earlier: [Elapsed], seconds: Int) -> Bool {
  later.size == earlier.size and every i, length in earlier { later[i] == length + 1_000 * seconds }
}

spec fn are_longer_by(later: [Lengths], earlier: [Lengths], seconds: Int) -> Bool {
  later.size == earlier.size
    and every i, lengths in earlier { is_longer_by(later[i], lengths, seconds) }
}

pub proof fn figures_move_together(earlier: [Lengths], later: [Lengths], seconds: Size) {
  require not earlier.is_empty() and are_longer_by(later, earlier, seconds)

  claim figures(later).average == figures(earlier).average + 100 * seconds
  claim figures(later).shortest == figures(earlier).shortest + 100 * seconds
  claim figures(later).longest == figures(earlier).longest + 100 * seconds

  average_moves(earlier, later, seconds)
}

proof fn own_lengths_move(early: Panel, late: Panel, codes: [Code], taster: Name, phase: Phase) {
  require is_a_second_later(late, early)

  claim is_longer_by(
    saved_lengths(late, codes, taster, phase),
    saved_lengths(early, codes, taster, phase),
    if phase is :wait { 1 } else { 0 },
  )

  if not codes.is_empty() {
    own_lengths_move(early, late, codes[..codes.size - 1], taster, phase)
  }
}

proof fn average_moves(earlier: [Lengths], later: [Lengths], seconds: Size) {
  require not earlier.is_empty() and are_longer_by(later, earlier, seconds)

  claim average_of(later) == average_of(earlier) + 100 * seconds

  prove every i, lengths in earlier {
    scaled_average(later[i]) == scaled_average(lengths) + 1_000 * seconds * average_scale
  } by {
    own_average_moves(lengths, later[i], 1_000 * seconds)
  }

  sums_move(earlier, later, lengths => scaled_average(lengths), 1_000 * seconds * average_scale)
  rounding_keeps_seconds(
    earlier.sum(lengths => scaled_average(lengths)),
    earlier.size * average_scale,
    seconds,
  )
}

proof fn own_average_moves(earlier: Lengths, later: Lengths, ms: Int) {
  require later.size == earlier.size and every i, length in earlier { later[i] == length + ms }

  claim scaled_average(later) == scaled_average(earlier) + ms * average_scale
}

proof fn rounding_keeps_seconds(ms: Int, divisor: Int, seconds: Size) {
  require ms >= 0 and divisor > 0

  claim hundredths(ms + 1_000 * seconds * divisor, divisor)
    == hundredths(ms, divisor) + 100 * seconds
}
