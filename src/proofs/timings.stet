part of timings

proof fn average_is_between(by_taster: [Lengths], low: Int, high: Int) {
  require not by_taster.is_empty() and low >= 0
  require every lengths in by_taster {
    every length in lengths { low <= length <= high }
  }

  claim hundredths(low, 1) <= average_of(by_taster) <= hundredths(high, 1)

  prove every lengths in by_taster { low * one_vote <= scaled_average(lengths) <= high * one_vote }
}

proof fn steady_average(lengths: Lengths, average: Int) {
  require lengths.sum() == average * lengths.size

  claim scaled_average(lengths) == average * one_vote
}

proof fn average_moves(earlier: [Lengths], later: [Lengths], seconds: Size) {
  require not earlier.is_empty() and are_longer_by(later, earlier, seconds)

  claim average_of(later) == average_of(earlier) + 100 * seconds

  prove every i, lengths in earlier {
    scaled_average(later[i]) == scaled_average(lengths) + 1_000 * seconds * one_vote
  } by {
    own_average_moves(lengths, later[i], 1_000 * seconds)
  }

  sums_move(earlier, later, lengths => scaled_average(lengths), 1_000 * seconds * one_vote)
  rounding_keeps_seconds(
    earlier.sum(lengths => scaled_average(lengths)),
    earlier.size * one_vote,
    seconds,
  )
}

proof fn own_average_moves(earlier: Lengths, later: Lengths, ms: Int) {
  require later.size == earlier.size and every i, length in earlier { later[i] == length + ms }

  claim scaled_average(later) == scaled_average(earlier) + ms * one_vote
}

proof fn rounding_keeps_seconds(ms: Int, divisor: Int, seconds: Size) {
  require ms >= 0 and divisor > 0

  claim hundredths(ms + 1_000 * seconds * divisor, divisor)
    == hundredths(ms, divisor) + 100 * seconds
}

proof fn sums_move<T: Exact>(before: [T], after: [T], f: fn(T) -> Int, step: Int) {
  require after.size == before.size and every i, item in before { f(after[i]) == f(item) + step }

  claim after.sum(f) == before.sum(f) + step * before.size

  if not before.is_empty() {
    sums_move(before[..before.size - 1], after[..after.size - 1], f, step)
  }
}
