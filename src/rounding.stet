// The reports work in whole numbers, and round a figure only to print it.

pub fn rounded(dividend: Int, divisor: Int) -> Int {
  require dividend >= 0 and divisor > 0

  // It's the nearest whole number, and halves round up.
  claim -divisor < 2 * (result * divisor - dividend) <= divisor

  (2 * dividend + divisor) / (2 * divisor)
}
