// The reports work in whole numbers, and round a figure only to print it.

pub fn rounded(dividend: Int, divisor: Int) -> Int {
  require dividend >= 0 and divisor > 0

  // It's the nearest whole number, and halves round up.
  claim -divisor < 2 * (result * divisor - dividend) <= divisor

  (2 * dividend + divisor) / (2 * divisor)
}

// Prints a number of tenths, hundredths and so on, so 813 with one place is "81.3".
pub fn with_places(units: Int, places: Int) -> Text {
  require units >= 0 and 1 <= places <= 4

  claim result
    == signed_decimal(units / 10.power(places))
      + "."
      + zero_padded(units % 10.power(places), places)

  one = 10.pow(places)
  "{units / one}.{(units % one).zero_pad(places)}"
}

expect [with_places(813, 1), with_places(60_000, 2), with_places(5, 4)]
  == ["81.3", "600.00", "0.0005"]
