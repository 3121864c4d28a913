// The reports work in whole numbers, and round a figure only to print it.

pub fn rounded(dividend: Int, divisor: Int) -> Int {
  require dividend >= 0 and divisor > 0

  // It's the nearest whole number, and halves round up.
  claim -divisor < 2 * (result * divisor - dividend) <= divisor

  (2 * dividend + divisor) / (2 * divisor)
}

// Adds a number of tenths, hundredths and so on to the text, so 813 with one place is "81.3".
pub inline fn add_with_places(edit text: Text, units: Int, places: Int) {
  require units >= 0 and 1 <= places <= 4

  claim text
    == old text
      + signed_decimal(units / 10.power(places))
      + "."
      + zero_padded(units % 10.power(places), places)

  one = 10.pow(places)
  text.add("{units / one}.")
  text.add_padded(units % one, places)
}

pub fn with_places(units: Int, places: Int) -> Text {
  var text = ""
  add_with_places(edit text, units, places)
  text
}

expect [with_places(813, 1), with_places(60_000, 2), with_places(5, 4)]
  == ["81.3", "600.00", "0.0005"]
