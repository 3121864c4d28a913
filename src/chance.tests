// These are the published tables for the duo-trio and triangle tests, which ask the same question
// of two and of three choices.
test "the threshold matches the standard tables" {
  for (tasters, needed) in [(5, 5), (10, 9), (12, 10), (20, 15), (30, 20), (60, 37), (100, 59)] {
    expect threshold(TasterCount(tasters), 2) == needed
  }

  for (tasters, needed) in [(3, 3), (6, 5), (12, 8), (30, 15), (48, 22), (60, 27), (100, 42)] {
    expect threshold(TasterCount(tasters), 3) == needed
  }
}

test "a panel that's too small can't beat chance" {
  expect threshold(0, 8) == 1
  expect threshold(1, 20) == 2
  expect threshold(2, 4) == 3
  expect threshold(4, 2) == 5
}

test "the largest panel has a threshold" {
  expect threshold(500, 2) == 269
  expect threshold(500, 20) == 34
}
