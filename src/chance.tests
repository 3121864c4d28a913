// These are the published tables for the duo-trio and triangle tests, which ask the same question
// of two and of three choices.
test "the threshold matches the standard tables" {
  for (tasters, needed) in [(5, 5), (10, 9), (12, 10), (20, 15), (30, 20), (60, 37), (100, 59)] {
    expect Threshold(TasterCount(tasters), 2).votes == needed
  }

  for (tasters, needed) in [(3, 3), (6, 5), (12, 8), (30, 15), (48, 22), (60, 27), (100, 42)] {
    expect Threshold(TasterCount(tasters), 3).votes == needed
  }
}

test "a panel that's too small can't beat chance" {
  expect Threshold(0, 8).votes == 1
  expect Threshold(1, 20).votes == 2
  expect Threshold(2, 4).votes == 3
  expect Threshold(4, 2).votes == 5
}

test "the largest panel has a threshold" {
  expect Threshold(500, 2).votes == 269
  expect Threshold(500, 20).votes == 34
}
