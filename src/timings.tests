import ./fixtures { tasting }

test "the wait ends at the first press, and the mouthful at the stop" {
  chewed = tasting([(500, 0), (5_500, 1)], 10_500)
  expect length_of(chewed, :wait) == 500 and length_of(chewed, :mouthful) == 10_000
}

test "a taster counts once in the average, but each of their tastings can be an extreme" {
  expect figures([[10_000, 10_000], [40_000]])
    == Figures { average: 2_500, shortest: 1_000, longest: 4_000 }
  expect figures([[40_000], [50_000, 1_000, 9_000]])
    == Figures { average: 3_000, shortest: 100, longest: 5_000 }
}

test "halves round up, and nothing is rounded before the end" {
  expect figures([[4], [5], [6]]) == Figures { average: 1, shortest: 0, longest: 1 }
  expect figures([[4, 5], [5]]).average == 0

  // These tasters' averages are a third and two thirds past a whole millisecond.
  expect figures([[4, 4, 5], [5, 6, 6]]).average == 1
}

test "the most tasters can all take an hour, as often as they may" {
  hours = Lengths(List.filled(each(1..=max_repeats), Elapsed(3_600_000)))
  expect figures(List.filled(500, hours))
    == Figures { average: 360_000, shortest: 360_000, longest: 360_000 }
}
