import ./fixtures { tasting }

test "tasting again in the same way changes nothing" {
  mouthful = tasting([(0, 3), (40, 1), (90, 19)], 100)
  var once = Tally(), often = Tally()
  once.add_taster([mouthful])
  often.add_taster(List.filled(each(2..=max_repeats), mouthful))
  expect often == once
}

test "a taster whose tastings disagree splits their vote" {
  var tally = Tally()
  tally.add_taster([tasting([(0, 0)], 10), tasting([(0, 0)], 99), tasting([(0, 0), (5, 1)], 10)])
  tally.add_taster([tasting([(0, 2)], 10)])
  expect tally.tasters == 2
  expect tally.moments[49].weights[..3] == [one_vote, 0, one_vote]
  expect tally.moments[50].weights[..3] == [one_vote * 2 / 3, one_vote / 3, one_vote]
}
