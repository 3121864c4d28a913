import ./fixtures { holding, save_session, Tasted, tasting }
import ./state { State }

test "tasting again in the same way changes nothing" {
  mouthful = tasting([(0, 3), (40, 1), (90, 19)], 100)
  var once = Tally(), often = Tally()
  once.add_taster([mouthful])
  often.add_taster(List.filled(each(2..=max_repeats), mouthful))
  expect often == once
}

test "a taster whose tastings disagree splits their vote" {
  var tally = Tally()
  tally.add_taster([tasting([(0, 0)], 10), tasting([(0, 0)], 99), tasting([(0, 0), (5, 1)], 10)])
  tally.add_taster([tasting([(0, 2)], 10)])
  expect tally.tasters == 2
  expect tally.moments[49].weights[..3] == [one_vote, 0, one_vote]
  expect tally.moments[50].weights[..3] == [one_vote * 2 / 3, one_vote / 3, one_vote]
}

test "a tally has each taster once, and nothing from another recipe or session" {
  samples: [(Code, Name)] = [
    ("305", "classic"),
    ("417", "classic"),
    ("862", "light"),
    ("999", "classic"),
  ]
  tasters: [Name] = ["ann", "bo", "cy", "ann"]
  var state = State()
  save_session(edit state, "crisps", samples, tasters, [
    Tasted { taster: "ann", code: "305", tasting: holding(0) },
    Tasted { taster: "ann", code: "417", tasting: holding(0) },
    Tasted { taster: "ann", code: "999", tasting: holding(1) },
    Tasted { taster: "bo", code: "999", tasting: holding(1) },
    Tasted { taster: "bo", code: "862", tasting: holding(2) },
    Tasted { taster: "cy", code: "862", tasting: holding(2) },
  ])
  save_session(edit state, "crisps-2", samples, tasters, [
    Tasted { taster: "cy", code: "417", tasting: holding(2) },
  ])

  state.apply(:close("crisps"))
  panel = state.panel("crisps")
  found = gather(panel, panel.tasters(), state.session("crisps").codes_of("classic"))
  expect found.tasters == 2
  expect found.moments[0].weights[..3] == [one_vote * 2 / 3, one_vote * 4 / 3, 0]
}
