import ./fixtures { holding, save_session, Tasted }
import ./state { State }
import ./tallies { one_vote }

test "a tally has each taster once, and nothing from another recipe or session" {
  samples: [(Code, Name)] = [
    ("305", "classic"),
    ("417", "classic"),
    ("862", "light"),
    ("999", "classic"),
  ]
  tasters: [Name] = ["ann", "bo", "cy", "ann"]
  var state = State()
  save_session(edit state, "crisps", samples, tasters, [
    Tasted { taster: "ann", code: "305", tasting: holding(0) },
    Tasted { taster: "ann", code: "417", tasting: holding(0) },
    Tasted { taster: "ann", code: "999", tasting: holding(1) },
    Tasted { taster: "bo", code: "999", tasting: holding(1) },
    Tasted { taster: "bo", code: "862", tasting: holding(2) },
    Tasted { taster: "cy", code: "862", tasting: holding(2) },
  ])
  save_session(edit state, "crisps-2", samples, tasters, [
    Tasted { taster: "cy", code: "417", tasting: holding(2) },
  ])

  state.apply(:close("crisps"))
  panel = state.panel("crisps")
  found = tally(panel, panel.tasters(), state.session("crisps").codes_of("classic"))
  expect found.tasters == 2
  expect found.moments[0].weights[..3] == [one_vote * 2 / 3, one_vote * 4 / 3, 0]
}

test "a contest deals just those who tasted both recipes, those who differ first" {
  tasters = List.filled_by(27, i => Name("t{(i + 1).zero_pad(2)}"))
  var state = State(), tastings = List<Tasted>()
  for taster in tasters {
    in_new = if taster[..] is "t01" | "t02" | "t15" | "t27" { holding(1) } else { holding(0) }
    if taster != "t01" {
      tastings.push(Tasted { taster, code: "100", tasting: holding(0) })
    }

    if taster != "t03" {
      tastings.push(Tasted { taster, code: "200", tasting: in_new })
    }
  }

  save_session(edit state, "gum", [("100", "std"), ("200", "new")], tasters.reversed(), tastings)
  found = contest(state.panel("gum"), ["200"], ["100"], 2)
  expect found.tasters == 25 and found.threshold == 18
  expect found.groups.map(group => group.control.tasters) == [3, 2, 2, 2, 2, 2, 2, 2, 2, 2, 2, 2]
  expect found.groups[..3].all(group => group.recipe.weight(0, 1) == one_vote)
  expect found.groups[3..].all(group => group.recipe.weight(0, 1) == 0)
  expect dealing_order(state.panel("gum"), ["200"], ["100"])[..5]
    == ["t02", "t15", "t27", "t04", "t05"]
}
