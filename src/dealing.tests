import ./fixtures { holding, save_session, Tasted }
import ./state { State }
import ./tallies { one_vote }

test "a contest deals just those who tasted both recipes, those who differ first" {
  tasters = List.filled_by(27, i => Name("t{(i + 1).zero_pad(2)}"))
  var state = State(), tastings = List<Tasted>()
  for taster in tasters {
    in_new = if taster[..] is "t01" | "t02" | "t15" | "t27" { holding(1) } else { holding(0) }
    if taster != "t01" {
      tastings.push(Tasted { taster, code: "100", tasting: holding(0) })
    }

    if taster != "t03" {
      tastings.push(Tasted { taster, code: "200", tasting: in_new })
    }
  }

  save_session(edit state, "gum", [("100", "std"), ("200", "new")], tasters.reversed(), tastings)
  found = contest(state.panel("gum"), ["200"], ["100"], 2)
  expect found.tasters == 25 and found.threshold.votes == 18
  expect found.groups.map(group => group.control.tasters) == [3, 2, 2, 2, 2, 2, 2, 2, 2, 2, 2, 2]
  expect found.groups[..3].all(group => group.recipe.weight(0, 1) == one_vote)
  expect found.groups[3..].all(group => group.recipe.weight(0, 1) == 0)
  expect dealing_order(state.panel("gum"), ["200"], ["100"])[..5]
    == ["t02", "t15", "t27", "t04", "t05"]
}
