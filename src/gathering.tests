import ./fixtures { tasting }
import ./sessions { Sample, Session }
import ./state { Serving, State }
import ./tallies { one_vote }
import ./terms { SensationIndex }

test "a tally has each taster once, and nothing from another recipe or session" {
  samples = [("305", "classic"), ("417", "classic"), ("862", "light"), ("999", "classic")]
  plan = Session(["crunchy", "sweet", "salty"], samples.map(((code, recipe)) => Sample {
    code: Code(code),
    recipe: Name(recipe),
  }))

  var state = State()
  for session in [Name("crisps"), Name("crisps-2")] {
    state.apply(:open(session, plan))
    state.apply(:enroll(session, ["ann", "bo", "cy", "ann"]))
  }

  held: [(Name, Name, Code, SensationIndex)] = [
    ("crisps", "ann", "305", 0),
    ("crisps", "ann", "417", 0),
    ("crisps", "ann", "999", 1),
    ("crisps", "bo", "999", 1),
    ("crisps", "bo", "862", 2),
    ("crisps", "cy", "862", 2),
    ("crisps-2", "cy", "417", 2),
  ]
  for (session, taster, code, sensation) in held {
    state.apply(:add_tasting(Serving { session, taster, code }, tasting([(0, sensation)], 9)))
  }

  state.apply(:close("crisps"))
  panel = state.panel("crisps")
  found = tally(panel, panel.tasters(), state.session("crisps").codes_of("classic"))
  expect found.tasters == 2
  expect found.moments[0].weights[..3] == [one_vote * 2 / 3, one_vote * 4 / 3, 0]
}

test "a contest deals just those who tasted both recipes, those who differ first" {
  samples = [Sample { code: "100", recipe: "std" }, Sample { code: "200", recipe: "new" }]
  tasters = List.filled_by(27, i => Name("t{(i + 1).zero_pad(2)}"))
  var state = State()
  state.apply(:open("gum", Session(["minty", "sweet"], samples)))
  state.apply(:enroll("gum", tasters.reversed()))
  for taster in tasters {
    for code in [Code("100"), Code("200")] {
      if (taster == "t01" and code == "100") or (taster == "t03" and code == "200") { continue }
      is_sweet = code == "200" and taster[..] is "t01" | "t02" | "t15" | "t27"
      held = tasting([(0, if is_sweet { 1 } else { 0 })], 9)
      state.apply(:add_tasting(Serving { session: "gum", taster, code }, held))
    }
  }

  found = contest(state.panel("gum"), ["200"], ["100"], 2)
  expect found.tasters == 25 and found.threshold == 18
  expect found.groups.map(group => group.control.tasters) == [3, 2, 2, 2, 2, 2, 2, 2, 2, 2, 2, 2]
  expect found.groups[..3].all(group => group.recipe.weight(0, 1) == one_vote)
  expect found.groups[3..].all(group => group.recipe.weight(0, 1) == 0)
  expect dealing_order(state.panel("gum"), ["200"], ["100"])[..5]
    == ["t02", "t15", "t27", "t04", "t05"]
}
