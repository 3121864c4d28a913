import ./fixtures { tasting }
import ./sessions { Sample, Session }
import ./state { Serving, State }
import ./terms { SensationIndex }

test "a tally has each taster once, and nothing from another recipe or session" {
  samples = [("305", "classic"), ("417", "classic"), ("862", "light"), ("999", "classic")]
  plan = Session(["crunchy", "sweet", "salty"], samples.map(((code, recipe)) => Sample {
    code: Code(code),
    recipe: Name(recipe),
  }))

  var state = State()
  for session in [Name("crisps"), Name("crisps-2")] {
    state.apply(:open(session, plan))
    state.apply(:enroll(session, ["ann", "bo", "cy", "ann"]))
  }

  held: [(Name, Name, Code, SensationIndex)] = [
    ("crisps", "ann", "305", 0),
    ("crisps", "ann", "417", 0),
    ("crisps", "ann", "999", 1),
    ("crisps", "bo", "999", 1),
    ("crisps", "bo", "862", 2),
    ("crisps", "cy", "862", 2),
    ("crisps-2", "cy", "417", 2),
  ]
  for (session, taster, code, sensation) in held {
    state.apply(:add_tasting(Serving { session, taster, code }, tasting([(0, sensation)], 9)))
  }

  state.apply(:close("crisps"))
  found = tally(state.panel("crisps"), state.session("crisps").codes_of("classic"))
  expect found.tasters == 2
  expect found.moments[0].weights[..3] == [one_vote * 2 / 3, one_vote * 4 / 3, 0]
}
