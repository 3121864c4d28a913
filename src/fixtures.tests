// Builds values for the other tests.
import ./contests { Contest, Group }
import ./sessions { Sample, Session }
import ./state { Serving, State }
import ./tallies { Tally }
import ./tastings { Press, Recording, Tasting }
import ./terms { Code, Elapsed, Name, SensationCount, SensationIndex }

// Each press is a time and a sensation.
pub fn tasting(presses: [(Elapsed, SensationIndex)], stopped_at: Elapsed) -> Tasting {
  var recording = Recording()
  for (at, sensation) in presses { recording.add(Press { at, sensation }) }
  recording.stop(stopped_at)
}

// Holds one sensation for the whole mouthful.
pub fn holding(sensation: SensationIndex) -> Tasting { tasting([(0, sensation)], 100) }

// Crunchy, and then bitter from this moment on. At 100 it never comes.
pub fn bitter_from(moment: Elapsed) -> Tasting { tasting([(0, 0), (moment, 2)], 100) }

pub data Tasted { taster: Name, code: Code, tasting: Tasting }

// Saves an open session, whose sensations are crunchy, sweet, bitter and salty. Each sample is a
// code and its recipe.
pub fn save_session(
  edit state: State,
  session: Name,
  samples: [(Code, Name)],
  tasters: [Name],
  tastings: [Tasted],
) {
  plan = Session(["crunchy", "sweet", "bitter", "salty"], samples.map(((code, recipe)) => Sample {
    code,
    recipe,
  }))

  state.apply(:open(session, plan))
  state.apply(:enroll(session, copy tasters))
  for each in tastings {
    state.apply(
      :add_tasting(Serving { session, taster: each.taster, code: each.code }, each.tasting)
    )
  }
}

// Each group is a number of tasters, and the sensation that they all hold for the whole mouthful.
pub fn steady_tally(groups: [(Int, SensationIndex)]) -> Tally {
  var tally = Tally()
  for (tasters, sensation) in groups {
    for _ in 0..tasters { tally.add_taster([holding(sensation)]) }
  }

  tally
}

// Each taster is a group of their own, with their presses for the recipe and then for the control.
// A press's time is its moment, if the first is at 0.
pub fn contest_of(
  tasters: [(List<(Elapsed, SensationIndex)>, List<(Elapsed, SensationIndex)>)],
  buttons: SensationCount,
) -> Contest {
  groups = tasters.map(((recipe, control)) => paired_group(lone_tally(recipe), lone_tally(control)))
  Contest(groups, buttons)
}

// With no tasting unpaired, a swap exchanges the two recipes' votes.
pub fn paired_group(recipe: Tally, control: Tally) -> Group {
  Group { recipe, control, swapped_recipe: control, swapped_control: recipe }
}

fn lone_tally(presses: [(Elapsed, SensationIndex)]) -> Tally {
  var tally = Tally()
  tally.add_taster([tasting(presses, 100)])
  tally
}
