// Builds values for the other tests.
import ./contests { Contest, Group }
import ./tallies { Tally }
import ./tastings { Press, Recording, Tasting }
import ./terms { Elapsed, SensationCount, SensationIndex }

// Each press is a time and a sensation.
pub fn tasting(presses: [(Elapsed, SensationIndex)], stopped_at: Elapsed) -> Tasting {
  var recording = Recording()
  for (at, sensation) in presses { recording.add(Press { at, sensation }) }
  recording.stop(stopped_at)
}

// Each group is a number of tasters, and the sensation that they all hold for the whole mouthful.
pub fn steady_tally(groups: [(Int, SensationIndex)]) -> Tally {
  var tally = Tally()
  for (tasters, sensation) in groups {
    for _ in 0..tasters { tally.add_taster([tasting([(0, sensation)], 1)]) }
  }

  tally
}

// Each taster is a group of their own, with their presses for the recipe and then for the control.
// A press's time is its moment, if the first is at 0.
pub fn contest_of(
  tasters: [(List<(Elapsed, SensationIndex)>, List<(Elapsed, SensationIndex)>)],
  buttons: SensationCount,
) -> Contest {
  groups = tasters.map(((recipe, control)) => paired_group(lone_tally(recipe), lone_tally(control)))
  Contest(groups, buttons)
}

// With no tasting unpaired, a swap exchanges the two recipes' votes.
pub fn paired_group(recipe: Tally, control: Tally) -> Group {
  Group { recipe, control, swapped_recipe: control, swapped_control: recipe }
}

fn lone_tally(presses: [(Elapsed, SensationIndex)]) -> Tally {
  var tally = Tally()
  tally.add_taster([tasting(presses, 100)])
  tally
}
