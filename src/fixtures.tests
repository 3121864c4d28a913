// Builds values for the other tests.
import ./tallies { Tally }
import ./tastings { Press, Recording, Tasting }
import ./terms { Elapsed, SensationIndex }

// Each press is a time and a sensation.
pub fn tasting(presses: [(Elapsed, SensationIndex)], stopped_at: Elapsed) -> Tasting {
  var recording = Recording()
  for (at, sensation) in presses { recording.add(Press { at, sensation }) }
  recording.stop(stopped_at)
}

// Each group is a number of tasters, and the sensation that they all hold for the whole mouthful.
pub fn steady_tally(groups: [(Int, SensationIndex)]) -> Tally {
  var tally = Tally()
  for (tasters, sensation) in groups {
    for _ in 0..tasters { tally.add_taster([tasting([(0, sensation)], 1)]) }
  }

  tally
}
