// Builds values for the other tests.
import ./tastings { Press, Recording, Tasting }
import ./terms { Elapsed, SensationIndex }

// Each press is a time and a sensation.
pub fn tasting(presses: [(Elapsed, SensationIndex)], stopped_at: Elapsed) -> Tasting {
  var recording = Recording()
  for (at, sensation) in presses { recording.add(Press { at, sensation }) }
  recording.stop(stopped_at)
}
