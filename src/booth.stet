// Carries out a booth's requests. The presses stay with the connection until the stop, and are then
// saved in one change, so a tasting that's cut short leaves nothing behind.
import ./protocol { BoothRequest }
import ./rejection { Rejection }
import ./saving
import ./state { database, Serving }
import ./tastings { Press, Recording }
import ./terms { Name, SensationIndex }

data Underway { serving: Serving, sensations: List<Name>, recording: Recording = Recording() }

pub type Booth { underway: Underway? = none }

pub fn Booth.new() -> Booth { Booth {} }

// Returns the reply, once any change is on disk.
pub fn Booth.respond(edit self, request: BoothRequest) -> Text {
  match request {
    :start(serving) => {
      state = database.state()
      state.check_can_taste(serving)
      sensations = state.session(serving.session).sensations
      @underway = Underway { serving, sensations }
      "OK {sensations.map(name => name[..]).join(",")}"
    }
    :press(at, name) => {
      edit underway = @underway else fail Rejection.not_started
      index = underway.sensations.find(name) else fail Rejection.no_such_sensation
      underway.recording.add(Press { at, sensation: SensationIndex(index) })
      "OK"
    }
    :stop(at) => {
      underway = @underway.take() else fail Rejection.not_started
      tasting = underway.recording.stop(at)
      saving.save(:add_tasting(underway.serving, tasting))
      "OK"
    }
  }
}

// Call this after any refusal. A booth may send its lines without waiting for the replies, and its
// stop would otherwise save a tasting with a press missing, or with another taster's presses.
pub fn Booth.abandon_tasting(edit self) { @underway = none }
