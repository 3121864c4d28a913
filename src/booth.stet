// Carries out a booth's requests. The presses stay with the connection until the stop, and are then
// saved in one change, so a tasting that's cut short leaves nothing behind.
import ./protocol { BoothRequest }
import ./rejection { Rejection }
import ./saving
import ./state { database, Serving, State }
import ./tastings { Press, Recording }
import ./terms { Name, SensationIndex }

data Underway { serving: Serving, sensations: List<Name>, recording: Recording = Recording() }

pub type Booth { underway: Underway? = none }

pub fn Booth.new() -> Booth { Booth {} }

// Returns the reply, once any change is on disk.
pub fn Booth.respond(edit self, request: BoothRequest) -> Text {
  claim if succeeds and request is :start(serving) {
    @underway is some(underway)
      and underway.serving == serving
      and underway.recording.presses.is_empty()
  }

  // A press is added to the others, as the sensation that it names.
  claim if succeeds and request is :press(at, name) {
    old @underway is some(was)
      and was.sensations.find(name) is some(index)
      and @underway is some(now)
      and now.serving == was.serving
      and now.sensations == was.sensations
      and now.recording.presses
        == was.recording.presses + [Press { at, sensation: SensationIndex(index) }]
  }

  claim if request is :press(at, name) {
    succeeds
      == (old @underway is some(was) and was.sensations.has(name) and was.recording.can_add(at))
  }

  // Only a stop saves anything, and it saves just what was streamed.
  claim before saving.save(change) {
    request is :stop(at)
      and old @underway is some(underway)
      and change is :add_tasting(serving, tasting)
      and serving == underway.serving
      and tasting.presses == underway.recording.presses
      and tasting.stopped_at == at
  }

  claim if request is :stop(at) and old @underway is some(was) and was.recording.can_stop(at) {
    saving.save called
  }

  // It's only confirmed once it's on disk.
  claim if succeeds and request is :stop(_) { saving.save returned _ and @underway is none }

  match request {
    :start(serving) => @start(database.state(), serving)
    :press(at, name) => {
      edit underway = @underway else fail Rejection.not_started
      index = underway.sensations.find(name) else fail Rejection.no_such_sensation
      underway.recording.add(Press { at, sensation: SensationIndex(index) })
      "OK"
    }
    :stop(at) => {
      underway = @underway.take() else fail Rejection.not_started
      tasting = underway.recording.stop(at)
      saving.save(:add_tasting(underway.serving, tasting))
      "OK"
    }
  }
}

pub fn Booth.start(edit self, state: State, serving: Serving) -> Text {
  claim succeeds == state.awaits(serving)

  // It forgets whatever was pressed before, and the buttons are the session's own.
  claim if succeeds {
    @underway is some(underway)
      and underway.serving == serving
      and underway.recording.presses.is_empty()
      and underway.sensations == state.session(serving.session).sensations
  }

  state.check_can_taste(serving)
  sensations = state.session(serving.session).sensations
  @underway = Underway { serving, sensations }
  "OK {sensations.map(name => name[..]).join(",")}"
}

// Call this after any refusal. A booth may send its lines without waiting for the replies, and its
// stop would otherwise save a tasting with a press missing, or with another taster's presses.
pub fn Booth.abandon_tasting(edit self) { @underway = none }
