// One taster's presses for one mouthful, and how they're stretched to the common length.
import server/store
import ./rejection { Rejection }
import ./terms { Elapsed, max_presses, moment_count, MomentIndex, SensationIndex }

pub data Press { at: Elapsed, sensation: SensationIndex }

// A mouthful that's still being chewed.
pub type Recording { pub readonly presses: List<Press> = [] }
  claim is_in_order(@presses)

// A whole mouthful. It runs from the first press to the stop, so it's never of zero length.
pub type Tasting { pub readonly presses: List<Press>, pub readonly stopped_at: Elapsed }
  claim @presses.size > 0 and @presses[0].at < @stopped_at
  claim is_in_order(@presses)

pub Tasting is store.Row

fn is_in_order(presses: [Press]) -> Bool { presses.map(press => press.at).is_sorted() }

pub fn Recording.new() -> Recording { Recording {} }

// There's room for another press, and none has come after this time.
pub spec fn Recording.can_add(self, at: Elapsed) -> Bool {
  @presses.size < max_presses and every press in @presses { press.at <= at }
}

// No press has come after this time, and something has been held for a while.
pub spec fn Recording.can_stop(self, at: Elapsed) -> Bool {
  (every press in @presses { press.at <= at }) and any press in @presses { press.at < at }
}

pub fn Recording.add(edit self, press: Press) {
  claim @presses == if succeeds { old @presses + [press] } else { old @presses }
  claim succeeds == (old self).can_add(press.at)

  if @presses.last() is some(last) and press.at < last.at { fail Rejection.out_of_order }
  if @presses.size >= max_presses { fail Rejection.too_many }
  @presses.push(press)
}

pub fn Recording.stop(self, at: Elapsed) -> Tasting {
  claim if succeeds { result.presses == @presses and result.stopped_at == at }
  claim succeeds == @can_stop(at)

  last = @presses.last() else fail Rejection.empty_tasting
  if at < last.at { fail Rejection.out_of_order }
  if at == @presses[0].at { fail Rejection.empty_tasting }
  Tasting { presses: @presses, stopped_at: at }
}

// Whether a press came no later than the middle of a moment. It compares two fractions of the
// mouthful, with no rounding.
pub spec fn Tasting.is_made_by(self, press: Press, moment: Int) -> Bool {
  start = @presses[0].at
  (press.at - start) * 2 * moment_count <= (2 * moment + 1) * (@stopped_at - start)
}

// The mouthful is cut into equal moments, and each has the sensation that was held at its middle.
pub fn Tasting.sensation_at(self, moment: MomentIndex) -> SensationIndex {
  // **One sensation at a time.** It's that of the last press that had been made by then.
  claim any i in 0..@presses.size {
    result == @presses[i].sensation
      and @is_made_by(@presses[i], moment)
      and every later in i + 1..@presses.size { not @is_made_by(@presses[later], moment) }
  }

  start = @presses[0].at
  middle = start + (2 * moment + 1) * (@stopped_at - start) / (2 * moment_count)
  made = @presses.partition_point(press => press.at <= middle)
  @presses[made - 1].sensation
}
