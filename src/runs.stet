// Keeps track of the heaviest stretch in one sensation, as its moments are filled in one at a time
// and in any order. Each takes the same few steps, however long the stretches that it joins.
import ./terms { moment_count, MomentIndex }

// `sum` adds up the leads in `start..end`, so its sign says which recipe is ahead.
data Run { start: Int, end: Int, sum: Int }

// A lead is 0 where neither recipe is ahead, and where it hasn't been filled in. `ends` has each
// stretch at its first moment and at its last, and is out of date anywhere else.
pub type Runs { pub readonly leads: List<Int>, ends: List<Run>, pub readonly heaviest: Int }

pub fn Runs.new() -> Runs {
  Runs {
    leads: List.filled(moment_count, 0),
    ends: List.filled(moment_count, Run { start: 0, end: 0, sum: 0 }),
    heaviest: 0,
  }
}

pub fn Runs.fill(edit self, moment: MomentIndex, lead: Int) {
  require @leads[moment] == 0

  if lead == 0 { return }
  var run = Run { start: moment, end: moment + 1, sum: lead }
  if run.start > 0 and @leads[moment - 1].sign() == lead.sign() {
    run.start = @ends[moment - 1].start
    run.sum += @ends[moment - 1].sum
  }

  if run.end < moment_count and @leads[moment + 1].sign() == lead.sign() {
    run.end = @ends[moment + 1].end
    run.sum += @ends[moment + 1].sum
  }

  @leads[moment] = lead
  @ends[run.start] = run
  @ends[run.end - 1] = run
  @heaviest = max(@heaviest, run.sum.abs())
}
