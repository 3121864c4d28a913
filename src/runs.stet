// Keeps track of the heaviest stretch in one sensation, as its moments are filled in one at a time
// and in any order. Each takes the same few steps, however long the stretches that it joins.
import ./terms { moment_count, MomentIndex }

part proofs/runs

// Which recipe is ahead at this moment, as 1 or -1, or else 0.
spec fn side_at(leads: [Int], moment: Int) -> Int { (leads.get(moment) else 0).sign() }

// Whether the same recipe is ahead throughout `start..end`.
pub spec fn is_run(leads: [Int], start: Int, end: Int) -> Bool {
  0 <= start <= end <= leads.size
    and ((every moment in start..end { leads[moment] > 0 })
      or every moment in start..end { leads[moment] < 0 })
}

// Whether either recipe has a stretch of at least this weight.
pub spec fn has_stretch(leads: [Int], weight: Int) -> Bool {
  any start in 0..=leads.size {
    any end in start..=leads.size {
      is_run(leads, start, end) and leads[start..end].sum().abs() >= weight
    }
  }
}

// `sum` adds up the leads in `start..end`, so its sign says which recipe is ahead.
data Run { start: Int, end: Int, sum: Int }

// A lead is 0 where neither recipe is ahead, and where it hasn't been filled in. `ends` has each
// stretch at its first moment and at its last, and is out of date anywhere else.
pub type Runs { pub readonly leads: List<Int>, ends: List<Run>, pub readonly heaviest: Int }
  claim @leads.size == moment_count and @ends.size == moment_count
  claim has_stretch(@leads, @heaviest) and not has_stretch(@leads, @heaviest + 1)
  claim are_up_to_date(@ends, @leads)

pub fn Runs.new() -> Runs {
  claim result.heaviest == 0 and every lead in result.leads { lead == 0 }

  proof nothing_is_heavy(List.filled(moment_count, 0))
  Runs {
    leads: List.filled(moment_count, 0),
    ends: List.filled(moment_count, Run { start: 0, end: 0, sum: 0 }),
    heaviest: 0,
  }
}

pub fn Runs.fill(edit self, moment: MomentIndex, lead: Int) {
  require @leads[moment] == 0

  claim @leads == (old @leads).with_item_at(moment, lead) and @heaviest >= old @heaviest

  if lead == 0 { return }
  var run = Run { start: moment, end: moment + 1, sum: lead }
  if run.start > 0 and @leads[moment - 1].sign() == lead.sign() {
    run.start = @ends[moment - 1].start
    run.sum += @ends[moment - 1].sum
  }

  if run.end < moment_count and @leads[moment + 1].sign() == lead.sign() {
    run.end = @ends[moment + 1].end
    run.sum += @ends[moment + 1].sum
  }

  proof joins(@leads, @ends, moment, lead, run)
  proof others_are_kept(@leads, @ends, moment, lead, run)
  proof only_the_new_run_is_heavier(@leads, moment, lead, run, @heaviest)
  @leads[moment] = lead
  @ends[run.start] = run
  @ends[run.end - 1] = run
  @heaviest = max(@heaviest, run.sum.abs())
}
