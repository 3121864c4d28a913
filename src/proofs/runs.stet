part of runs

// Whether this is the whole of the stretch that has this moment.
spec fn Run.is_stretch_at(self, leads: [Int], moment: Int) -> Bool {
  side = side_at(leads, moment)
  0 <= @start <= moment < @end <= leads.size
    and side != 0
    and (every each in @start..@end { leads[each].sign() == side })
    and side_at(leads, @start - 1) != side
    and side_at(leads, @end) != side
    and @sum == leads[@start..@end].sum()
}

spec fn is_an_end(leads: [Int], moment: Int) -> Bool {
  side = side_at(leads, moment)
  side != 0 and (side_at(leads, moment - 1) != side or side_at(leads, moment + 1) != side)
}

spec fn are_up_to_date(ends: [Run], leads: [Int]) -> Bool {
  every moment in 0..ends.size {
    if is_an_end(leads, moment) { ends[moment].is_stretch_at(leads, moment) }
  }
}

proof fn nothing_is_heavy(leads: [Int]) {
  require every lead in leads { lead == 0 }

  claim has_stretch(leads, 0) and not has_stretch(leads, 1)
}

proof fn joins(leads: [Int], ends: [Run], moment: Int, lead: Int, run: Run) {
  require 0 <= moment < leads.size and ends.size == leads.size and leads[moment] == 0 and lead != 0
  require are_up_to_date(ends, leads)

  joins_left = side_at(leads, moment - 1) == lead.sign()
  joins_right = side_at(leads, moment + 1) == lead.sign()

  require run.start == if joins_left { ends[moment - 1].start } else { moment }
  require run.end == if joins_right { ends[moment + 1].end } else { moment + 1 }
  require run.sum
    == lead
      + (if joins_left { ends[moment - 1].sum } else { 0 })
      + (if joins_right { ends[moment + 1].sum } else { 0 })

  claim run.is_stretch_at(leads.with_item_at(moment, lead), moment)

  if joins_left { prove is_an_end(leads, moment - 1) }

  prove run.sum == leads[run.start..moment].sum() + lead + leads[moment + 1..run.end].sum()
}

proof fn others_are_kept(leads: [Int], ends: [Run], moment: Int, lead: Int, run: Run) {
  require 0 <= moment < leads.size and ends.size == leads.size and leads[moment] == 0

  after = leads.with_item_at(moment, lead)

  require are_up_to_date(ends, leads) and run.is_stretch_at(after, moment)

  updated = ends.with_item_at(run.start, run).with_item_at(run.end - 1, run)

  claim are_up_to_date(updated, after)

  prove every each in 0..ends.size {
    if is_an_end(after, each) { updated[each].is_stretch_at(after, each) }
  } by {
    if each < run.start or each >= run.end {
      one_is_kept(leads, moment, lead, run, ends[each], each)
    }
  }
}

proof fn one_is_kept(leads: [Int], moment: Int, lead: Int, run: Run, other: Run, at: Int) {
  require 0 <= moment < leads.size and leads[moment] == 0

  after = leads.with_item_at(moment, lead)

  require run.is_stretch_at(after, moment) and other.is_stretch_at(leads, at)
  require at < run.start or at >= run.end

  claim other.is_stretch_at(after, at)
}

proof fn only_the_new_run_is_heavier(
  leads: [Int],
  moment: Int,
  lead: Int,
  run: Run,
  heaviest: Int,
) {
  require 0 <= moment < leads.size and leads[moment] == 0

  after = leads.with_item_at(moment, lead)

  require run.is_stretch_at(after, moment)
  require has_stretch(leads, heaviest) and not has_stretch(leads, heaviest + 1)

  weight = max(heaviest, run.sum.abs())

  claim has_stretch(after, weight) and not has_stretch(after, weight + 1)

  prove is_run(after, run.start, run.end)

  prove every start in 0..=leads.size {
    every end in start..=leads.size {
      if is_run(after, start, end) { after[start..end].sum().abs() <= weight }
    }
  } by {
    if start <= moment < end { a_part_is_lighter(after, run.start, start, end, run.end) }
  }
}

proof fn a_part_is_lighter(leads: [Int], first: Int, start: Int, end: Int, last: Int) {
  require first <= start <= end <= last and is_run(leads, first, last)

  claim leads[start..end].sum().abs() <= leads[first..last].sum().abs()
}
