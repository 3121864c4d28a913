// One taster's tastings of two recipes are paired first with first, and second with second, until
// one recipe's run out.
import ./tastings { Tasting }
import ./terms { average_scale, max_repeats, moment_count }

// A recipe's tastings once those of every pair are exchanged. Its unpaired ones stay.
pub spec fn swapped(own: [Tasting], other: [Tasting]) -> [Tasting] {
  claim result.size == own.size
  claim every i in 0..own.size {
    result[i] == if i < other.size { other[i] } else { own[i] }
  }

  paired = min(own.size, other.size)
  other[..paired] + own[paired..]
}

pub fn exchange(edit ours: List<Tasting>, edit theirs: List<Tasting>) {
  claim ours == swapped(old ours, old theirs) and theirs == swapped(old theirs, old ours)

  for i in 0..min(ours.size, theirs.size) { swap(edit ours[i], edit theirs[i]) }
}

// At how many moments the two have different sensations.
fn moments_apart(one: Tasting, other: Tasting) -> Int {
  claim result == range_list(0, moment_count)
    .count(moment => one.sensation_at(moment) != other.sensation_at(moment))

  var apart = 0
  for moment in 0..moment_count {
    if one.sensation_at(moment) != other.sensation_at(moment) { apart += 1 }
  }

  apart
}

spec fn total_apart(ours: [Tasting], theirs: [Tasting]) -> Int {
  range_list(0, min(ours.size, theirs.size)).sum(i => moments_apart(ours[i], theirs[i]))
}

// This specifies `distance`.
pub spec fn average_apart(ours: [Tasting], theirs: [Tasting]) -> Int {
  paired = min(ours.size, theirs.size)
  if paired == 0 { 0 } else { total_apart(ours, theirs) * average_scale / paired }
}

// Returns the average number of moments at which a pair differs, multiplied by `average_scale`.
pub fn distance(ours: [Tasting], theirs: [Tasting]) -> Int {
  require 1 <= min(ours.size, theirs.size) <= max_repeats

  claim result == average_apart(ours, theirs)
  claim result * min(ours.size, theirs.size) == total_apart(ours, theirs) * average_scale

  paired = min(ours.size, theirs.size)
  var total = 0
  for i in 0..paired { total += moments_apart(ours[i], theirs[i]) }

  prove average_scale / paired * paired == average_scale
  total * (average_scale / paired)
}

pub proof fn either_can_come_first(ours: [Tasting], theirs: [Tasting]) {
  claim average_apart(ours, theirs) == average_apart(theirs, ours)

  prove every i in 0..min(ours.size, theirs.size) {
    moments_apart(ours[i], theirs[i]) == moments_apart(theirs[i], ours[i])
  }

  prove total_apart(ours, theirs) == total_apart(theirs, ours)
}

pub proof fn a_swap_keeps_the_average_apart(ours: [Tasting], theirs: [Tasting]) {
  claim average_apart(swapped(ours, theirs), swapped(theirs, ours)) == average_apart(ours, theirs)

  prove total_apart(swapped(ours, theirs), swapped(theirs, ours)) == total_apart(theirs, ours)

  either_can_come_first(ours, theirs)
}
