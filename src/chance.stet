// The chance threshold: how many tasters have to agree on a sensation before it's unlikely that
// they were pressing buttons at random. This is the exact binomial test, in whole numbers.
import big { Nat }
import ./terms { SensationCount, TasterCount }

const odds_against_chance = 20  // The test is at the 5% level.

// Of all the ways for each taster to press one button, those in which at least `agreeing` of them
// press a given one. The last taster either presses it, or presses one of the others.
spec fn ways(tasters: Int, buttons: Int, agreeing: Int) -> Int {
  if tasters <= 0 {
    return if agreeing <= 0 { 1 } else { 0 }
  }

  ways(tasters - 1, buttons, max(agreeing - 1, 0))
    + (buttons - 1) * ways(tasters - 1, buttons, agreeing)
}

// Whether random pressing gives that much agreement less than 5% of the time.
pub spec fn is_unlikely(tasters: Int, buttons: Int, agreeing: Int) -> Bool {
  odds_against_chance * ways(tasters, buttons, agreeing) < ways(tasters, buttons, 0)
}

// `votes` is the fewest of these tasters whose agreement beats chance. If the panel is too small
// for any agreement to do that, it's one more than there are.
pub type Threshold {
  pub readonly tasters: TasterCount,
  pub readonly buttons: SensationCount,
  pub readonly votes: Int,
}
  claim 1 <= @votes <= @tasters + 1
  claim @votes > @tasters or is_unlikely(@tasters, @buttons, @votes)
  claim every fewer in 0..@votes { not is_unlikely(@tasters, @buttons, fewer) }

pub fn Threshold.new(tasters: TasterCount, buttons: SensationCount) -> Threshold {
  claim result.tasters == tasters and result.buttons == buttons

  counts = count_ways(tasters, buttons)
  odds = Nat.from_u64(odds_against_chance)
  votes = counts.find_where(count => count.mul(odds).compare(counts[0]) < 0) else tasters + 1
  Threshold { tasters, buttons, votes }
}

// Returns `ways` for each number of agreeing tasters, from none to all.
fn count_ways(tasters: TasterCount, buttons: SensationCount) -> List<Nat> {
  claim result.size == tasters + 1
  claim every agreeing, count in result { count.value() == ways(tasters, buttons, agreeing) }

  others = Nat.from_u64(u64(buttons - 1))
  var counts =
    List.filled_by(tasters + 1, agreeing => Nat.from_u64(if agreeing == 0 { 1 } else { 0 }))
  for counted in 0..tasters {
    invariant every agreeing, count in counts { count.value() == ways(counted, buttons, agreeing) }

    counts = List.filled_by(
      tasters + 1,
      agreeing => counts[max(agreeing - 1, 0)].add(others.mul(counts[agreeing])),
    )
  }

  counts
}
