// Gathers a recipe's saved tastings, taster by taster, into its tally or its times, or two recipes'
// into a contest.
import ./contests { Contest, Group, max_groups }
import ./state { Panel }
import ./tallies { one_vote, Tally }
import ./tastings { Tasting }
import ./terms {
  Code, Elapsed, max_sensations, moment_count, MomentIndex, Name, SensationCount, SensationIndex,
}
import ./timings { length_of, Lengths, Phase }

part proofs/gathering

// How many of these codes the taster has tasted.
pub spec fn times_tasted(panel: Panel, codes: [Code], taster: Name) -> Int {
  codes.count(code => panel.saved(taster, code) is not none)
}

// In how many of those tastings they held this sensation at this moment.
spec fn times_held(
  panel: Panel,
  codes: [Code],
  taster: Name,
  moment: MomentIndex,
  sensation: Int,
) -> Int {
  codes.count(code => {
    panel.saved(taster, code) is some(tasting) and tasting.sensation_at(moment) == sensation
  })
}

// The part of the taster's one vote that goes to this sensation.
pub spec fn vote(
  panel: Panel,
  codes: [Code],
  taster: Name,
  moment: MomentIndex,
  sensation: Int,
) -> Int {
  tasted = times_tasted(panel, codes, taster)
  if tasted == 0 { return 0 }
  times_held(panel, codes, taster, moment, sensation) * one_vote / tasted
}

// **No extra weight.** Each taster counts once, and each of their tastings once within their vote.
spec fn is_tally_of(found: Tally, panel: Panel, tasters: [Name], codes: [Code]) -> Bool {
  found.tasters == tasters.count(taster => times_tasted(panel, codes, taster) > 0)
    and every moment in 0..moment_count {
      every sensation in 0..max_sensations {
        found.moments[moment].weights[sensation]
          == tasters.sum(taster => vote(panel, codes, taster, moment, sensation))
      }
    }
}

pub fn tally(panel: Panel, tasters: [Name], codes: [Code]) -> Tally {
  claim is_tally_of(result, panel, tasters, codes)

  var found = Tally()
  for done, taster in tasters {
    invariant found.tasters == tasters[..done].count(each => times_tasted(panel, codes, each) > 0)
    invariant every moment in 0..moment_count {
      every sensation in 0..max_sensations {
        found.moments[moment].weights[sensation]
          == tasters[..done].sum(each => vote(panel, codes, each, moment, sensation))
      }
    }

    repeats = repeats_of(panel, codes, taster)
    if not repeats.is_empty() { found.add_taster(repeats) }
  }

  found
}

fn repeats_of(panel: Panel, codes: [Code], taster: Name) -> List<Tasting> {
  claim result == codes.filter_map(code => panel.saved(taster, code))
  claim result.size == times_tasted(panel, codes, taster)
  claim every moment in 0..moment_count {
    every sensation in 0..max_sensations {
      result.count(tasting => tasting.sensation_at(moment) == sensation)
        == times_held(panel, codes, taster, moment, sensation)
    }
  }

  codes.filter_map(code => panel.tasting(taster, code))
}

spec fn saved_lengths(panel: Panel, codes: [Code], taster: Name, phase: Phase) -> [Elapsed] {
  codes.filter_map(code => panel.saved(taster, code)).map(tasting => length_of(tasting, phase))
}

pub fn lengths(panel: Panel, codes: [Code], phase: Phase) -> List<Lengths> {
  // Each taster of the recipe comes once, with each of their saved tastings of it.
  spec counted = panel.tasters().filter(taster => times_tasted(panel, codes, taster) > 0)
  claim result.size == counted.size and every i, taster in counted {
    result[i] == saved_lengths(panel, codes, taster, phase)
      and result[i].size == times_tasted(panel, codes, taster)
  }

  panel.tasters()
    .filter(taster => has_tasted(panel, codes, taster))
    .map(taster => Lengths(repeats_of(panel, codes, taster).map(each => length_of(each, phase))))
}

// Whether the two have the same tasters and tastings, but every press and stop is a second later.
pub spec fn is_a_second_later(late: Panel, early: Panel) -> Bool {
  late.tasters() == early.tasters() and every taster: Name {
    every code: Code {
      match (late.saved(taster, code), early.saved(taster, code)) {
        (some(now), some(was)) => now.stopped_at == was.stopped_at + 1_000
          and now.presses.size == was.presses.size
          and every i, press in was.presses { now.presses[i].at == press.at + 1_000 }
        (now, was) => now is none and was is none
      }
    }
  }
}

// Each wait figure is then a second longer, and the mouthful figures are the same.
pub proof fn a_delay_only_lengthens_the_wait(
  early: Panel,
  late: Panel,
  codes: [Code],
  phase: Phase,
) {
  require is_a_second_later(late, early)

  spec gain = if phase is :wait { 100 } else { 0 }
  claim if lengths(early, codes, phase) returns before {
    if lengths(late, codes, phase) returns after {
      after.size == before.size
        and if not before.is_empty() {
          (was, now) = (timings.figures(before), timings.figures(after))
          now.average == was.average + gain
            and now.shortest == was.shortest + gain
            and now.longest == was.longest + gain
        }
    }
  }

  seconds = if phase is :wait { 1 } else { 0 }
  prove every taster in early.tasters() {
    times_tasted(late, codes, taster) == times_tasted(early, codes, taster)
  }

  prove every taster in early.tasters() {
    timings.is_longer_by(
      saved_lengths(late, codes, taster, phase),
      saved_lengths(early, codes, taster, phase),
      seconds,
    )
  } by {
    own_lengths_move(early, late, codes, taster, phase)
  }

  if lengths(early, codes, phase) returns before {
    if lengths(late, codes, phase) returns after {
      if not before.is_empty() { timings.figures_move_together(before, after, seconds) }
    }
  }
}

pub spec fn are_dealt(
  groups: [Group],
  panel: Panel,
  tasters: [Name],
  recipe: [Code],
  control: [Code],
) -> Bool {
  groups.size == min(tasters.size, 12) and every i, group in groups {
    is_tally_of(group.recipe, panel, hand(i, tasters), recipe)
      and is_tally_of(group.control, panel, hand(i, tasters), control)
  }
}

// `recipe` and `control` are the two recipes' codes.
pub fn contest(panel: Panel, recipe: [Code], control: [Code], buttons: SensationCount) -> Contest {
  spec counted = tasters_of_both(panel, recipe, control)

  claim result.buttons == buttons and are_dealt(result.groups, panel, counted, recipe, control)

  // **No extra weight.** However they're dealt, each taster counts once, and has one vote in each
  // recipe.
  claim result.tasters == counted.size
  claim every moment in 0..moment_count {
    every sensation in 0..max_sensations {
      contests.votes(result.groups, moment, sensation)
        == (
          counted.sum(taster => vote(panel, recipe, taster, moment, sensation)),
          counted.sum(taster => vote(panel, control, taster, moment, sensation)),
        )
    }
  }

  tasters = tasters_of_both(panel, recipe, control)
  groups = List.filled_by(min(tasters.size, max_groups), group => {
    members = dealt_to(group, tasters)
    Group { recipe: tally(panel, members, recipe), control: tally(panel, members, control) }
  })

  proof tasters_add_up(groups, panel, tasters, recipe, control)
  prove every moment in 0..moment_count {
    every sensation in 0..max_sensations {
      contests.votes(groups, moment, sensation)
        == (
          tasters.sum(taster => vote(panel, recipe, taster, moment, sensation)),
          tasters.sum(taster => vote(panel, control, taster, moment, sensation)),
        )
    }
  } by {
    votes_add_up(groups, panel, tasters, recipe, control, moment, sensation)
  }

  Contest(groups, buttons)
}

pub fn tasters_of_both(panel: Panel, recipe: [Code], control: [Code]) -> List<Name> {
  claim result == panel.tasters().filter(
    taster => times_tasted(panel, recipe, taster) > 0 and times_tasted(panel, control, taster) > 0
  )

  panel.tasters()
    .filter(taster => has_tasted(panel, recipe, taster) and has_tasted(panel, control, taster))
}

fn has_tasted(panel: Panel, codes: [Code], taster: Name) -> Bool {
  claim result == (times_tasted(panel, codes, taster) > 0)

  codes.any(code => panel.tasting(taster, code) is not none)
}

// The tasters are dealt like cards, so the 1st, 13th and 25th go together.
spec fn hand(group: Int, tasters: [Name]) -> [Name] {
  claim every taster in result { tasters.has(taster) }

  last = tasters.last() else return []
  seat = tasters.size - 1
  hand(group, tasters[..seat]) + if seat % 12 == group { [last] } else { [] }
}

fn dealt_to(group: Int, tasters: [Name]) -> List<Name> {
  claim result == hand(group, tasters)

  var members = List<Name>()
  for seat, taster in tasters {
    if seat % max_groups == group { members.push(taster) }
  }

  members
}

// Exchanging the two recipes' codes swaps every group.
pub proof fn an_exchange_is_a_swap(
  panel: Panel,
  first: [Code],
  second: [Code],
  buttons: SensationCount,
) {
  claim if contest(panel, first, second, buttons) returns one {
    if contest(panel, second, first, buttons) returns other {
      other.is_swap_of(one, one.swap_count() - 1)
    }
  }

  prove if contest(panel, first, second, buttons) returns one {
    if contest(panel, second, first, buttons) returns other {
      other.groups.size == one.groups.size
        and every i, group in one.groups { other.groups[i] == group.after(true) }
    }
  }

  prove if contest(panel, first, second, buttons) returns one {
    one.groups_after(one.swap_count() - 1) == one.groups.map(group => group.after(true))
  } by {
    contests.the_last_swap_has_every_group(contest(panel, first, second, buttons))
  }
}
