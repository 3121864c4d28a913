// Finds each taster's saved tastings of a recipe, and deals two recipes' tasters into a contest.
import ./contests { Contest, Group, max_groups }
import ./pairs
import ./state { Panel }
import ./tallies { is_tally_of, Tally, vote }
import ./tastings { Tasting }
import ./terms {
  Code, max_sensations, moment_count, MomentIndex, Name, SensationCount, SensationIndex,
}

part proofs/gathering

// How many of these codes the taster has tasted.
pub spec fn times_tasted(panel: Panel, codes: [Code], taster: Name) -> Int {
  codes.count(code => panel.saved(taster, code) is not none)
}

// The taster's saved tastings of these codes, in the codes' order.
pub spec fn saved_repeats(panel: Panel, codes: [Code], taster: Name) -> [Tasting] {
  claim result.size == times_tasted(panel, codes, taster) by {
    each_tasting_comes_once(panel, codes, taster)
  }

  codes.filter_map(code => panel.saved(taster, code))
}

pub fn repeats_of(panel: Panel, codes: [Code], taster: Name) -> List<Tasting> {
  claim result == saved_repeats(panel, codes, taster)

  codes.filter_map(code => panel.tasting(taster, code))
}

// The taster's tastings of their `own` codes, once their pairs are exchanged.
spec fn swapped_repeats(panel: Panel, own: [Code], other: [Code], taster: Name) -> [Tasting] {
  pairs.swapped(saved_repeats(panel, own, taster), saved_repeats(panel, other, taster))
}

spec fn is_group_of(
  group: Group,
  panel: Panel,
  members: [Name],
  recipe: [Code],
  control: [Code],
) -> Bool {
  is_tally_of(group.recipe, members, taster => saved_repeats(panel, recipe, taster))
    and is_tally_of(group.control, members, taster => saved_repeats(panel, control, taster))
    and is_tally_of(
      group.swapped_recipe,
      members,
      taster => swapped_repeats(panel, recipe, control, taster),
    )
    and is_tally_of(
      group.swapped_control,
      members,
      taster => swapped_repeats(panel, control, recipe, taster),
    )
}

// Every member has tasted both recipes.
fn group_of(panel: Panel, members: [Name], recipe: [Code], control: [Code]) -> Group {
  claim is_group_of(result, panel, members, recipe, control)

  var group = Group {
    recipe: Tally(),
    control: Tally(),
    swapped_recipe: Tally(),
    swapped_control: Tally(),
  }

  for done, taster in members {
    invariant is_group_of(group, panel, members[..done], recipe, control)

    var ours = repeats_of(panel, recipe, taster), theirs = repeats_of(panel, control, taster)
    group.recipe.add_taster(ours)
    group.control.add_taster(theirs)
    pairs.exchange(edit ours, edit theirs)
    group.swapped_recipe.add_taster(ours)
    group.swapped_control.add_taster(theirs)
  }

  group
}

pub spec fn are_dealt(
  groups: [Group],
  panel: Panel,
  tasters: [Name],
  recipe: [Code],
  control: [Code],
) -> Bool {
  groups.size == min(tasters.size, 12)
    and every i, group in groups { is_group_of(group, panel, hand(i, tasters), recipe, control) }
}

// `recipe` and `control` are the two recipes' codes, in the order that their tastings are paired.
pub fn contest(panel: Panel, recipe: [Code], control: [Code], buttons: SensationCount) -> Contest {
  spec counted = tasters_of_both(panel, recipe, control)

  claim result.buttons == buttons
    and are_dealt(result.groups, panel, dealing_order(panel, recipe, control), recipe, control)

  // **No extra weight.** However they're dealt, each taster counts once, and has one vote in each
  // recipe.
  claim result.tasters == counted.size
  claim every moment in 0..moment_count {
    every sensation in 0..max_sensations {
      contests.votes(result.groups, moment, sensation)
        == (
          counted.sum(taster => vote(saved_repeats(panel, recipe, taster), moment, sensation)),
          counted.sum(taster => vote(saved_repeats(panel, control, taster), moment, sensation)),
        )
    }
  }

  tasters = dealing_order(panel, recipe, control)
  groups = List.filled_by(
    min(tasters.size, max_groups),
    group => group_of(panel, dealt_to(group, tasters), recipe, control),
  )

  proof tasters_add_up(groups, panel, tasters, recipe, control)
  prove every moment in 0..moment_count {
    every sensation in 0..max_sensations {
      contests.votes(groups, moment, sensation)
        == (
          tasters.sum(taster => vote(saved_repeats(panel, recipe, taster), moment, sensation)),
          tasters.sum(taster => vote(saved_repeats(panel, control, taster), moment, sensation)),
        )
    }
  } by {
    votes_add_up(groups, panel, tasters, recipe, control, moment, sensation)
  }

  Contest(groups, buttons)
}

spec fn distance(panel: Panel, recipe: [Code], control: [Code], taster: Name) -> Int {
  pairs.average_apart(saved_repeats(panel, recipe, taster), saved_repeats(panel, control, taster))
}

// Whether these are the tasters from the highest key down, with ties in the order that they had.
spec fn are_ranked(ranked: [Name], tasters: [Name], key: fn(Name) -> Int) -> Bool {
  is_permutation(ranked, tasters)
    and ranked.sorted((a, b) => key(a) > key(b))
    and keeps_ties(ranked, tasters, (a, b) => key(a) > key(b))
}

// Those whose pairs differ most come first, so that they're spread over all the groups.
fn dealing_order(panel: Panel, recipe: [Code], control: [Code]) -> List<Name> {
  claim are_ranked(
    result,
    tasters_of_both(panel, recipe, control),
    taster => distance(panel, recipe, control, taster),
  )

  tasters_of_both(panel, recipe, control).sorted_by(
    taster => -pairs.distance(repeats_of(panel, recipe, taster), repeats_of(panel, control, taster))
  )
}

pub fn tasters_of_both(panel: Panel, recipe: [Code], control: [Code]) -> List<Name> {
  claim result == panel.tasters().filter(
    taster => times_tasted(panel, recipe, taster) > 0 and times_tasted(panel, control, taster) > 0
  )

  panel.tasters()
    .filter(taster => has_tasted(panel, recipe, taster) and has_tasted(panel, control, taster))
}

pub fn has_tasted(panel: Panel, codes: [Code], taster: Name) -> Bool {
  claim result == (times_tasted(panel, codes, taster) > 0)

  codes.any(code => panel.tasting(taster, code) is not none)
}

// The tasters are dealt like cards, so the 1st, 13th and 25th go together.
spec fn hand(group: Int, tasters: [Name]) -> [Name] {
  claim every taster in result { tasters.has(taster) }

  last = tasters.last() else return []
  seat = tasters.size - 1
  hand(group, tasters[..seat]) + if seat % 12 == group { [last] } else { [] }
}

fn dealt_to(group: Int, tasters: [Name]) -> List<Name> {
  claim result == hand(group, tasters)

  var members = List<Name>()
  for seat, taster in tasters {
    if seat % max_groups == group { members.push(taster) }
  }

  members
}

pub proof fn an_exchange_is_a_mirror(
  panel: Panel,
  first: [Code],
  second: [Code],
  buttons: SensationCount,
) {
  claim if contest(panel, first, second, buttons) returns one {
    if contest(panel, second, first, buttons) returns other { other.is_mirror_of(one) }
  }

  if contest(panel, first, second, buttons) returns one {
    if contest(panel, second, first, buttons) returns other {
      an_exchange_keeps_the_order(panel, first, second)
      tasters = dealing_order(panel, first, second)
      prove every i, group in one.groups { other.groups[i] == group.mirrored() } by {
        members_settle_a_group(
          other.groups[i],
          group.mirrored(),
          panel,
          hand(i, tasters),
          second,
          first,
        )
      }
    }
  }
}

// Whether `swapped` has what would have been saved, had that swap been the real tastings.
pub spec fn is_swap_of(
  swapped: Panel,
  real: Panel,
  recipe: [Code],
  control: [Code],
  swap: Int,
) -> Bool {
  order = dealing_order(real, recipe, control)
  swapped.tasters() == real.tasters() and every taster: Name {
    is_in_swap = order.find(taster) is some(seat) and contests.is_swapped(swap, seat % 12)
    has_repeats_of(swapped, real, recipe, control, taster, is_in_swap)
  }
}

spec fn has_repeats_of(
  swapped: Panel,
  real: Panel,
  recipe: [Code],
  control: [Code],
  taster: Name,
  is_in_swap: Bool,
) -> Bool {
  if is_in_swap {
    saved_repeats(swapped, recipe, taster) == swapped_repeats(real, recipe, control, taster)
      and saved_repeats(swapped, control, taster) == swapped_repeats(real, control, recipe, taster)
  } else {
    saved_repeats(swapped, recipe, taster) == saved_repeats(real, recipe, taster)
      and saved_repeats(swapped, control, taster) == saved_repeats(real, control, taster)
  }
}

// A swap's tastings, paired and dealt afresh, make just the contest that the swap stood for.
pub proof fn a_swap_could_be_real(
  swapped: Panel,
  real: Panel,
  recipe: [Code],
  control: [Code],
  buttons: SensationCount,
  swap: Int,
) {
  require contest(real, recipe, control, buttons) returns _
    and contest(swapped, recipe, control, buttons) returns _

  (one, other) =
    (contest(real, recipe, control, buttons), contest(swapped, recipe, control, buttons))

  require 0 <= swap < one.swap_count() and is_swap_of(swapped, real, recipe, control, swap)

  claim other.is_swap_of(one, swap)

  a_swap_keeps_the_order(swapped, real, recipe, control, swap)
  order = dealing_order(real, recipe, control)
  prove order.all_distinct(taster => taster)
  prove every i, group in one.groups {
    other.groups[i] == group.after(contests.is_swapped(swap, i))
  } by {
    is_in_swap = contests.is_swapped(swap, i)
    members = hand(i, order)
    a_hand_has_its_seats(i, order)

    // A group's members are all in the swap, or none is.
    prove every taster in members {
      has_repeats_of(swapped, real, recipe, control, taster, is_in_swap)
    }

    a_swap_turns_a_group(group, swapped, real, members, recipe, control, is_in_swap)
    members_settle_a_group(
      other.groups[i],
      group.after(is_in_swap),
      swapped,
      members,
      recipe,
      control,
    )
  }
}
