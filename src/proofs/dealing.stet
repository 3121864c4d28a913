part of dealing

// ## Each taster counts once

proof fn tasters_add_up(
  groups: [Group],
  panel: Panel,
  tasters: [Name],
  recipe: [Code],
  control: [Code],
) {
  require are_dealt(groups, panel, tasters, recipe, control)
  require every taster in tasters {
    times_tasted(panel, recipe, taster) > 0 and times_tasted(panel, control, taster) > 0
  }

  claim groups.sum(group => group.recipe.tasters) == tasters.size
  claim every group in groups { group.is_even() }

  prove every i, group in groups {
    group.recipe.tasters == hand(i, tasters).size and group.is_even()
  }

  each_is_dealt_once(tasters, _ => 1)
}

proof fn all_votes_add_up(
  groups: [Group],
  panel: Panel,
  tasters: [Name],
  recipe: [Code],
  control: [Code],
) {
  require are_dealt(groups, panel, tasters, recipe, control)

  claim every moment in 0..moment_count {
    every sensation in 0..max_sensations {
      contests.votes(groups, moment, sensation) == Totals {
        recipe: tasters.sum(
          taster => vote(saved_repeats(panel, recipe, taster), moment, sensation)
        ),
        control: tasters.sum(
          taster => vote(saved_repeats(panel, control, taster), moment, sensation)
        ),
      }
    }
  } by {
    votes_add_up(groups, panel, tasters, recipe, control, moment, sensation)
  }
}

proof fn votes_add_up(
  groups: [Group],
  panel: Panel,
  tasters: [Name],
  recipe: [Code],
  control: [Code],
  moment: MomentIndex,
  sensation: SensationIndex,
) {
  require are_dealt(groups, panel, tasters, recipe, control)

  claim contests.votes(groups, moment, sensation) == Totals {
    recipe: tasters.sum(taster => vote(saved_repeats(panel, recipe, taster), moment, sensation)),
    control: tasters.sum(taster => vote(saved_repeats(panel, control, taster), moment, sensation)),
  }

  hands_add_up(
    groups,
    tasters,
    group => group.recipe.weight(moment, sensation),
    taster => vote(saved_repeats(panel, recipe, taster), moment, sensation),
  )
  hands_add_up(
    groups,
    tasters,
    group => group.control.weight(moment, sensation),
    taster => vote(saved_repeats(panel, control, taster), moment, sensation),
  )
}

proof fn hands_add_up(
  groups: [Group],
  tasters: [Name],
  total: fn(Group) -> Int,
  f: fn(Name) -> Int,
) {
  require groups.size == min(tasters.size, max_groups)
  require every i, group in groups { total(group) == hand(i, tasters).sum(f) }

  claim groups.sum(total) == tasters.sum(f)

  each_is_dealt_once(tasters, f)
}

proof fn each_is_dealt_once(tasters: [Name], f: fn(Name) -> Int) {
  claim range_list(0, min(tasters.size, max_groups)).sum(group => hand(group, tasters).sum(f))
    == tasters.sum(f)

  last = tasters.last() else return
  seat = tasters.size - 1
  before = tasters[..seat]
  groups = range_list(0, min(tasters.size, max_groups))
  each_is_dealt_once(before, f)
  if seat < max_groups { late_groups_are_empty(seat, before) }
  prove groups.sum(group => hand(group, before).sum(f)) == before.sum(f)
  sum_differs_at(
    groups,
    seat % 12,
    group => hand(group, tasters).sum(f),
    group => hand(group, before).sum(f),
  )
}

proof fn late_groups_are_empty(group: Int, tasters: [Name]) {
  require tasters.size <= group

  claim hand(group, tasters).is_empty()
}

// ## There is only one way to deal

proof fn keys_settle_a_ranking(
  one: [Name],
  other: [Name],
  tasters: [Name],
  f: fn(Name) -> Int,
  g: fn(Name) -> Int,
) {
  require are_ranked(one, tasters, f) and are_ranked(other, tasters, g)
  require every taster: Name { f(taster) == g(taster) }

  claim one == other

  stable_sorts_agree(one, other, tasters, (a, b) => f(a) > f(b))
}

proof fn members_settle_a_group(
  one: Group,
  other: Group,
  panel: Panel,
  members: [Name],
  recipe: [Code],
  control: [Code],
) {
  require is_group_of(one, panel, members, recipe, control)
    and is_group_of(other, panel, members, recipe, control)

  claim one == other
}

// ## Naming the other recipe as the control

pub proof fn the_other_control_makes_a_mirror(
  panel: Panel,
  first: [Code],
  second: [Code],
  buttons: SensationCount,
) {
  claim if contest(panel, first, second, buttons) returns one {
    if contest(panel, second, first, buttons) returns other { other.is_mirror_of(one) }
  }

  if contest(panel, first, second, buttons) returns one {
    if contest(panel, second, first, buttons) returns other {
      a_mirror_keeps_the_order(panel, first, second)
      tasters = dealing_order(panel, first, second)
      prove every i, group in one.groups { other.groups[i] == group.mirrored() } by {
        members_settle_a_group(
          other.groups[i],
          group.mirrored(),
          panel,
          hand(i, tasters),
          second,
          first,
        )
      }
    }
  }
}

proof fn a_mirror_keeps_the_order(panel: Panel, first: [Code], second: [Code]) {
  require dealing_order(panel, first, second) returns _
    and dealing_order(panel, second, first) returns _

  claim dealing_order(panel, first, second) == dealing_order(panel, second, first)

  counted = tasters_of_both(panel, first, second)
  prove counted == tasters_of_both(panel, second, first)
  prove every taster: Name {
    saved_average_apart(panel, first, second, taster)
      == saved_average_apart(panel, second, first, taster)
  } by {
    pairs.either_can_come_first(
      saved_repeats(panel, first, taster),
      saved_repeats(panel, second, taster),
    )
  }

  keys_settle_a_ranking(
    dealing_order(panel, first, second),
    dealing_order(panel, second, first),
    counted,
    taster => saved_average_apart(panel, first, second, taster),
    taster => saved_average_apart(panel, second, first, taster),
  )
}

// ## Swaps as the real tastings

// Whether `swapped` has what would have been saved, had that swap been the real tastings. Like
// `hand`, it says 12 so that it doesn't depend on the code's `max_groups`.
pub spec fn is_swap_of(
  swapped: Panel,
  real: Panel,
  recipe: [Code],
  control: [Code],
  swap: Int,
) -> Bool {
  order = dealing_order(real, recipe, control)
  swapped.tasters() == real.tasters() and every taster: Name {
    is_in_swap = order.find(taster) is some(seat) and contests.is_swapped(swap, seat % 12)
    has_repeats_of(swapped, real, recipe, control, taster, is_in_swap)
  }
}

spec fn has_repeats_of(
  swapped: Panel,
  real: Panel,
  recipe: [Code],
  control: [Code],
  taster: Name,
  is_in_swap: Bool,
) -> Bool {
  if is_in_swap {
    saved_repeats(swapped, recipe, taster) == swapped_repeats(real, recipe, control, taster)
      and saved_repeats(swapped, control, taster) == swapped_repeats(real, control, recipe, taster)
  } else {
    saved_repeats(swapped, recipe, taster) == saved_repeats(real, recipe, taster)
      and saved_repeats(swapped, control, taster) == saved_repeats(real, control, taster)
  }
}

// A swap's tastings, paired and dealt afresh, make just the contest that the swap stood for.
pub proof fn a_swap_could_be_real(
  swapped: Panel,
  real: Panel,
  recipe: [Code],
  control: [Code],
  buttons: SensationCount,
  swap: Int,
) {
  require contest(real, recipe, control, buttons) returns _
    and contest(swapped, recipe, control, buttons) returns _

  (one, other) =
    (contest(real, recipe, control, buttons), contest(swapped, recipe, control, buttons))

  require 0 <= swap < one.swap_count() and is_swap_of(swapped, real, recipe, control, swap)

  claim other.is_swap_of(one, swap)

  a_swap_keeps_the_order(swapped, real, recipe, control, swap)
  order = dealing_order(real, recipe, control)
  prove order.all_distinct(taster => taster)
  prove every i, group in one.groups {
    other.groups[i] == group.after(contests.is_swapped(swap, i))
  } by {
    is_in_swap = contests.is_swapped(swap, i)
    members = hand(i, order)
    a_hand_has_its_seats(i, order)

    // A group's members are all in the swap, or none is.
    prove every taster in members {
      has_repeats_of(swapped, real, recipe, control, taster, is_in_swap)
    }

    a_swap_turns_a_group(group, swapped, real, members, recipe, control, is_in_swap)
    members_settle_a_group(
      other.groups[i],
      group.after(is_in_swap),
      swapped,
      members,
      recipe,
      control,
    )
  }
}

proof fn a_swap_keeps_the_order(
  swapped: Panel,
  real: Panel,
  recipe: [Code],
  control: [Code],
  swap: Int,
) {
  require dealing_order(real, recipe, control) returns _
    and dealing_order(swapped, recipe, control) returns _
  require is_swap_of(swapped, real, recipe, control, swap)

  claim dealing_order(swapped, recipe, control) == dealing_order(real, recipe, control)

  prove every taster: Name {
    times_tasted(swapped, recipe, taster) == times_tasted(real, recipe, taster)
      and times_tasted(swapped, control, taster) == times_tasted(real, control, taster)
      and saved_average_apart(swapped, recipe, control, taster)
        == saved_average_apart(real, recipe, control, taster)
  } by {
    pairs.a_swap_keeps_the_average_apart(
      saved_repeats(real, recipe, taster),
      saved_repeats(real, control, taster),
    )
  }

  counted = tasters_of_both(real, recipe, control)
  prove counted == tasters_of_both(swapped, recipe, control)
  keys_settle_a_ranking(
    dealing_order(swapped, recipe, control),
    dealing_order(real, recipe, control),
    counted,
    taster => saved_average_apart(swapped, recipe, control, taster),
    taster => saved_average_apart(real, recipe, control, taster),
  )
}

proof fn a_hand_has_its_seats(group: Int, tasters: [Name]) {
  require tasters.all_distinct(taster => taster)

  claim every taster in hand(group, tasters) {
    tasters.find(taster) is some(seat) and seat % 12 == group
  }

  if not tasters.is_empty() { a_hand_has_its_seats(group, tasters[..tasters.size - 1]) }
}

proof fn a_swap_turns_a_group(
  group: Group,
  swapped: Panel,
  real: Panel,
  members: [Name],
  recipe: [Code],
  control: [Code],
  is_in_swap: Bool,
) {
  require is_group_of(group, real, members, recipe, control)
  require every taster in members {
    has_repeats_of(swapped, real, recipe, control, taster, is_in_swap)
  }

  claim is_group_of(group.after(is_in_swap), swapped, members, recipe, control)

  after = group.after(is_in_swap)
  if is_in_swap {
    same_repeats(
      after.recipe,
      members,
      each => swapped_repeats(real, recipe, control, each),
      each => saved_repeats(swapped, recipe, each),
    )
    same_repeats(
      after.control,
      members,
      each => swapped_repeats(real, control, recipe, each),
      each => saved_repeats(swapped, control, each),
    )
    same_repeats(
      after.swapped_recipe,
      members,
      each => saved_repeats(real, recipe, each),
      each => swapped_repeats(swapped, recipe, control, each),
    )
    same_repeats(
      after.swapped_control,
      members,
      each => saved_repeats(real, control, each),
      each => swapped_repeats(swapped, control, recipe, each),
    )
  } else {
    same_repeats(
      after.recipe,
      members,
      each => saved_repeats(real, recipe, each),
      each => saved_repeats(swapped, recipe, each),
    )
    same_repeats(
      after.control,
      members,
      each => saved_repeats(real, control, each),
      each => saved_repeats(swapped, control, each),
    )
    same_repeats(
      after.swapped_recipe,
      members,
      each => swapped_repeats(real, recipe, control, each),
      each => swapped_repeats(swapped, recipe, control, each),
    )
    same_repeats(
      after.swapped_control,
      members,
      each => swapped_repeats(real, control, recipe, each),
      each => swapped_repeats(swapped, control, recipe, each),
    )
  }
}

proof fn same_repeats(
  found: Tally,
  tasters: [Name],
  f: fn(Name) -> [Tasting],
  g: fn(Name) -> [Tasting],
) {
  require is_tally_of(found, tasters, f) and every taster in tasters { f(taster) == g(taster) }

  claim is_tally_of(found, tasters, g)
}
