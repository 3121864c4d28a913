part of gathering

proof fn each_tasting_comes_once(panel: Panel, codes: [Code], taster: Name) {
  claim codes.filter_map(code => panel.saved(taster, code)).size
    == times_tasted(panel, codes, taster)

  if not codes.is_empty() {
    each_tasting_comes_once(panel, codes[..codes.size - 1], taster)
  }
}

proof fn tasters_add_up(
  groups: [Group],
  panel: Panel,
  tasters: [Name],
  recipe: [Code],
  control: [Code],
) {
  require are_dealt(groups, panel, tasters, recipe, control)
  require every taster in tasters {
    times_tasted(panel, recipe, taster) > 0 and times_tasted(panel, control, taster) > 0
  }

  claim groups.sum(group => group.recipe.tasters) == tasters.size
  claim every group in groups { group.is_even() }

  prove every i, group in groups {
    group.recipe.tasters == hand(i, tasters).size and group.is_even()
  }

  prove every i, group in groups { group.recipe.tasters == hand(i, tasters).sum(_ => 1) }

  each_is_dealt_once(tasters, _ => 1)
  prove range_list(0, groups.size).sum(i => groups[i].recipe.tasters) == tasters.size
}

proof fn votes_add_up(
  groups: [Group],
  panel: Panel,
  tasters: [Name],
  recipe: [Code],
  control: [Code],
  moment: MomentIndex,
  sensation: SensationIndex,
) {
  require are_dealt(groups, panel, tasters, recipe, control)

  claim contests.votes(groups, moment, sensation)
    == (
      tasters.sum(taster => vote(saved_repeats(panel, recipe, taster), moment, sensation)),
      tasters.sum(taster => vote(saved_repeats(panel, control, taster), moment, sensation)),
    )

  hands_add_up(
    groups,
    tasters,
    group => group.recipe.weight(moment, sensation),
    taster => vote(saved_repeats(panel, recipe, taster), moment, sensation),
  )
  hands_add_up(
    groups,
    tasters,
    group => group.control.weight(moment, sensation),
    taster => vote(saved_repeats(panel, control, taster), moment, sensation),
  )
}

proof fn hands_add_up(
  groups: [Group],
  tasters: [Name],
  total: fn(Group) -> Int,
  f: fn(Name) -> Int,
) {
  require groups.size == min(tasters.size, max_groups)
  require every i, group in groups { total(group) == hand(i, tasters).sum(f) }

  claim groups.sum(total) == tasters.sum(f)

  each_is_dealt_once(tasters, f)
}

proof fn each_is_dealt_once(tasters: [Name], f: fn(Name) -> Int) {
  claim range_list(0, min(tasters.size, max_groups)).sum(group => hand(group, tasters).sum(f))
    == tasters.sum(f)

  last = tasters.last() else return
  seat = tasters.size - 1
  before = tasters[..seat]
  groups = range_list(0, min(tasters.size, max_groups))
  each_is_dealt_once(before, f)
  if seat < max_groups { late_groups_are_empty(seat, before) }
  prove groups.sum(group => hand(group, before).sum(f)) == before.sum(f)
  sum_differs_at(
    groups,
    seat % 12,
    group => hand(group, tasters).sum(f),
    group => hand(group, before).sum(f),
  )
}

proof fn late_groups_are_empty(group: Int, tasters: [Name]) {
  require tasters.size <= group

  claim hand(group, tasters).is_empty()
}

proof fn keys_settle_a_ranking(
  one: [Name],
  other: [Name],
  tasters: [Name],
  f: fn(Name) -> Int,
  g: fn(Name) -> Int,
) {
  require are_ranked(one, tasters, f) and are_ranked(other, tasters, g)
  require every taster: Name { f(taster) == g(taster) }

  claim one == other

  stable_sorts_agree(one, other, tasters, (a, b) => f(a) > f(b))
}

proof fn an_exchange_keeps_the_order(panel: Panel, first: [Code], second: [Code]) {
  require dealing_order(panel, first, second) returns _
    and dealing_order(panel, second, first) returns _

  claim dealing_order(panel, first, second) == dealing_order(panel, second, first)

  counted = tasters_of_both(panel, first, second)
  prove counted == tasters_of_both(panel, second, first)
  prove every taster: Name {
    distance(panel, first, second, taster) == distance(panel, second, first, taster)
  } by {
    pairs.either_can_come_first(
      saved_repeats(panel, first, taster),
      saved_repeats(panel, second, taster),
    )
  }

  keys_settle_a_ranking(
    dealing_order(panel, first, second),
    dealing_order(panel, second, first),
    counted,
    taster => distance(panel, first, second, taster),
    taster => distance(panel, second, first, taster),
  )
}

proof fn members_settle_a_group(
  one: Group,
  other: Group,
  panel: Panel,
  members: [Name],
  recipe: [Code],
  control: [Code],
) {
  require is_group_of(one, panel, members, recipe, control)
    and is_group_of(other, panel, members, recipe, control)

  claim one == other

  votes_settle_a_tally(one.recipe, other.recipe)
  votes_settle_a_tally(one.control, other.control)
  votes_settle_a_tally(one.swapped_recipe, other.swapped_recipe)
  votes_settle_a_tally(one.swapped_control, other.swapped_control)
}

proof fn votes_settle_a_tally(one: Tally, other: Tally) {
  require one.tasters == other.tasters and every moment in 0..moment_count {
    every sensation in 0..max_sensations {
      one.moments[moment].weights[sensation] == other.moments[moment].weights[sensation]
    }
  }

  claim one == other

  prove every moment in 0..moment_count {
    one.moments[moment].weights == other.moments[moment].weights
  }
}

proof fn own_lengths_move(early: Panel, late: Panel, codes: [Code], taster: Name, phase: Phase) {
  require is_a_second_later(late, early)

  claim timings.is_longer_by(
    saved_lengths(late, codes, taster, phase),
    saved_lengths(early, codes, taster, phase),
    if phase is :wait { 1 } else { 0 },
  )

  if not codes.is_empty() {
    own_lengths_move(early, late, codes[..codes.size - 1], taster, phase)
  }
}
