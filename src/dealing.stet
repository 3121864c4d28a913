// Deals the tasters who tasted both recipes into a contest's groups, by rules 1, 4 and 5 under
// "Verdicts" in README.md.
import ./contests { Contest, Group, max_groups, Totals }
import ./gathering { has_tasted, repeats_of, saved_repeats, times_tasted }
import ./pairs
import ./state { Panel }
import ./tallies { is_tally_of, Tally, vote }
import ./tastings { Tasting }
import ./terms {
  Code, max_sensations, moment_count, MomentIndex, Name, SensationCount, SensationIndex,
}

part proofs/dealing

// `recipe` and `control` are the two recipes' codes, in the order that their tastings are paired.
pub fn contest(panel: Panel, recipe: [Code], control: [Code], buttons: SensationCount) -> Contest {
  spec counted = tasters_of_both(panel, recipe, control)

  claim result.threshold.buttons == buttons
    and are_dealt(result.groups, panel, dealing_order(panel, recipe, control), recipe, control)

  // **No extra weight.** However they're dealt, each taster counts once, and has one vote in each
  // recipe.
  claim result.tasters == counted.size
  claim every moment in 0..moment_count {
    every sensation in 0..max_sensations {
      contests.votes(result.groups, moment, sensation) == Totals {
        recipe: counted.sum(
          taster => vote(saved_repeats(panel, recipe, taster), moment, sensation)
        ),
        control: counted.sum(
          taster => vote(saved_repeats(panel, control, taster), moment, sensation)
        ),
      }
    }
  }

  tasters = dealing_order(panel, recipe, control)
  groups = List.filled_by(
    min(tasters.size, max_groups),
    group => group_of(panel, dealt_to(group, tasters), recipe, control),
  )

  proof tasters_add_up(groups, panel, tasters, recipe, control)
  proof all_votes_add_up(groups, panel, tasters, recipe, control)
  Contest(groups, buttons)
}

pub fn tasters_of_both(panel: Panel, recipe: [Code], control: [Code]) -> List<Name> {
  claim result == panel.tasters().filter(
    taster => times_tasted(panel, recipe, taster) > 0 and times_tasted(panel, control, taster) > 0
  )

  panel.tasters()
    .filter(taster => has_tasted(panel, recipe, taster) and has_tasted(panel, control, taster))
}

// Those whose pairs differ most come first, so that they're spread over all the groups.
fn dealing_order(panel: Panel, recipe: [Code], control: [Code]) -> List<Name> {
  claim are_ranked(
    result,
    tasters_of_both(panel, recipe, control),
    taster => saved_average_apart(panel, recipe, control, taster),
  )

  tasters_of_both(panel, recipe, control).sorted_by(
    taster => -pairs.distance(repeats_of(panel, recipe, taster), repeats_of(panel, control, taster))
  )
}

fn dealt_to(group: Int, tasters: [Name]) -> List<Name> {
  claim result == hand(group, tasters)

  var members = List<Name>()
  for seat, taster in tasters {
    if seat % max_groups == group { members.push(taster) }
  }

  members
}

// Every member has tasted both recipes.
fn group_of(panel: Panel, members: [Name], recipe: [Code], control: [Code]) -> Group {
  claim is_group_of(result, panel, members, recipe, control)

  var group = Group {
    recipe: Tally(),
    control: Tally(),
    swapped_recipe: Tally(),
    swapped_control: Tally(),
  }

  for done, taster in members {
    invariant is_group_of(group, panel, members[..done], recipe, control)

    var ours = repeats_of(panel, recipe, taster), theirs = repeats_of(panel, control, taster)
    group.recipe.add_taster(ours)
    group.control.add_taster(theirs)
    pairs.exchange(edit ours, edit theirs)
    group.swapped_recipe.add_taster(ours)
    group.swapped_control.add_taster(theirs)
  }

  group
}

// ## The terms that the claims use
//
// These say 12, as README.md does, and not `max_groups`. That's on purpose, so that a slip in the
// code's constant fails a proof.

pub spec fn are_dealt(
  groups: [Group],
  panel: Panel,
  tasters: [Name],
  recipe: [Code],
  control: [Code],
) -> Bool {
  groups.size == min(tasters.size, 12)
    and every i, group in groups { is_group_of(group, panel, hand(i, tasters), recipe, control) }
}

// The tasters are dealt like cards, so the 1st, 13th and 25th go together.
spec fn hand(group: Int, tasters: [Name]) -> [Name] {
  claim every taster in result { tasters.has(taster) }

  last = tasters.last() else return []
  seat = tasters.size - 1
  hand(group, tasters[..seat]) + if seat % 12 == group { [last] } else { [] }
}

// The taster's tastings of their `own` codes, once their pairs are exchanged.
spec fn swapped_repeats(panel: Panel, own: [Code], other: [Code], taster: Name) -> [Tasting] {
  pairs.swapped(saved_repeats(panel, own, taster), saved_repeats(panel, other, taster))
}

spec fn is_group_of(
  group: Group,
  panel: Panel,
  members: [Name],
  recipe: [Code],
  control: [Code],
) -> Bool {
  is_tally_of(group.recipe, members, taster => saved_repeats(panel, recipe, taster))
    and is_tally_of(group.control, members, taster => saved_repeats(panel, control, taster))
    and is_tally_of(
      group.swapped_recipe,
      members,
      taster => swapped_repeats(panel, recipe, control, taster),
    )
    and is_tally_of(
      group.swapped_control,
      members,
      taster => swapped_repeats(panel, control, recipe, taster),
    )
}

spec fn saved_average_apart(panel: Panel, recipe: [Code], control: [Code], taster: Name) -> Int {
  pairs.average_apart(saved_repeats(panel, recipe, taster), saved_repeats(panel, control, taster))
}

// Whether these are the tasters from the highest key down, with ties in the order that they had.
spec fn are_ranked(ranked: [Name], tasters: [Name], key: fn(Name) -> Int) -> Bool {
  is_permutation(ranked, tasters)
    and ranked.sorted((a, b) => key(a) > key(b))
    and keeps_ties(ranked, tasters, (a, b) => key(a) > key(b))
}
