// A recipe against the control, among the tasters who tasted both: which is ahead in each sensation
// at each moment, and which would be if some of the tasters' votes were swapped.
import ./chance
import ./tallies { one_vote, Tally }
import ./terms {
  max_sensations, moment_count, MomentIndex, SensationCount, SensationIndex, TasterCount,
}

pub const max_groups = 12

// Tasters whose votes are swapped together.
pub data Group { recipe: Tally, control: Tally }

// A set of groups, with a bit for each.
pub type Swap = Int where 0 <= it < 1 << max_groups

pub const no_swap: Swap = 0

// One sensation at one moment. `total` is its votes in both recipes, which no swap changes, and
// `leads` has each group's votes for it in the recipe, less those in the control.
data Cell { total: Int, leads: List<Int> }

fn Cell.new(groups: [Group], moment: MomentIndex, sensation: SensationIndex) -> Cell {
  Cell {
    total: groups.sum(
      group => group.recipe.weight(moment, sensation) + group.control.weight(moment, sensation)
    ),
    leads: groups.map(
      group => group.recipe.weight(moment, sensation) - group.control.weight(moment, sensation)
    ),
  }
}

fn Cell.lead(self, swap: Swap) -> Int {
  var sum = 0
  for group, lead in @leads {
    sum += if ((swap >> group) & 1) == 1 { -lead } else { lead }
  }

  sum
}

pub type Contest {
  pub readonly groups: List<Group>,
  pub readonly tasters: TasterCount,
  pub readonly buttons: SensationCount,
  pub readonly threshold: Int,
  cells: List<List<Cell>>,  // By sensation, and then moment.
}

pub fn Contest.new(take groups: List<Group>, buttons: SensationCount) -> Contest {
  require groups.size <= max_groups
    and groups.all(group => group.recipe.tasters == group.control.tasters)

  tasters = TasterCount(groups.sum(group => group.recipe.tasters))
  cells = List.filled_by(
    max_sensations,
    sensation => List.filled_by(moment_count, moment => Cell(groups, moment, sensation)),
  )
  Contest { groups, tasters, buttons, threshold: chance.threshold(tasters, buttons), cells }
}

pub fn Contest.swap_count(self) -> Int { 1 << @groups.size }

// Returns the lead of whichever is ahead after the swap, which is negative if that's the control.
// It's 0 if neither is ahead.
pub fn Contest.lead(self, swap: Swap, moment: MomentIndex, sensation: SensationIndex) -> Int {
  cell = @cells[sensation][moment]
  needed = @threshold * one_vote
  if cell.total < needed { return 0 }  // This is only for speed.

  lead = cell.lead(swap)
  leaders_votes = (cell.total + lead.abs()) / 2
  if lead * lead >= @tasters * one_vote * one_vote and leaders_votes >= needed { lead } else { 0 }
}
