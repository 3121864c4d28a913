// A recipe against the control, among the tasters who tasted both: which is ahead in each sensation
// at each moment, and which would be if some of the tasters' votes were swapped.
import ./chance
import ./tallies { one_vote, Tally }
import ./terms {
  max_sensations, max_tasters, moment_count, MomentIndex, SensationCount, SensationIndex,
  TasterCount,
}

pub const max_groups = 12

// Tasters whose votes are swapped together.
pub data Group { recipe: Tally, control: Tally }

// A set of groups, with a bit for each.
pub type Swap = Int where 0 <= it < 1 << max_groups

pub const no_swap: Swap = 0

// The range keeps overflow tests out of the loop over the swaps.
type GroupLead = Int where -max_tasters * one_vote <= it <= max_tasters * one_vote

// One sensation at one moment. `total` is its votes in both recipes, which no swap changes, and
// `leads` has each group's votes for it in the recipe, less those in the control.
data Cell { total: Int, leads: [GroupLead; max_groups] }

fn Cell.new(groups: [Group], moment: MomentIndex, sensation: SensationIndex) -> Cell {
  var cell = Cell { total: 0, leads: [0; max_groups] }
  for i, group in groups {
    (ours, theirs) =
      (group.recipe.weight(moment, sensation), group.control.weight(moment, sensation))
    cell.total += ours + theirs
    cell.leads[i] = ours - theirs
  }

  cell
}

fn Cell.lead(self, swap: Swap) -> Int {
  var sum = 0
  for group in 0..max_groups { sum += @leads[group] * (1 - 2 * ((swap >> group) & 1)) }
  sum
}

pub type Contest {
  pub readonly groups: List<Group>,
  pub readonly tasters: TasterCount,
  pub readonly buttons: SensationCount,
  pub readonly threshold: Int,
  cells: List<List<Cell>>,  // By sensation, and then moment.
}

pub fn Contest.new(take groups: List<Group>, buttons: SensationCount) -> Contest {
  require groups.size <= max_groups
    and groups.all(group => group.recipe.tasters == group.control.tasters)

  tasters = TasterCount(groups.sum(group => group.recipe.tasters))
  cells = List.filled_by(
    max_sensations,
    sensation => List.filled_by(moment_count, moment => Cell(groups, moment, sensation)),
  )
  Contest { groups, tasters, buttons, threshold: chance.threshold(tasters, buttons), cells }
}

pub fn Contest.swap_count(self) -> Int { 1 << @groups.size }

// Returns the lead of whichever is ahead after the swap, which is negative if that's the control.
// It's 0 if neither is ahead.
pub fn Contest.lead(self, swap: Swap, moment: MomentIndex, sensation: SensationIndex) -> Int {
  cell = @cells[sensation][moment]
  needed = @threshold * one_vote
  if cell.total < needed { return 0 }  // This is only for speed.

  lead = cell.lead(swap)
  leaders_votes = (cell.total + lead.abs()) / 2
  if lead * lead >= @tasters * one_vote * one_vote and leaders_votes >= needed { lead } else { 0 }
}
