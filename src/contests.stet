// A recipe against the control, among the tasters who tasted both: which is ahead in each sensation
// at each moment, and which would be if some of the tasters' votes were swapped.
import ./chance { is_unlikely }
import ./tallies { one_vote, Tally }
import ./terms {
  max_sensations, max_tasters, moment_count, MomentIndex, SensationCount, SensationIndex,
  TasterCount,
}

part proofs/contests

pub const max_groups = 12

// Tasters whose votes are swapped together.
pub data Group { recipe: Tally, control: Tally }

pub spec fn Group.after(self, is_in_swap: Bool) -> Group {
  if is_in_swap { Group { recipe: @control, control: @recipe } } else { self }
}

// The recipe's votes, and the control's.
pub spec fn votes(groups: [Group], moment: MomentIndex, sensation: SensationIndex) -> (Int, Int) {
  (
    groups.sum(group => group.recipe.weight(moment, sensation)),
    groups.sum(group => group.control.weight(moment, sensation)),
  )
}

// A set of groups, with a bit for each.
pub type Swap = Int where 0 <= it < 1 << max_groups

pub const no_swap: Swap = 0

pub spec fn is_swapped(swap: Int, group: Int) -> Bool { group >= 0 and ((swap >> group) & 1) == 1 }

// The range keeps overflow tests out of the loop over the swaps.
type GroupLead = Int where -max_tasters * one_vote <= it <= max_tasters * one_vote

// One sensation at one moment. `total` is its votes in both recipes, which no swap changes, and
// `leads` has each group's votes for it in the recipe, less those in the control.
data Cell { total: Int, leads: [GroupLead; max_groups] }

fn Cell.new(groups: [Group], moment: MomentIndex, sensation: SensationIndex) -> Cell {
  require groups.size <= max_groups

  claim result.is_made_from(groups, moment, sensation)

  var cell = Cell { total: 0, leads: [0; max_groups] }
  for i, group in groups {
    (ours, theirs) =
      (group.recipe.weight(moment, sensation), group.control.weight(moment, sensation))
    cell.total += ours + theirs
    cell.leads[i] = ours - theirs
  }

  cell
}

fn Cell.lead(self, swap: Swap) -> Int {
  claim result == @lead_of_first(max_groups, swap)

  var sum = 0
  for group in 0..max_groups { sum += @leads[group] * (1 - 2 * ((swap >> group) & 1)) }

  sum
}

pub type Contest {
  pub readonly groups: List<Group>,
  pub readonly tasters: TasterCount,
  pub readonly buttons: SensationCount,
  pub readonly threshold: Int,
  cells: List<List<Cell>>,  // By sensation, and then moment.
}
  claim @groups.size <= max_groups
    and every group in @groups { group.recipe.tasters == group.control.tasters }
  claim @tasters == @groups.sum(group => group.recipe.tasters)
  claim 1 <= @threshold <= @tasters + 1
  claim @threshold > @tasters or is_unlikely(@tasters, @buttons, @threshold)
  claim every fewer in 0..@threshold { not is_unlikely(@tasters, @buttons, fewer) }
  claim @cells.size == max_sensations and every sensation in 0..max_sensations {
    @cells[sensation].size == moment_count and every moment in 0..moment_count {
      @cells[sensation][moment].is_made_from(@groups, moment, sensation)
    }
  }

pub fn Contest.new(take groups: List<Group>, buttons: SensationCount) -> Contest {
  require groups.size <= max_groups
    and groups.all(group => group.recipe.tasters == group.control.tasters)

  claim result.groups == old groups and result.buttons == buttons

  tasters = TasterCount(groups.sum(group => group.recipe.tasters))
  cells = List.filled_by(
    max_sensations,
    sensation => List.filled_by(moment_count, moment => Cell(groups, moment, sensation)),
  )
  Contest { groups, tasters, buttons, threshold: chance.threshold(tasters, buttons), cells }
}

pub fn Contest.swap_count(self) -> Int { 1 << @groups.size }

pub spec fn Contest.groups_after(self, swap: Int) -> [Group] {
  claim result.size == @groups.size
    and every i, group in @groups { result[i] == group.after(is_swapped(swap, i)) }

  range_list(0, @groups.size).map(i => @groups[i].after(is_swapped(swap, i)))
}

pub spec fn Contest.is_ahead(self, ours: Int, theirs: Int) -> Bool {
  lead = ours - theirs
  lead > 0 and lead * lead >= @tasters * one_vote * one_vote and ours >= @threshold * one_vote
}

pub spec fn Contest.lead_after(
  self,
  swap: Int,
  moment: MomentIndex,
  sensation: SensationIndex,
) -> Int {
  opaque
  (ours, theirs) = votes(@groups_after(swap), moment, sensation)
  if @is_ahead(ours, theirs) or @is_ahead(theirs, ours) { ours - theirs } else { 0 }
}

// Whether this is what the other contest would be, had that swap been its real tastings.
pub spec fn Contest.is_swap_of(self, other: Contest, swap: Int) -> Bool {
  0 <= swap < other.swap_count()
    and @buttons == other.buttons
    and @groups == other.groups_after(swap)
}

// Returns the lead of whichever is ahead after the swap, which is negative if that's the control.
// It's 0 if neither is ahead.
pub fn Contest.lead(self, swap: Swap, moment: MomentIndex, sensation: SensationIndex) -> Int {
  claim result == @lead_after(swap, moment, sensation)

  proof cell_has_the_votes(self, swap, moment, sensation)
  cell = @cells[sensation][moment]
  needed = @threshold * one_vote
  if cell.total < needed { return 0 }  // This is only for speed.

  lead = cell.lead(swap)
  leaders_votes = (cell.total + lead.abs()) / 2
  if lead * lead >= @tasters * one_vote * one_vote and leaders_votes >= needed { lead } else { 0 }
}
