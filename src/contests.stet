// A recipe against the control, among the tasters who tasted both: which is ahead in each sensation
// at each moment, and which would be if some of the tasters' tastings were swapped.
//
// A *swap* exchanges the two tastings of each pair, for some of the groups. A *mirror* changes no
// tasting, and only names the other recipe as the control.
import ./chance { Threshold }
import ./tallies { one_vote, Tally }
import ./terms {
  max_sensations, max_tasters, moment_count, MomentIndex, SensationCount, SensationIndex,
  TasterCount,
}

part proofs/contests

pub const max_groups = 12

// Tasters who are swapped together, with their votes as they are and as a swap leaves them.
pub data Group { recipe: Tally, control: Tally, swapped_recipe: Tally, swapped_control: Tally }

pub spec fn Group.after(self, is_in_swap: Bool) -> Group {
  if not is_in_swap { return self }
  Group {
    recipe: @swapped_recipe,
    control: @swapped_control,
    swapped_recipe: @recipe,
    swapped_control: @control,
  }
}

// The same tasters, had the recipe been named as the control.
pub spec fn Group.mirrored(self) -> Group {
  Group {
    recipe: @control,
    control: @recipe,
    swapped_recipe: @swapped_control,
    swapped_control: @swapped_recipe,
  }
}

// **No extra weight.** Swapped or not, the two recipes have a vote from as many tasters.
pub fn Group.is_even(self) -> Bool {
  @recipe.tasters == @control.tasters
    and @recipe.tasters == @swapped_recipe.tasters
    and @recipe.tasters == @swapped_control.tasters
}

// One sensation's votes at one moment, in each of the two recipes.
pub spec data Totals { recipe: Int, control: Int }

pub spec fn votes(groups: [Group], moment: MomentIndex, sensation: SensationIndex) -> Totals {
  Totals {
    recipe: groups.sum(group => group.recipe.weight(moment, sensation)),
    control: groups.sum(group => group.control.weight(moment, sensation)),
  }
}

// A set of groups, with a bit for each.
pub type Swap = Int where 0 <= it < 1 << max_groups

pub const no_swap: Swap = 0

pub spec fn is_swapped(swap: Int, group: Int) -> Bool { group >= 0 and ((swap >> group) & 1) == 1 }

// The range keeps overflow tests out of the loop over the swaps.
type Gain = Int where -max_tasters * one_vote <= it <= max_tasters * one_vote

// One sensation at one moment, in one recipe. `gains` has what swapping each group adds to its
// votes, and no swap takes them above `most`.
data Cell { votes: Int, gains: [Gain; max_groups], most: Int }

// One group's votes in a cell, as they are and as a swap leaves them.
data GroupWeight { real: Int, swapped: Int }

fn Cell.new(weights: [GroupWeight]) -> Cell {
  require weights.size <= max_groups

  claim result.is_made_from(weights)

  var cell = Cell { votes: 0, gains: [0; max_groups], most: 0 }
  for i, weight in weights {
    cell.votes += weight.real
    cell.gains[i] = weight.swapped - weight.real
    cell.most += max(weight.real, weight.swapped)
  }

  cell
}

fn Cell.votes_after(self, swap: Swap) -> Int {
  claim result == @votes + @gain_of_first(max_groups, swap)

  var gain = 0
  for group in 0..max_groups { gain += @gains[group] * ((swap >> group) & 1) }

  @votes + gain
}

data Cells { recipe: Cell, control: Cell }

fn cells_at(groups: [Group], moment: MomentIndex, sensation: SensationIndex) -> Cells {
  require groups.size <= max_groups

  claim are_made_from(result, groups, moment, sensation)

  ours = groups.map(group => GroupWeight {
    real: group.recipe.weight(moment, sensation),
    swapped: group.swapped_recipe.weight(moment, sensation),
  })

  theirs = groups.map(group => GroupWeight {
    real: group.control.weight(moment, sensation),
    swapped: group.swapped_control.weight(moment, sensation),
  })

  Cells { recipe: Cell(ours), control: Cell(theirs) }
}

pub type Contest {
  pub readonly groups: List<Group>,
  pub readonly tasters: TasterCount,
  pub readonly threshold: Threshold,
  cells: List<List<Cells>>,  // By sensation, and then moment.
}
  claim @groups.size <= max_groups and every group in @groups { group.is_even() }
  claim @tasters == @groups.sum(group => group.recipe.tasters)
  claim @threshold.tasters == @tasters
  claim @cells.size == max_sensations and every sensation in 0..max_sensations {
    @cells[sensation].size == moment_count and every moment in 0..moment_count {
      are_made_from(@cells[sensation][moment], @groups, moment, sensation)
    }
  }

pub fn Contest.new(take groups: List<Group>, buttons: SensationCount) -> Contest {
  require groups.size <= max_groups and groups.all(group => group.is_even())

  claim result.groups == old groups and result.threshold.buttons == buttons

  tasters = TasterCount(groups.sum(group => group.recipe.tasters))
  cells = List.filled_by(
    max_sensations,
    sensation => List.filled_by(moment_count, moment => cells_at(groups, moment, sensation)),
  )
  Contest { groups, tasters, threshold: Threshold(tasters, buttons), cells }
}

pub fn Contest.swap_count(self) -> Int { 1 << @groups.size }

pub spec fn Contest.groups_after(self, swap: Int) -> [Group] {
  claim result.size == @groups.size
    and every i, group in @groups { result[i] == group.after(is_swapped(swap, i)) }

  range_list(0, @groups.size).map(i => @groups[i].after(is_swapped(swap, i)))
}

pub spec fn Contest.is_ahead(self, ours: Int, theirs: Int) -> Bool {
  lead = ours - theirs
  lead > 0 and lead * lead >= @tasters * one_vote * one_vote and ours >= @threshold.votes * one_vote
}

pub spec fn Contest.lead_after(
  self,
  swap: Int,
  moment: MomentIndex,
  sensation: SensationIndex,
) -> Int {
  opaque
  Totals { recipe: ours, control: theirs } = votes(@groups_after(swap), moment, sensation)
  if @is_ahead(ours, theirs) or @is_ahead(theirs, ours) { ours - theirs } else { 0 }
}

// Whether this is what the other contest would be, had that swap been its real tastings.
pub spec fn Contest.is_swap_of(self, other: Contest, swap: Int) -> Bool {
  0 <= swap < other.swap_count()
    and @threshold.buttons == other.threshold.buttons
    and @groups == other.groups_after(swap)
}

// Whether this is the other contest, with its recipe named as the control.
pub spec fn Contest.is_mirror_of(self, other: Contest) -> Bool {
  @threshold.buttons == other.threshold.buttons
    and @groups == other.groups.map(group => group.mirrored())
}

// Returns the lead of whichever is ahead after the swap, which is negative if that's the control.
// It's 0 if neither is ahead.
pub fn Contest.lead(self, swap: Swap, moment: MomentIndex, sensation: SensationIndex) -> Int {
  claim result == @lead_after(swap, moment, sensation)

  proof cells_have_the_votes(self, swap, moment, sensation)
  Cells { recipe, control } = @cells[sensation][moment]
  needed = @threshold.votes * one_vote
  if max(recipe.most, control.most) < needed { return 0 }  // This is only for speed.

  (ours, theirs) = (recipe.votes_after(swap), control.votes_after(swap))
  lead = ours - theirs
  if lead * lead >= @tasters * one_vote * one_vote and max(ours, theirs) >= needed {
    lead
  } else {
    0
  }
}
