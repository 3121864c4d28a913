// Adds up a recipe's tastings. Each taster has one vote at each moment, which is shared equally
// among their tastings of the recipe.
import ./gathering { repeats_of, saved_repeats }
import ./state { Panel }
import ./tastings { Tasting }
import ./terms {
  average_scale, Code, Name, max_repeats, max_sensations, max_tasters, moment_count, MomentIndex,
  SensationIndex, TasterCount,
}

// The weight of one vote, which splits exactly among a taster's repeats.
pub const one_vote = average_scale

// The votes at one moment, with a weight for each sensation.
pub type Votes { pub readonly tasters: TasterCount, pub readonly weights: List<Int> }
  claim @weights.size == max_sensations and every weight in @weights { weight >= 0 }
  // **One vote each.** There are exactly as many votes as tasters, however often they tasted.
  claim @weights.sum() == @tasters * one_vote

// Casts one taster's vote. `choices` has what they chose at this moment in each of their tastings.
fn Votes.cast(edit self, choices: [SensationIndex]) {
  require 1 <= choices.size <= max_repeats and @tasters < max_tasters

  claim @tasters == old @tasters + 1
  claim every sensation in 0..max_sensations {
    (@weights[sensation] - (old @weights)[sensation]) * choices.size
      == choices.count(choice => choice == sensation) * one_vote
  }

  part = one_vote / choices.size
  prove part * choices.size == one_vote
  for done, choice in choices {
    invariant @weights.size == max_sensations
      and @weights.sum() == (old @weights).sum() + done * part

    @weights[choice] += part
  }

  @tasters += 1
}

pub type Tally { pub readonly tasters: TasterCount, pub readonly moments: List<Votes> }
  claim @moments.size == moment_count and every votes in @moments { votes.tasters == @tasters }

pub fn Tally.new() -> Tally {
  no_votes = Votes { tasters: 0, weights: List.filled(max_sensations, 0) }
  Tally { tasters: 0, moments: List.filled(moment_count, no_votes) }
}

pub fn Tally.weight(self, moment: MomentIndex, sensation: SensationIndex) -> Int {
  @moments[moment].weights[sensation]
}

// The part of a taster's one vote that these tastings give to this sensation.
pub spec fn vote(repeats: [Tasting], moment: MomentIndex, sensation: Int) -> Int {
  if repeats.is_empty() { return 0 }
  repeats.count(tasting => tasting.sensation_at(moment) == sensation) * one_vote / repeats.size
}

// Call this once for each taster, with all of their tastings of the recipe.
pub fn Tally.add_taster(edit self, repeats: [Tasting]) {
  require 1 <= repeats.size <= max_repeats and @tasters < max_tasters

  claim @tasters == old @tasters + 1

  // A sensation gains the fraction of this taster's tastings in which they held it.
  claim every moment in 0..moment_count {
    every sensation in 0..max_sensations {
      (@moments[moment].weights[sensation] - (old @moments)[moment].weights[sensation])
          * repeats.size
        == repeats.count(tasting => tasting.sensation_at(moment) == sensation) * one_vote
    }
  }

  claim every moment in 0..moment_count {
    every sensation in 0..max_sensations {
      @moments[moment].weights[sensation]
        == (old @moments)[moment].weights[sensation] + vote(repeats, moment, sensation)
    }
  }

  for moment in 0..moment_count {
    @moments[moment].cast(repeats.map(tasting => tasting.sensation_at(moment)))
  }

  @tasters += 1
}

// **No extra weight.** Each taster counts once, and each of their tastings once within their vote.
pub spec fn is_tally_of(found: Tally, tasters: [Name], repeats: fn(Name) -> [Tasting]) -> Bool {
  found.tasters == tasters.count(taster => not repeats(taster).is_empty())
    and every moment in 0..moment_count {
      every sensation in 0..max_sensations {
        found.moments[moment].weights[sensation]
          == tasters.sum(taster => vote(repeats(taster), moment, sensation))
      }
    }
}

// `codes` are the recipe's.
pub fn gather(panel: Panel, tasters: [Name], codes: [Code]) -> Tally {
  claim is_tally_of(result, tasters, taster => saved_repeats(panel, codes, taster))

  var found = Tally()
  for done, taster in tasters {
    invariant is_tally_of(found, tasters[..done], each => saved_repeats(panel, codes, each))

    repeats = repeats_of(panel, codes, taster)
    if not repeats.is_empty() { found.add_taster(repeats) }
  }

  found
}
