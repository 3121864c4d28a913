// Gathers a recipe's saved tastings, taster by taster, into its tally.
import ./state { Panel }
import ./tallies { one_vote, Tally }
import ./tastings { Tasting }
import ./terms { Code, max_sensations, moment_count, MomentIndex, Name }

// How many of these codes the taster has tasted.
pub spec fn times_tasted(panel: Panel, codes: [Code], taster: Name) -> Int {
  codes.count(code => panel.saved(taster, code) is not none)
}

// In how many of those tastings they held this sensation at this moment.
spec fn times_held(
  panel: Panel,
  codes: [Code],
  taster: Name,
  moment: MomentIndex,
  sensation: Int,
) -> Int {
  codes.count(code => {
    panel.saved(taster, code) is some(tasting) and tasting.sensation_at(moment) == sensation
  })
}

// The part of the taster's one vote that goes to this sensation.
pub spec fn vote(
  panel: Panel,
  codes: [Code],
  taster: Name,
  moment: MomentIndex,
  sensation: Int,
) -> Int {
  tasted = times_tasted(panel, codes, taster)
  if tasted == 0 { return 0 }
  times_held(panel, codes, taster, moment, sensation) * one_vote / tasted
}

pub fn tally(panel: Panel, codes: [Code]) -> Tally {
  spec tasters = panel.tasters()

  // **No extra weight.** Each taster counts once, and each of their tastings once within their
  // vote.
  claim result.tasters == tasters.count(taster => times_tasted(panel, codes, taster) > 0)
  claim every moment in 0..moment_count {
    every sensation in 0..max_sensations {
      result.moments[moment].weights[sensation]
        == tasters.sum(taster => vote(panel, codes, taster, moment, sensation))
    }
  }

  var found = Tally()
  for done, taster in panel.tasters() {
    invariant found.tasters == tasters[..done].count(each => times_tasted(panel, codes, each) > 0)
    invariant every moment in 0..moment_count {
      every sensation in 0..max_sensations {
        found.moments[moment].weights[sensation]
          == tasters[..done].sum(each => vote(panel, codes, each, moment, sensation))
      }
    }

    repeats = repeats_of(panel, codes, taster)
    if not repeats.is_empty() { found.add_taster(repeats) }
  }

  found
}

fn repeats_of(panel: Panel, codes: [Code], taster: Name) -> List<Tasting> {
  claim result.size == times_tasted(panel, codes, taster)
  claim every moment in 0..moment_count {
    every sensation in 0..max_sensations {
      result.count(tasting => tasting.sensation_at(moment) == sensation)
        == times_held(panel, codes, taster, moment, sensation)
    }
  }

  codes.filter_map(code => panel.tasting(taster, code))
}
