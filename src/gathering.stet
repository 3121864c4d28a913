// Gathers a recipe's saved tastings, taster by taster, into its tally.
import ./state { Serving, State }
import ./tallies { one_vote, Tally }
import ./tastings { Tasting }
import ./terms { Code, max_sensations, moment_count, MomentIndex, Name }

// How many of these codes the taster has tasted.
pub spec fn times_tasted(state: State, session: Name, codes: [Code], taster: Name) -> Int {
  codes.count(code => state.saved(Serving { session, taster, code }) is not none)
}

// In how many of those tastings they held this sensation at this moment.
spec fn times_held(
  state: State,
  session: Name,
  codes: [Code],
  taster: Name,
  moment: MomentIndex,
  sensation: Int,
) -> Int {
  codes.count(code => {
    state.saved(Serving { session, taster, code }) is some(tasting)
      and tasting.sensation_at(moment) == sensation
  })
}

// The part of the taster's one vote that goes to this sensation.
pub spec fn vote(
  state: State,
  session: Name,
  codes: [Code],
  taster: Name,
  moment: MomentIndex,
  sensation: Int,
) -> Int {
  tasted = times_tasted(state, session, codes, taster)
  if tasted == 0 { return 0 }
  times_held(state, session, codes, taster, moment, sensation) * one_vote / tasted
}

pub fn tally(state: State, session: Name, codes: [Code]) -> Tally {
  spec tasters = state.tasters_of(session)

  // **No extra weight.** Each taster counts once, and each of their tastings once within their
  // vote.
  claim result.tasters == tasters.count(taster => times_tasted(state, session, codes, taster) > 0)
  claim every moment in 0..moment_count {
    every sensation in 0..max_sensations {
      result.moments[moment].weights[sensation]
        == tasters.sum(taster => vote(state, session, codes, taster, moment, sensation))
    }
  }

  var found = Tally()
  for done, taster in state.tasters_of(session) {
    invariant found.tasters
      == tasters[..done].count(each => times_tasted(state, session, codes, each) > 0)
    invariant every moment in 0..moment_count {
      every sensation in 0..max_sensations {
        found.moments[moment].weights[sensation]
          == tasters[..done].sum(each => vote(state, session, codes, each, moment, sensation))
      }
    }

    repeats = repeats_of(state, session, codes, taster)
    if not repeats.is_empty() { found.add_taster(repeats) }
  }

  found
}

fn repeats_of(state: State, session: Name, codes: [Code], taster: Name) -> List<Tasting> {
  claim result.size == times_tasted(state, session, codes, taster)
  claim every moment in 0..moment_count {
    every sensation in 0..max_sensations {
      result.count(tasting => tasting.sensation_at(moment) == sensation)
        == times_held(state, session, codes, taster, moment, sensation)
    }
  }

  codes.filter_map(code => state.tasting(Serving { session, taster, code }))
}
