// What the panel found in one recipe: the sensations that clear chance at each moment, and the
// sequence of those that dominate.
import ./chance { is_unlikely, Threshold }
import ./spans { Span }
import ./tallies { one_vote, Tally }
import ./terms { max_sensations, moment_count, MomentIndex, SensationCount, SensationIndex }

pub type Profile { pub readonly tally: Tally, pub readonly threshold: Threshold }
  claim @threshold.tasters == @tally.tasters

pub fn Profile.new(take tally: Tally, buttons: SensationCount) -> Profile {
  threshold = Threshold(tally.tasters, buttons)
  Profile { tally, threshold }
}

pub fn Profile.weight(self, moment: MomentIndex, sensation: SensationIndex) -> Int {
  @tally.weight(moment, sensation)
}

pub fn Profile.clears_chance(self, moment: MomentIndex, sensation: SensationIndex) -> Bool {
  // **Chance.** It has as many whole votes as random pressing would give it under 5% of the time.
  claim result == any agreeing in 0..=@tally.tasters {
    agreeing * one_vote <= @weight(moment, sensation)
      and is_unlikely(@tally.tasters, @threshold.buttons, agreeing)
  }

  @weight(moment, sensation) >= @threshold.votes * one_vote
}

// Returns the sensations that clear chance at this moment, strongest first.
pub fn Profile.sensations_at(self, moment: MomentIndex) -> List<SensationIndex> {
  claim every sensation in 0..max_sensations {
    result.has(sensation) == @clears_chance(moment, sensation)
  }

  claim result.all_distinct(sensation => sensation)
  claim every i in 1..result.size { @weight(moment, result[i - 1]) >= @weight(moment, result[i]) }

  all = List.filled_by(max_sensations, sensation => SensationIndex(sensation))
  all
    .filter(sensation => @clears_chance(moment, sensation))
    .sorted_by(sensation => -@weight(moment, sensation))
}

// If sensations tie for the lead, they all dominate, since the order of the buttons mustn't decide.
fn Profile.dominates(self, moment: MomentIndex, sensation: SensationIndex) -> Bool {
  @clears_chance(moment, sensation)
    and @tally.moments[moment].weights.all(other => other <= @weight(moment, sensation))
}

pub fn Profile.sequence(self) -> List<Span> {
  // A sensation is in the sequence at just those moments when it clears chance and nothing has
  // more.
  claim every moment in 0..moment_count {
    every sensation in 0..max_sensations {
      (any span in result { span.covers(moment, sensation) })
        == (@clears_chance(moment, sensation) and every other in 0..max_sensations {
          @weight(moment, other) <= @weight(moment, sensation)
        })
    }
  }

  claim spans.are_whole_and_in_order(result)

  spans.find((moment, sensation) => @dominates(moment, sensation))
}
