// The stretches in which a recipe or the control is ahead, and how many swaps can match each one.
import ./contests { Contest, no_swap, Swap }
import ./runs { Runs }
import ./spans { Span }
import ./terms { max_sensations, moment_count, MomentIndex, SensationIndex }

// `weight` is the sum of the leads. It doesn't say who's ahead, so it's the same for a contest
// whose recipe and control are exchanged.
pub data Stretch { span: Span, weight: Int }

// Returns the real tastings' stretches, lightest first.
pub fn find(contest: Contest) -> List<Stretch> {
  found = where_ahead(contest, 1) + where_ahead(contest, -1)
  found.sorted_by(stretch => (stretch.weight, stretch.span.start, stretch.span.sensation))
}

// `side` is 1 for the recipe, and -1 for the control.
fn where_ahead(contest: Contest, side: Int) -> List<Stretch> {
  ahead = spans.find((moment, sensation) => side * contest.lead(no_swap, moment, sensation) > 0)
  ahead.map(span => {
    var weight = 0
    for moment in span.start..span.end {
      weight += side * contest.lead(no_swap, moment, span.sensation)
    }

    Stretch { span, weight }
  })
}

// For each of the stretches, counts the swaps that have one at least as heavy, once the stretches
// after it in the list are set aside.
//
// There can be 2,000 stretches, which is too many to search every swap again for each. So it works
// backward: a swap begins with all of them set aside, and gets them back one at a time.
pub fn count_rivals(contest: Contest, stretches: [Stretch]) -> List<Int> {
  require stretches.is_empty() or not contest.groups.is_empty()

  rest = spans.find(
    (moment, sensation) => not stretches.any(stretch => stretch.span.covers(moment, sensation))
  )
  var rivals = List.filled(stretches.size, 0)

  // Swapping all the other groups gives the same weights, so each search counts for two swaps.
  for swap in 0..contest.swap_count() / 2 {
    var search = Search(contest, swap)
    for span in rest { search.include(span) }
    for i, stretch in stretches {
      search.include(stretch.span)
      if search.heaviest >= stretch.weight { rivals[i] += 2 }
    }
  }

  rivals
}

// The weight of a swap's heaviest stretch, in the spans that have been included so far.
type Search { contest: read Contest, swap: Swap, sensations: List<Runs>, heaviest: Int = 0 }

fn Search.new(contest: Contest, swap: Swap) -> Search {
  Search { contest, swap, sensations: List.filled(max_sensations, Runs()) }
}

fn Search.include(edit self, span: Span) {
  edit row = @sensations[span.sensation]
  for moment in span.start..span.end {
    row.fill(moment, @contest.lead(@swap, moment, span.sensation))
  }

  @heaviest = max(@heaviest, row.heaviest)
}
