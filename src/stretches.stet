// The stretches in which a recipe or the control is ahead, and how many swaps can match each one.
import ./contests { Contest, no_swap, Swap, Totals }
import ./runs { has_stretch, is_run, Runs }
import ./spans { Span }
import ./terms { max_sensations, moment_count, MomentIndex, SensationIndex }

part proofs/stretches

// `weight` is the sum of the leads. It doesn't say who's ahead, so it's the same in a contest's
// mirror.
pub data Stretch { span: Span, weight: Int }

pub spec fn is_in(stretches: [Stretch], moment: Int, sensation: Int) -> Bool {
  any stretch in stretches { stretch.span.covers(moment, sensation) }
}

pub spec fn are_apart(stretches: [Stretch]) -> Bool {
  every i, one in stretches {
    every j, other in stretches { i == j or is_apart(one.span, other.span) }
  }
}

spec fn is_apart(one: Span, other: Span) -> Bool {
  one.sensation != other.sensation or one.end <= other.start or other.end <= one.start
}

// A sensation's lead at each moment after a swap, with nobody ahead in what's set aside.
pub spec fn leads(
  contest: Contest,
  swap: Int,
  aside: [Stretch],
  sensation: SensationIndex,
) -> [Int] {
  opaque

  claim result.size == moment_count and every moment in 0..moment_count {
    result[moment]
      == if is_in(aside, moment, sensation) {
        0
      } else {
        contest.lead_after(swap, moment, sensation)
      }
  }

  range_list(0, moment_count).map(moment => if is_in(aside, moment, sensation) {
    0
  } else {
    contest.lead_after(swap, moment, sensation)
  })
}

// Whether it's a longest run of moments with the same recipe ahead, and has the sum of their leads.
pub spec fn Stretch.is_real(self, contest: Contest) -> Bool {
  (start, end) = (@span.start, @span.end)
  real = leads(contest, no_swap, [], @span.sensation)
  is_run(real, start, end)
    and not is_run(real, start - 1, end)
    and not is_run(real, start, end + 1)
    and @weight == real[start..end].sum().abs()
}

// Whether the swap has a stretch at least as heavy, in any sensation and for either recipe.
pub spec fn is_rival(contest: Contest, swap: Int, aside: [Stretch], weight: Int) -> Bool {
  any sensation in 0..max_sensations { has_stretch(leads(contest, swap, aside, sensation), weight) }
}

pub spec fn rivals(contest: Contest, aside: [Stretch], weight: Int) -> Int {
  range_list(0, contest.swap_count()).count(swap => is_rival(contest, swap, aside, weight))
}

// Returns the real tastings' stretches, lightest first.
pub fn find(contest: Contest) -> List<Stretch> {
  claim are_apart(result) and every stretch in result { stretch.is_real(contest) }
  claim every moment in 0..moment_count {
    every sensation in 0..max_sensations {
      if contest.lead_after(no_swap, moment, sensation) != 0 { is_in(result, moment, sensation) }
    }
  }

  claim every i in 1..result.size { result[i - 1].weight <= result[i].weight }
  claim every i in 1..result.size { result[i - 1].order() < result[i].order() }

  ours = where_ahead(contest, 1)
  theirs = where_ahead(contest, -1)
  proof sides_are_apart(contest, ours, theirs)
  (ours + theirs).sorted_by(stretch => stretch.order())
}

fn Stretch.order(self) -> (Int, Int, Int) { (@weight, @span.start, @span.sensation) }

// `side` is 1 for the recipe, and -1 for the control.
fn where_ahead(contest: Contest, side: Int) -> List<Stretch> {
  require side == 1 or side == -1

  claim are_just_ahead(result, contest, side)
  claim are_apart(result) and every stretch in result { stretch.is_real(contest) }

  ahead = spans.find((moment, sensation) => contest.lead(no_swap, moment, sensation).sign() == side)
  found = ahead.map(span => Stretch { span, weight: weigh(contest, span) })
  prove every i in 0..found.size { found[i].is_real(contest) } by {
    spans_are_longest(contest, side, ahead, i)
  }

  found
}

fn weigh(contest: Contest, span: Span) -> Int {
  spec real = leads(contest, no_swap, [], span.sensation)

  claim result == real[span.start..span.end].sum().abs()

  var sum = 0
  for moment in span.start..span.end {
    invariant sum == real[span.start..moment].sum()

    sum += contest.lead(no_swap, moment, span.sensation)
  }

  sum.abs()
}

// For each of the stretches, counts the swaps that have one at least as heavy, once the stretches
// after it in the list are set aside.
pub fn count_rivals(contest: Contest, stretches: [Stretch]) -> List<Int> {
  proved require are_apart(stretches)

  claim result.size == stretches.size
  claim every i, stretch in stretches {
    result[i] == rivals(contest, stretches[i + 1..], stretch.weight)
  }

  rest = spans.find((moment, sensation) => not includes(stretches, moment, sensation))
  var counts = List.filled(stretches.size, 0)
  for swap in 0..contest.swap_count() {
    invariant counts.size == stretches.size and every i, stretch in stretches {
      counts[i] == range_list(0, swap)
        .count(each => is_rival(contest, each, stretches[i + 1..], stretch.weight))
    }

    matched = match_each(contest, swap, rest, stretches)
    counts = List.filled_by(counts.size, i => counts[i] + if matched[i] { 1 } else { 0 })
  }

  counts
}

fn includes(stretches: [Stretch], moment: MomentIndex, sensation: SensationIndex) -> Bool {
  claim result == is_in(stretches, moment, sensation)

  stretches.any(
    each => each.span.sensation == sensation and each.span.start <= moment < each.span.end
  )
}

// Returns which of the stretches one swap can match. `rest` has the moments that are in none.
//
// There can be 2,000 stretches, which is too many to search the swap again for each. So it works
// backward: it begins with all of them set aside, and gets them back one at a time.
fn match_each(contest: Contest, swap: Swap, rest: [Span], stretches: [Stretch]) -> List<Bool> {
  proved require are_apart(stretches) and is_the_rest(rest, stretches)

  claim result.size == stretches.size
  claim every i, stretch in stretches {
    result[i] == is_rival(contest, swap, stretches[i + 1..], stretch.weight)
  }

  var search = Search(), matched = List<Bool>()
  for done, span in rest {
    invariant every sensation in 0..max_sensations {
      every moment in 0..moment_count {
        search.rows[sensation].leads[moment]
          == if spans.is_covered(rest[..done], moment, sensation) {
            contest.lead_after(swap, moment, sensation)
          } else {
            0
          }
      }
    }

    search.include(contest, swap, span)
  }

  for done, stretch in stretches {
    // Just the stretches from this one on are still set aside.
    invariant search.has_all_but(contest, swap, stretches[done..])
    invariant matched.size == done and every i in 0..done {
      matched[i] == is_rival(contest, swap, stretches[i + 1..], stretches[i].weight)
    }

    spec before = search
    search.include(contest, swap, stretch.span)
    proof gets_one_back(before, search, contest, swap, stretches, done)
    proof heaviest_decides(search, contest, swap, stretches[done + 1..], stretch.weight)
    matched.push(search.heaviest >= stretch.weight)
  }

  matched
}

// The weight of a swap's heaviest stretch, in the spans that have been included so far. There's a
// row for each sensation.
type Search { rows: List<Runs>, heaviest: Int = 0 }
  claim @rows.size == max_sensations
  claim (every row in @rows { row.heaviest <= @heaviest })
    and any row in @rows { row.heaviest == @heaviest }

fn Search.new() -> Search {
  claim every row in result.rows {
    every lead in row.leads { lead == 0 }
  }

  rows = List.filled(max_sensations, Runs())
  prove rows[0].heaviest == 0
  Search { rows }
}

fn Search.include(edit self, contest: Contest, swap: Swap, span: Span) {
  claim @is_with(old self, contest, swap, span)

  edit row = @rows[span.sensation]
  spec before = row
  for moment in span.start..span.end {
    invariant row.heaviest >= before.heaviest and every each in 0..moment_count {
      row.leads[each]
        == if span.start <= each < moment {
          contest.lead_after(swap, each, span.sensation)
        } else {
          before.leads[each]
        }
    }

    row.fill(moment, contest.lead(swap, moment, span.sensation))
  }

  @heaviest = max(@heaviest, row.heaviest)
}
