part of stretches

// ## The real stretches

spec fn are_just_ahead(found: [Stretch], contest: Contest, side: Int) -> Bool {
  every moment in 0..moment_count {
    every sensation in 0..max_sensations {
      is_in(found, moment, sensation)
        == (contest.lead_after(no_swap, moment, sensation).sign() == side)
    }
  }
}

proof fn sides_are_apart(contest: Contest, ours: [Stretch], theirs: [Stretch]) {
  require are_just_ahead(ours, contest, 1) and are_just_ahead(theirs, contest, -1)
  require are_apart(ours) and are_apart(theirs)

  claim are_apart(ours + theirs)

  prove every one in ours {
    every other in theirs { is_apart(one.span, other.span) }
  } by {
    moment = max(one.span.start, other.span.start)
    prove not (is_in(ours, moment, one.span.sensation)
      and is_in(theirs, moment, one.span.sensation))
  }
}

proof fn spans_are_longest(contest: Contest, side: Int, ahead: [Span], i: Int) {
  require (side == 1 or side == -1) and 0 <= i < ahead.size and spans.are_whole_and_in_order(ahead)

  span = ahead[i]

  require every moment in span.start..span.end {
    contest.lead_after(no_swap, moment, span.sensation).sign() == side
  }

  require every moment in 0..moment_count {
    if contest.lead_after(no_swap, moment, span.sensation).sign() == side {
      spans.is_covered(ahead, moment, span.sensation)
    }
  }

  real = leads(contest, no_swap, [], span.sensation)

  claim is_run(real, span.start, span.end)
    and not is_run(real, span.start - 1, span.end)
    and not is_run(real, span.start, span.end + 1)

  prove not spans.is_covered(ahead, span.start - 1, span.sensation)
    and not spans.is_covered(ahead, span.end, span.sensation)
  prove real[span.start].sign() == side
}

// The same recipe is ahead throughout, going by the votes themselves.
pub proof fn one_recipe_is_ahead(contest: Contest, stretch: Stretch) {
  require stretch.is_real(contest)

  span = stretch.span

  claim contest.lead_after(no_swap, span.start, span.sensation) != 0
  claim every moment in span.start..span.end {
    Totals { recipe: ours, control: theirs } =
      contests.votes(contest.groups, moment, span.sensation)
    if contest.lead_after(no_swap, span.start, span.sensation) > 0 {
      contest.is_ahead(ours, theirs)
    } else {
      contest.is_ahead(theirs, ours)
    }
  }

  contests.no_swap_changes_nothing(contest)
  real = leads(contest, no_swap, [], span.sensation)
  prove every moment in span.start..span.end {
    real[moment] == contest.lead_after(no_swap, moment, span.sensation)
  }
}

// ## Searching a swap

spec fn is_the_rest(rest: [Span], stretches: [Stretch]) -> Bool {
  every moment in 0..moment_count {
    every sensation in 0..max_sensations {
      spans.is_covered(rest, moment, sensation) != is_in(stretches, moment, sensation)
    }
  }
}

spec fn Search.has_all_but(self, contest: Contest, swap: Int, aside: [Stretch]) -> Bool {
  every sensation in 0..max_sensations {
    every moment in 0..moment_count {
      @rows[sensation].leads[moment]
        == if is_in(aside, moment, sensation) {
          0
        } else {
          contest.lead_after(swap, moment, sensation)
        }
    }
  }
}

spec fn Search.is_with(self, before: Search, contest: Contest, swap: Int, span: Span) -> Bool {
  every sensation in 0..max_sensations {
    every moment in 0..moment_count {
      @rows[sensation].leads[moment]
        == if span.covers(moment, sensation) {
          contest.lead_after(swap, moment, sensation)
        } else {
          before.rows[sensation].leads[moment]
        }
    }
  }
}

proof fn gets_one_back(
  before: Search,
  after: Search,
  contest: Contest,
  swap: Int,
  stretches: [Stretch],
  i: Int,
) {
  require 0 <= i < stretches.size and are_apart(stretches)
  require before.has_all_but(contest, swap, stretches[i..])
    and after.is_with(before, contest, swap, stretches[i].span)

  claim after.has_all_but(contest, swap, stretches[i + 1..])
}

proof fn heaviest_decides(
  search: Search,
  contest: Contest,
  swap: Int,
  aside: [Stretch],
  weight: Int,
) {
  require search.has_all_but(contest, swap, aside)

  claim is_rival(contest, swap, aside, weight) == (search.heaviest >= weight)

  prove every sensation in 0..max_sensations {
    has_stretch(leads(contest, swap, aside, sensation), weight)
      == (search.rows[sensation].heaviest >= weight)
  } by {
    row = search.rows[sensation]
    prove leads(contest, swap, aside, sensation) == row.leads
  }
}

// ## Swaps as the real tastings

pub proof fn the_real_tastings_are_a_rival(contest: Contest, stretch: Stretch) {
  require stretch.is_real(contest)

  claim is_rival(contest, no_swap, [], stretch.weight)
}

// Whichever swap is taken as real, the swaps are the same ones in another order.
pub proof fn a_swap_keeps_the_rivals(
  swapped: Contest,
  real: Contest,
  first: Swap,
  aside: [Stretch],
  weight: Int,
) {
  require swapped.is_swap_of(real, first)

  claim rivals(swapped, aside, weight) == rivals(real, aside, weight)
  claim is_rival(swapped, no_swap, aside, weight) == is_rival(real, first, aside, weight)

  all = real.swap_count()
  prove every swap in 0..all {
    is_rival(swapped, swap, aside, weight) == is_rival(real, first ^ swap, aside, weight)
  } by {
    rivals_combine(swapped, real, first, Swap(swap), aside, weight)
  }

  prove every swap in 0..all { 0 <= (first ^ swap) < all }

  combining_keeps_a_count(real.groups.size, first, all, swap => is_rival(real, swap, aside, weight))
  rivals_combine(swapped, real, first, no_swap, aside, weight)
}

proof fn rivals_combine(
  swapped: Contest,
  real: Contest,
  first: Swap,
  second: Swap,
  aside: [Stretch],
  weight: Int,
) {
  require swapped.is_swap_of(real, first)

  claim is_rival(swapped, second, aside, weight) == is_rival(real, first ^ second, aside, weight)

  prove every sensation in 0..max_sensations {
    leads(swapped, second, aside, sensation) == leads(real, first ^ second, aside, sensation)
  } by {
    prove every moment in 0..moment_count {
      swapped.lead_after(second, moment, sensation)
        == real.lead_after(first ^ second, moment, sensation)
    } by {
      contests.swaps_combine(swapped, real, first, second, moment, sensation)
    }
  }
}

proof fn combining_twice_undoes(groups: Int, first: Swap, second: Swap) {
  require 0 <= groups <= contests.max_groups and first < 1 << groups and second < 1 << groups

  claim 0 <= (first ^ second) < 1 << groups and (first ^ (first ^ second)) == second
}

proof fn combining_keeps_a_count(groups: Int, first: Swap, done: Int, f: fn(Int) -> Bool) {
  decreases done
  require 0 <= groups <= contests.max_groups and first < 1 << groups and 0 <= done <= 1 << groups

  all = 1 << groups

  claim range_list(0, all).count(i => (first ^ i) < done and f(first ^ i))
    == range_list(0, done).count(f)

  if done == 0 { return }
  combining_keeps_a_count(groups, first, done - 1, f)
  at = first ^ (done - 1)
  combining_twice_undoes(groups, first, Swap(done - 1))
  prove every i in 0..all { i == at or (first ^ i) != done - 1 }

  count_differs_at(
    range_list(0, all),
    at,
    i => (first ^ i) < done and f(first ^ i),
    i => (first ^ i) < done - 1 and f(first ^ i),
  )
}

// ## Naming the other recipe as the control

proof fn a_mirror_has_the_same_runs(one: [Int], other: [Int], start: Int, end: Int) {
  require one.size == other.size and every i, lead in one { other[i] == -lead }

  claim is_run(one, start, end) == is_run(other, start, end)
  claim if 0 <= start <= end <= one.size { one[start..end].sum() == -other[start..end].sum() }
}

proof fn a_mirror_has_the_same_weights(one: [Int], other: [Int], weight: Int) {
  require one.size == other.size and every i, lead in one { other[i] == -lead }

  claim has_stretch(one, weight) == has_stretch(other, weight)

  prove every start in 0..=one.size {
    every end in start..=one.size {
      is_run(one, start, end) == is_run(other, start, end)
        and one[start..end].sum().abs() == other[start..end].sum().abs()
    }
  } by {
    a_mirror_has_the_same_runs(one, other, start, end)
  }
}

pub proof fn a_mirror_keeps_the_rivals(
  one: Contest,
  other: Contest,
  aside: [Stretch],
  weight: Int,
) {
  require other.is_mirror_of(one)

  claim rivals(one, aside, weight) == rivals(other, aside, weight)

  prove every swap in 0..one.swap_count() {
    is_rival(one, swap, aside, weight) == is_rival(other, swap, aside, weight)
  } by {
    a_mirror_keeps_a_rival(one, other, swap, aside, weight)
  }
}

proof fn a_mirror_keeps_a_rival(
  one: Contest,
  other: Contest,
  swap: Int,
  aside: [Stretch],
  weight: Int,
) {
  require other.is_mirror_of(one)

  claim is_rival(one, swap, aside, weight) == is_rival(other, swap, aside, weight)

  prove every sensation in 0..max_sensations {
    has_stretch(leads(one, swap, aside, sensation), weight)
      == has_stretch(leads(other, swap, aside, sensation), weight)
  } by {
    prove every moment in 0..moment_count {
      other.lead_after(swap, moment, sensation) == -one.lead_after(swap, moment, sensation)
    } by {
      contests.a_mirror_negates_the_lead(one, other, swap, moment, sensation)
    }

    a_mirror_has_the_same_weights(
      leads(one, swap, aside, sensation),
      leads(other, swap, aside, sensation),
      weight,
    )
  }
}

pub proof fn a_mirror_keeps_the_stretches(one: Contest, other: Contest) {
  require other.is_mirror_of(one)

  claim find(one) == find(other)

  (ours, theirs) = (find(one), find(other))
  prove every stretch in ours { theirs.has(stretch) } by {
    // It's real in the other contest too, so it's found there.
    a_mirror_keeps_a_stretch(one, other, stretch)
    a_real_stretch_is_found(other, theirs, stretch)
  }

  prove every stretch in theirs { ours.has(stretch) } by {
    // The same goes the other way.
    a_mirror_keeps_a_stretch(one, other, stretch)
    a_real_stretch_is_found(one, ours, stretch)  // So it's found in the first contest.
  }

  same_members_sorted(ours, theirs, (a, b) => a.order() < b.order())
}

proof fn a_mirror_keeps_a_stretch(one: Contest, other: Contest, stretch: Stretch) {
  require other.is_mirror_of(one)

  claim stretch.is_real(one) == stretch.is_real(other)

  (start, end, sensation) = (stretch.span.start, stretch.span.end, stretch.span.sensation)
  prove every moment in 0..moment_count {
    other.lead_after(no_swap, moment, sensation) == -one.lead_after(no_swap, moment, sensation)
  } by {
    contests.a_mirror_negates_the_lead(one, other, no_swap, moment, sensation)
  }

  (ours, theirs) = (leads(one, no_swap, [], sensation), leads(other, no_swap, [], sensation))
  a_mirror_has_the_same_runs(ours, theirs, start, end)
}

proof fn a_real_stretch_is_found(contest: Contest, found: [Stretch], stretch: Stretch) {
  require stretch.is_real(contest) and every each in found { each.is_real(contest) }
  require every moment in 0..moment_count {
    every sensation in 0..max_sensations {
      if contest.lead_after(no_swap, moment, sensation) != 0 { is_in(found, moment, sensation) }
    }
  }

  claim found.has(stretch)

  span = stretch.span
  real = leads(contest, no_swap, [], span.sensation)
  prove real[span.start] != 0
  prove is_in(found, span.start, span.sensation)
  if found.first_where(each => each.span.covers(span.start, span.sensation)) is some(other) {
    prove other.is_real(contest)
    prove other.span.start == span.start
    prove other.span.end == span.end
  }
}
