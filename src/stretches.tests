import ./fixtures { contest_of }
import ./tallies { one_vote }

fn stretch(start: MomentIndex, end: Int, sensation: SensationIndex, votes: Int) -> Stretch {
  Stretch { span: Span { start, end, sensation }, weight: votes * one_vote }
}

test "a stretch ends where the other recipe goes ahead" {
  contest = contest_of(List.filled(6, ([(0, 0), (30, 1)], [(0, 1), (30, 0), (90, 1)])), 4)
  expect find(contest) == [
    stretch(0, 30, 0, 180),
    stretch(0, 30, 1, 180),
    stretch(30, 90, 0, 360),
    stretch(30, 90, 1, 360),
  ]
}

test "a lighter stretch has fewer rivals once a heavier one is set aside" {
  contest = contest_of(List.filled(6, ([(0, 0), (40, 2)], [(0, 0), (60, 3)])), 4)
  found = find(contest)
  expect found == [stretch(40, 60, 0, 120), stretch(60, 100, 3, 240), stretch(40, 100, 2, 360)]
  expect count_rivals(contest, found) == [2, 2, 2]

  // Swapping one taster leaves a lead of 4, which is enough for 60 moments to weigh 240.
  expect count_rivals(contest, found[..2]) == [14, 14]
}

test "setting moments aside cuts a swap's stretch in two" {
  contest = contest_of(List.filled(6, ([(0, 0)], [(0, 1)])), 4)
  aside = [stretch(50, 51, 0, 6), stretch(0, 100, 1, 600)]
  (votes, rivals) = each((300, 2), (301, 0))
  expect count_rivals(contest, [stretch(0, 50, 0, votes)] + aside)[0] == rivals
}
