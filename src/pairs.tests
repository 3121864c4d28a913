import ./fixtures { tasting }
import ./terms { Elapsed }

fn bitter_from(times: [Elapsed]) -> List<Tasting> {
  times.map(at => tasting([(0, 0), (at, 2)], 100))
}

test "a distance is the exact average over the pairs, and leaves out the unpaired tastings" {
  (ours, theirs) = (bitter_from([50, 50, 50]), bitter_from([40, 50, 51, 100]))
  expect 3 * distance(ours, theirs) == 11 * one_moment
  expect distance(theirs, ours) == distance(ours, theirs)
}
