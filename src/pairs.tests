import ./fixtures { bitter_from }

test "a distance is the exact average over the pairs, and leaves out the unpaired tastings" {
  ours = [bitter_from(50), bitter_from(50), bitter_from(50)]
  theirs = [bitter_from(40), bitter_from(50), bitter_from(51), bitter_from(100)]
  expect 3 * distance(ours, theirs) == 11 * average_scale
  expect distance(theirs, ours) == distance(ours, theirs)
}
