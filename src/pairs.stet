// One taster's tastings of two recipes are paired first with first, and second with second, until
// one recipe's run out.
import ./tastings { Tasting }

// A recipe's tastings once those of every pair are exchanged. Its unpaired ones stay.
pub spec fn swapped(own: [Tasting], other: [Tasting]) -> [Tasting] {
  claim result.size == own.size
  claim every i in 0..own.size {
    result[i] == if i < other.size { other[i] } else { own[i] }
  }

  paired = min(own.size, other.size)
  other[..paired] + own[paired..]
}

pub fn exchange(edit ours: List<Tasting>, edit theirs: List<Tasting>) {
  claim ours == swapped(old ours, old theirs) and theirs == swapped(old theirs, old ours)

  for i in 0..min(ours.size, theirs.size) {
    invariant ours == (old theirs)[..i] + (old ours)[i..]
    invariant theirs == (old ours)[..i] + (old theirs)[i..]

    swap(edit ours[i], edit theirs[i])
  }
}
