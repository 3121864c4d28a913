// Rules that hold for any panel's verdict. They only look at saved tastings and at replies.
import random
import ./fixtures { bitter_from, save_session, Tasted, tasting }
import ./tastings { Tasting }
import ./terms { Code, Elapsed }

// Their tastings of each recipe are saved under its first codes, in order.
data Taster { name: Name, std: List<Tasting>, new: List<Tasting> }

type Repeats = Int where 1 <= it <= 4

const samples: List<(Code, Name)> = List.filled_by(4, i => (Code("10{i}"), Name("std")))
  + List.filled_by(4, i => (Code("20{i}"), Name("new")))

fn closed_session(tasters: [Taster]) -> State {
  var state = State(), tastings = List<Tasted>()
  for taster in tasters {
    for (first_code, repeats) in [(100, taster.std), (200, taster.new)] {
      for i, chewed in repeats {
        tastings.push(Tasted {
          taster: taster.name,
          code: Code("{first_code + i}"),
          tasting: chewed,
        })
      }
    }
  }

  save_session(edit state, "gum", samples, tasters.map(taster => taster.name), tastings)
  state.apply(:close("gum"))
  state
}

fn verdict_on(tasters: [Taster], control: Name = "std", recipe: Name = "new") -> Text {
  write(closed_session(tasters), "gum", :verdict(control, [recipe]))
}

// Three presses in four follow the story, which has a sensation for each quarter of the mouthful.
fn chew(edit rng: random.Rng, story: [Int]) -> Tasting {
  var presses = List<(Elapsed, SensationIndex)>()
  for quarter, usual in story {
    sensation = if rng.below(4) == 0 { rng.below(4) } else { usual }
    presses.push((Elapsed(25 * quarter + rng.below(10)), SensationIndex(sensation)))
  }

  tasting(presses, 100)
}

// Each code has a story of its own. `repeats` has how often each taster tastes std, and new.
fn draw_panel(seed: Int, repeats: [(Repeats, Repeats)]) -> List<Taster> {
  var rng = random.new(seed)
  stories = List.filled_by(8, _ => List.filled_by(4, _ => rng.below(4)))
  List.filled_by(repeats.size, seat => Taster {
    name: Name("t{seat}"),
    std: List.filled_by(repeats[seat].0, i => chew(edit rng, stories[i])),
    new: List.filled_by(repeats[seat].1, i => chew(edit rng, stories[4 + i])),
  })
}

// If the recipes are alike, a taster's first tastings of the two could as well have come the other
// way round, and so could their second.
fn traded(tasters: [Taster], chosen: Int) -> List<Taster> {
  var others = copy tasters
  for seat in 0..tasters.size {
    if chosen / 2.pow(seat) % 2 == 0 { continue }
    edit taster = others[seat]
    for i in 0..min(taster.std.size, taster.new.size) {
      swap(edit taster.std[i], edit taster.new[i])
    }
  }

  others
}

test "however often each recipe was tasted, under 5% of the equally likely panels are different" (
  seed: Int,
  repeats: [(Repeats, Repeats); 6],
) {
  set_time_limit(120s)
  tasters = draw_panel(seed, repeats)
  replies = List.filled_by(64, chosen => verdict_on(traded(tasters, chosen)))
  expect 100 * replies.count(reply => reply.contains("different")) < 5 * 64
}

test "however often each recipe was tasted, either can be the control" (
  seed: Int,
  repeats: [(Repeats, Repeats); 8],
) {
  tasters = draw_panel(seed, repeats)
  expect verdict_on(tasters, "std", "new").replace("\nnew ", "\nstd ")
    == verdict_on(tasters, "new", "std")
}

// When bitter comes in std, and in new. At 100 it never does. No two kinds' recipes are as far
// apart, so tasters only tie with those who pressed just what they did.
table Kind | in_std: Elapsed | in_new: Elapsed {
  unmoved  | 100             | 100
  early    | 100             | 20
  late     | 100             | 70
  hastened | 60              | 10
  contrary | 40              | 100
}

fn named_in_order(kinds: [Kind]) -> List<Taster> {
  List.filled_by(kinds.size, seat => Taster {
    name: Name("t{seat.zero_pad(2)}"),
    std: [bitter_from(kinds[seat].in_std)],
    new: [bitter_from(kinds[seat].in_new)],
  })
}

test "the same presses get the same verdict under other names, if there's no tie to settle" (
  kinds: [Kind; 30],
  seed: Int,
) {
  set_time_limit(120s)
  var rng = random.new(seed), shuffled = kinds
  rng.shuffle(edit shuffled)
  expect verdict_on(named_in_order(shuffled)) == verdict_on(named_in_order(kinds))
}
