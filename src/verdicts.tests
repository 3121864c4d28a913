import ./contests { Group }
import ./fixtures { contest_of }
import ./spans { Span }
import ./terms { Elapsed, SensationIndex }

test "a panel is too small just when even full agreement can't show a difference" {
  (tasters, recipes) = (each(0..=10), RecipeCount(each(1..=max_recipes)))
  opposite = judge(contest_of(List.filled(tasters, ([(0, 0)], [(0, 1)])), 4), recipes).verdict
  alike = judge(contest_of(List.filled(tasters, ([(0, 0)], [(0, 0)])), 4), recipes).verdict
  expect (opposite, alike) is (:too_few, :too_few) | (:different, :unclear)
}

test "p is capped at 1, and is 1 with no stretch" {
  contest = contest_of(List.filled(4, ([(0, 0)], [(0, each(0, 1))])), 4)
  expect judge(contest, 10) == Judgment { verdict: :too_few, p_swaps: 16, listed: [] }
}

// ## A model that tests in rounds, as the rules are worded

// What a taster holds in each of four parts of the mouthful.
type Choice = Int where 0 <= it < 3
type Choices = [Choice; 4]

const part_ends = [0, 50, 80, 90, 100]

// Three tasters in four follow the story, so that there's often something to list.
data Taster { recipe: Choices, control: Choices, strays: [Choice; 4] }
data Trial { story: (Choices, Choices), tasters: [Taster; 7] }

fn Trial.choices(self) -> List<(Choices, Choices)> {
  @tasters.map(taster => {
    var (recipe, control) = @story
    for part, stray in taster.strays {
      if stray == 2 { recipe[part] = taster.recipe[part] }
      if stray == 2 and part % 2 == 0 { control[part] = taster.control[part] }
    }

    (recipe, control)
  })
}

fn swapped(tasters: [(Choices, Choices)], swap: Int) -> List<(Choices, Choices)> {
  List.filled_by(tasters.size, i => if swap / 2.pow(i) % 2 == 1 {
    (tasters[i].1, tasters[i].0)
  } else {
    tasters[i]
  })
}

fn as_contest(tasters: [(Choices, Choices)]) -> Contest {
  contest_of(tasters.map(((recipe, control)) => (presses(recipe), presses(control))), 20)
}

fn presses(choices: Choices) -> List<(Elapsed, SensationIndex)> {
  List.filled_by(4, part => (Elapsed(part_ends[part]), SensationIndex(choices[part])))
}

// Seven tasters with 20 buttons have a threshold of 2, so any lead that's large enough reaches it.
fn model_stretches(tasters: [(Choices, Choices)], aside: [Span]) -> List<(Span, Int)> {
  var found = List<(Span, Int)>()
  for sensation in 0..3 {
    var before = 0
    for part in 0..4 {
      span = Span { start: part_ends[part], end: part_ends[part + 1], sensation }
      gap = tasters.count(each => each.0[part] == sensation)
        - tasters.count(each => each.1[part] == sensation)
      is_aside =
        aside.any(each => each.sensation == sensation and each.start <= span.start < each.end)
      lead = if gap * gap >= tasters.size and not is_aside { gap } else { 0 }
      weight = lead.abs() * (span.end - span.start)
      if lead * before > 0 {
        (earlier, so_far) = found.pop() else panic("the part before is in a stretch")
        found.push((Span { ..earlier, end: span.end }, so_far + weight))
      } else if lead != 0 {
        found.push((span, weight))
      }

      before = lead
    }
  }

  found
}

fn model_p(tasters: [(Choices, Choices)], aside: [Span], weight: Int, recipes: Int) -> Int {
  var matched = 0
  for swap in 0..128 {
    if model_stretches(swapped(tasters, swap), aside).any(each => each.1 >= weight) { matched += 1 }
  }

  min(matched * recipes, 128)
}

test "a verdict agrees with the model" (trial: Trial, is_one_of_three: Bool) {
  recipes: RecipeCount = if is_one_of_three { 3 } else { 1 }
  tasters = trial.choices()
  var listed = List<Span>()
  loop {
    passed = model_stretches(tasters, listed)
      .filter(each => 100 * model_p(tasters, listed, each.1, recipes) < 5 * 128)
    if passed.is_empty() { break }
    listed.append(passed.map(each => each.0))
  }

  heaviest = model_stretches(tasters, []).map(each => each.1).max()
  judgment = judge(as_contest(tasters), recipes)
  expect judgment.listed.map(stretch => stretch.span)
    == listed.sorted_by(span => (span.start, span.sensation))
  expect judgment.p_swaps
    == (heaviest.map(weight => model_p(tasters, [], weight, recipes)) else 128)
  expect judge(as_contest(swapped(tasters, 127)), recipes) == judgment
}

test "under 5% of a panel's swaps would be found different, though it may be itself" {
  var tasters: List<(Choices, Choices)> = List.filled(6, ([0, 1, 1, 2], [1, 0, 2, 2]))
  tasters.push(
    each(([0, 1, 1, 2], [1, 0, 2, 2]), ([0, 0, 0, 0], [0, 0, 0, 0]), ([0, 0, 2, 1], [1, 1, 1, 2]))
  )
  verdicts = List.filled_by(128, swap => judge(as_contest(swapped(tasters, swap)), 1).verdict)
  expect verdicts[0] is :different and 20 * verdicts.count(verdict => verdict is :different) < 128
}
