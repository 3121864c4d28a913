// The results of a closed session, as the leader reads them. Each report has a section, whose first
// function makes the reply.
import ./contests { Contest, no_swap, Totals }
import ./dealing
import ./differences { leads }
import ./profiles { Profile }
import ./protocol { listing, Report }
import ./rejection { Rejection }
import ./rounding { add_with_places, rounded, with_places }
import ./sessions { Session }
import ./spans { Span }
import ./state { Panel, State }
import ./stretches { Stretch }
import ./tallies { one_vote }
import ./terms { Code, moment_count, MomentIndex, Name, SensationIndex }
import ./timings { Figures, Lengths }
import ./verdicts { Judgment, RecipeCount }

// Returns the reply.
pub fn write(state: State, session: Name, report: Report) -> Text {
  // Each report is made from the session and the recipes that were asked for.
  claim if succeeds {
    (panel, plan) = (state.panel(session), state.session(session))
    match report {
      :sequence(recipe) => result == sequence(panel, plan, recipe)
      :shares(recipe) => result == shares(panel, plan, recipe)
      :compare(first, second) => result == comparison(panel, plan, first, second)
      :verdict(control, recipes) => result == verdict(panel, plan, control, recipes)
      :timing(recipe) => result == timing(panel, plan, recipe)
    }
  }

  plan = state.session(session)
  panel = state.panel(session)
  match report {
    :sequence(recipe) => sequence(panel, plan, recipe)
    :shares(recipe) => shares(panel, plan, recipe)
    :compare(first, second) => comparison(panel, plan, first, second)
    :verdict(control, recipes) => verdict(panel, plan, control, recipes)
    :timing(recipe) => timing(panel, plan, recipe)
  }
}

// ## What the reports share

// Every report refuses an open session or an unknown recipe here.
fn known_codes(plan: Session, recipe: Name) -> List<Code> {
  claim if not plan.is_closed {
    fails Rejection.session_open
  } else if plan.codes_of(recipe).is_empty() {
    fails Rejection.no_such_recipe
  } else {
    succeeds and result == plan.codes_of(recipe)
  }

  codes = plan.codes_of(recipe)
  if codes.is_empty() { fail Rejection.no_such_recipe }
  codes
}

fn profile_of(panel: Panel, plan: Session, recipe: Name) -> Profile {
  claim succeeds == (plan.is_closed and not plan.codes_of(recipe).is_empty())
  claim if succeeds {
    result.tally == tallies.gather(panel, panel.tasters(), plan.codes_of(recipe))
  }

  // Chance is one in however many sensations the session offered, whether or not they were pressed.
  claim if succeeds { result.threshold.buttons == plan.sensations.size }

  codes = known_codes(plan, recipe)
  Profile(tallies.gather(panel, panel.tasters(), codes), plan.sensations.size)
}

// How many tasters each recipe had, and how many votes a sensation needed.
fn profile_counts(profiles: [Profile]) -> Text {
  claim if profiles is [only] {
    result == " tasters={only.tally.tasters} threshold={only.threshold.votes}"
  }

  claim if profiles is [first, second] {
    result
      == " tasters={first.tally.tasters},{second.tally.tasters} threshold={first.threshold.votes},{second.threshold.votes}"
  }

  tasters = profiles.map(profile => "{profile.tally.tasters}").join(",")
  thresholds = profiles.map(profile => "{profile.threshold.votes}").join(",")
  " tasters={tasters} threshold={thresholds}"
}

// Whether the line gives the span's ends and the name of its sensation, and then `ending`.
spec fn describes(line: [u8], span: Span, names: [Name], ending: [u8]) -> Bool {
  span.sensation < names.size
    and line
      == signed_decimal(span.start)
        + " "
        + signed_decimal(span.end)
        + " "
        + names[span.sensation]
        + ending
}

fn span_line(span: Span, names: [Name]) -> Text {
  "{span.start} {span.end} {names[span.sensation]}"
}

// ## Sequences

fn sequence(panel: Panel, plan: Session, recipe: Name) -> Text {
  claim if succeeds {
    profile = profile_of(panel, plan, recipe)
    result == listing(sequence_lines(profile, plan.sensations), profile_counts([profile]))
  }

  profile = profile_of(panel, plan, recipe)
  listing(sequence_lines(profile, plan.sensations), profile_counts([profile]))
}

fn sequence_lines(profile: Profile, names: [Name]) -> List<Text> {
  claim result.size == profile.sequence().size
  claim every i, span in profile.sequence() { describes(result[i], span, names, "") }

  profile.sequence().map(span => span_line(span, names))
}

// ## Shares

fn shares(panel: Panel, plan: Session, recipe: Name) -> Text {
  claim if succeeds {
    profile = profile_of(panel, plan, recipe)
    result == listing(shares_lines(profile, plan.sensations), profile_counts([profile]))
  }

  profile = profile_of(panel, plan, recipe)
  listing(shares_lines(profile, plan.sensations), profile_counts([profile]))
}

fn shares_lines(profile: Profile, names: [Name]) -> List<Text> {
  claim result.size == moment_count
  claim every moment in 0..moment_count { result[moment] == shares_text(profile, moment, names) }

  List.filled_by(moment_count, moment => shares_line(profile, moment, names))
}

fn shares_line(profile: Profile, moment: MomentIndex, names: [Name]) -> Text {
  claim result == shares_text(profile, moment, names)

  var line = "{moment}"
  cleared = profile.sensations_at(moment)
  for done, sensation in cleared {
    invariant line
      == signed_decimal(moment)
        + cleared[..done].flat_map(each => share_text(profile, moment, each, names))

    line.add(" {names[sensation]}=")
    add_with_places(edit line, tenths_of_percent(profile, moment, sensation), 1)
  }

  line
}

fn tenths_of_percent(profile: Profile, moment: MomentIndex, sensation: SensationIndex) -> Int {
  // It's within half a tenth of the exact share.
  spec total = profile.tally.tasters * one_vote
  claim -total <= 2 * (result * total - 1_000 * profile.weight(moment, sensation)) <= total

  rounded(1_000 * profile.weight(moment, sensation), profile.tally.tasters * one_vote)
}

spec fn share_text(
  profile: Profile,
  moment: MomentIndex,
  sensation: SensationIndex,
  names: [Name],
) -> [u8] {
  tenths = tenths_of_percent(profile, moment, sensation)
  " "
    + (names.get(sensation) else "")
    + "="
    + signed_decimal(tenths / 10)
    + "."
    + signed_decimal(tenths % 10)
}

// The moment, and then each sensation that clears chance.
spec fn shares_text(profile: Profile, moment: MomentIndex, names: [Name]) -> [u8] {
  signed_decimal(moment) + profile.sensations_at(moment)
    .flat_map(sensation => share_text(profile, moment, sensation, names))
}

// ## Comparisons

fn comparison(panel: Panel, plan: Session, first_recipe: Name, second_recipe: Name) -> Text {
  claim if succeeds {
    first = profile_of(panel, plan, first_recipe)
    second = profile_of(panel, plan, second_recipe)
    lines = comparison_lines(first_recipe, first, second_recipe, second, plan.sensations)
    result == listing(lines, profile_counts([first, second]))
  }

  first = profile_of(panel, plan, first_recipe)
  second = profile_of(panel, plan, second_recipe)
  lines = comparison_lines(first_recipe, first, second_recipe, second, plan.sensations)
  listing(lines, profile_counts([first, second]))
}

fn comparison_lines(
  first_recipe: Name,
  first: Profile,
  second_recipe: Name,
  second: Profile,
  names: [Name],
) -> List<Text> {
  claim result.size == leads(first, second).size + leads(second, first).size
  claim every line in result {
    (any span in leads(first, second) { describes(line, span, names, " " + first_recipe) })
      or (any span in leads(second, first) { describes(line, span, names, " " + second_recipe) })
  }

  claim every span in leads(first, second) {
    any line in result { describes(line, span, names, " " + first_recipe) }
  }

  claim every span in leads(second, first) {
    any line in result { describes(line, span, names, " " + second_recipe) }
  }

  var found = leads(first, second).map(span => (span, first_recipe))
  found.append(leads(second, first).map(span => (span, second_recipe)))
  found.sort_by(((span, _)) => (span.start, span.sensation))
  found.map(((span, recipe)) => "{span_line(span, names)} {recipe}")
}

// ## Verdicts

fn verdict(panel: Panel, plan: Session, control: Name, recipes: [Name]) -> Text {
  claim if succeeds {
    result == listing(verdict_lines(panel, plan, control, recipes))
  }

  listing(verdict_lines(panel, plan, control, recipes))
}

fn verdict_lines(panel: Panel, plan: Session, control: Name, recipes: [Name]) -> List<Text> {
  claim if succeeds {
    count = check_recipes(plan, control, recipes)
    result == recipes.flat_map(recipe => lines_for(panel, plan, control, recipe, count))
  }

  count = check_recipes(plan, control, recipes)
  recipes.flat_map(recipe => lines_for(panel, plan, control, recipe, count))
}

fn check_recipes(plan: Session, control: Name, recipes: [Name]) -> RecipeCount {
  spec named = [control] + recipes

  claim if not plan.is_closed {
    fails Rejection.session_open
  } else if any name in named { plan.codes_of(name).is_empty() } {
    fails Rejection.no_such_recipe
  } else if not (1 <= recipes.size <= 10) {
    fails Rejection.too_many
  } else if any name in named { named.count(other => other == name) > 1 } {
    fails Rejection.duplicate
  } else {
    succeeds and result == recipes.size
  }

  names = [control] + recipes
  for name in names { _ = known_codes(plan, name) }

  count = RecipeCount.of(recipes.size) else fail Rejection.too_many
  for name in names {
    if names.count(other => other == name) > 1 { fail Rejection.duplicate }
  }

  count
}

// One recipe's verdict, and then its stretches.
fn lines_for(
  panel: Panel,
  plan: Session,
  control: Name,
  recipe: Name,
  count: RecipeCount,
) -> List<Text> {
  claim if succeeds {
    contest = contest_of(panel, plan, control, recipe)
    judgment = verdicts.judge(contest, count)
    result.size == 1 + judgment.listed.size
      and result[0] == verdict_line(contest, judgment, recipe)
      and every i, stretch in judgment.listed {
        result[i + 1] == stretch_line(contest, stretch, control, recipe, plan.sensations)
      }
  }

  contest = contest_of(panel, plan, control, recipe)
  judgment = verdicts.judge(contest, count)
  [verdict_line(contest, judgment, recipe)] + judgment.listed.map(
    stretch => stretch_line(contest, stretch, control, recipe, plan.sensations)
  )
}

fn contest_of(panel: Panel, plan: Session, control: Name, recipe: Name) -> Contest {
  claim if succeeds {
    result
      == dealing.contest(panel, plan.codes_of(recipe), plan.codes_of(control), plan.sensations.size)
  }

  dealing.contest(panel, plan.codes_of(recipe), plan.codes_of(control), plan.sensations.size)
}

fn verdict_line(contest: Contest, judgment: Judgment, recipe: Name) -> Text {
  p = rounded(10_000 * judgment.p_swaps, contest.swap_count())
  counted = "tasters={contest.tasters} threshold={contest.threshold.votes}"
  "{recipe} {judgment.verdict.name} {counted} p={with_places(p, 4)}"
}

fn stretch_line(
  contest: Contest,
  stretch: Stretch,
  control: Name,
  recipe: Name,
  names: [Name],
) -> Text {
  proved require stretch.is_real(contest)

  claim describes(
    result,
    stretch.span,
    names,
    " " + recipe_ahead(contest, stretch, control, recipe) + " lead=" + lead_text(contest, stretch),
  )

  "{span_line(stretch.span, names)} {recipe_ahead(contest, stretch, control, recipe)} lead={lead_text(contest, stretch)}"
}

fn recipe_ahead(contest: Contest, stretch: Stretch, control: Name, recipe: Name) -> Name {
  proved require stretch.is_real(contest)

  // **Chance.** All through the stretch, the recipe that's named has more votes than the other, and
  // enough to clear chance.
  claim every moment in stretch.span.start..stretch.span.end {
    Totals { recipe: ours, control: theirs } =
      contests.votes(contest.groups, moment, stretch.span.sensation)
    result == (if ours > theirs { recipe } else { control })
      and ours != theirs
      and max(ours, theirs) >= contest.threshold.votes * one_vote
  }

  proof stretches.one_recipe_is_ahead(contest, stretch)
  if contest.lead(no_swap, stretch.span.start, stretch.span.sensation) > 0 {
    recipe
  } else {
    control
  }
}

fn lead_text(contest: Contest, stretch: Stretch) -> Text {
  moments = stretch.span.end - stretch.span.start
  tenths = rounded(1_000 * stretch.weight, moments * contest.tasters * one_vote)
  with_places(tenths, 1)
}

// ## Timings

fn timing(panel: Panel, plan: Session, recipe: Name) -> Text {
  claim if not plan.is_closed {
    fails Rejection.session_open
  } else if plan.codes_of(recipe).is_empty() {
    fails Rejection.no_such_recipe
  } else {
    succeeds
  }

  claim if succeeds {
    waits = timings.gather(panel, plan.codes_of(recipe), :wait)
    mouthfuls = timings.gather(panel, plan.codes_of(recipe), :mouthful)
    result == listing(timing_lines(waits, mouthfuls), timing_counts(waits))
  }

  codes = known_codes(plan, recipe)
  waits = timings.gather(panel, codes, :wait)
  mouthfuls = timings.gather(panel, codes, :mouthful)
  listing(timing_lines(waits, mouthfuls), timing_counts(waits))
}

fn timing_counts(by_taster: [Lengths]) -> Text {
  spec tastings = by_taster.sum(lengths => lengths.size)
  claim result
    == " tasters=" + signed_decimal(by_taster.size) + " tastings=" + signed_decimal(tastings)

  " tasters={by_taster.size} tastings={by_taster.sum(lengths => lengths.size)}"
}

fn timing_lines(waits: [Lengths], mouthfuls: [Lengths]) -> List<Text> {
  claim if waits.is_empty() {
    result.is_empty()
  } else {
    result.size == 2
      and result[0] == "wait " + figures_text(timings.figures(waits))
      and result[1] == "mouthful " + figures_text(timings.figures(mouthfuls))
  }

  if waits.is_empty() { return [] }
  [
    "wait {figures_text(timings.figures(waits))}",
    "mouthful {figures_text(timings.figures(mouthfuls))}",
  ]
}

fn figures_text(figures: Figures) -> Text {
  extremes = "shortest={seconds(figures.shortest)} longest={seconds(figures.longest)}"
  "average={seconds(figures.average)} {extremes}"
}

fn seconds(hundredths: Int) -> Text { with_places(hundredths, 2) }
