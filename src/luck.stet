// Proves that luck alone rarely gets `different`, from the saved tastings to the verdict. Nothing
// calls this code.
import ./contests { Contest }
import ./dealing { contest }
import ./state { Panel }
import ./terms { Code, SensationCount }
import ./verdicts { judge, Judgment, RecipeCount }

// **Luck.** `panels` has what would have been saved had each swap been real, `afresh` its contest
// once it's paired and dealt again, and `judgments` what that would get.
pub proof fn few_swaps_would_be_different(
  real: Panel,
  recipe: [Code],
  control: [Code],
  buttons: SensationCount,
  recipes: RecipeCount,
  panels: [Panel],
  afresh: [Contest],
  judgments: [Judgment],
) {
  require contest(real, recipe, control, buttons) returns _

  original = contest(real, recipe, control, buttons)

  require panels.size == original.swap_count()
    and afresh.size == panels.size
    and judgments.size == panels.size
  require every swap, panel in panels {
    dealing.is_swap_of(panel, real, recipe, control, swap)
      and contest(panel, recipe, control, buttons) returns _
      and afresh[swap] == contest(panel, recipe, control, buttons)
  }

  require every swap, dealt in afresh {
    judge(dealt, recipes) returns _ and judgments[swap] == judge(dealt, recipes)
  }

  claim 100 * judgments.count(judgment => judgment.verdict is :different) * recipes
    < 5 * panels.size

  prove every swap, dealt in afresh { dealt.is_swap_of(original, swap) } by {
    dealing.a_swap_could_be_real(panels[swap], real, recipe, control, buttons, swap)
  }

  verdicts.few_swapped_contests_are_different(original, recipes, afresh, judgments)
}
