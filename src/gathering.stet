// Finds one taster's saved tastings of a recipe, given the recipe's codes. Tallies, timings and
// verdicts all start from here.
import ./state { Panel }
import ./tastings { Tasting }
import ./terms { Code, Name }

// How many of these codes the taster has tasted.
pub spec fn times_tasted(panel: Panel, codes: [Code], taster: Name) -> Int {
  codes.count(code => panel.saved(taster, code) is not none)
}

// The taster's saved tastings of these codes, in the codes' order.
pub spec fn saved_repeats(panel: Panel, codes: [Code], taster: Name) -> [Tasting] {
  claim result.size == times_tasted(panel, codes, taster) by {
    each_tasting_comes_once(panel, codes, taster)
  }

  codes.filter_map(code => panel.saved(taster, code))
}

pub fn repeats_of(panel: Panel, codes: [Code], taster: Name) -> List<Tasting> {
  claim result == saved_repeats(panel, codes, taster)

  codes.filter_map(code => panel.tasting(taster, code))
}

pub fn has_tasted(panel: Panel, codes: [Code], taster: Name) -> Bool {
  claim result == (times_tasted(panel, codes, taster) > 0)

  codes.any(code => panel.tasting(taster, code) is not none)
}

proof fn each_tasting_comes_once(panel: Panel, codes: [Code], taster: Name) {
  claim codes.filter_map(code => panel.saved(taster, code)).size
    == times_tasted(panel, codes, taster)

  if not codes.is_empty() {
    each_tasting_comes_once(panel, codes[..codes.size - 1], taster)
  }
}
