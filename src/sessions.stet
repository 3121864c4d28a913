// One session's plan: the sensations on offer, and which recipe is behind each blind code. The
// recipes are private to this module, so keep it small.
import server/store
import ./rejection { Rejection }
import ./terms { Code, max_repeats, max_samples, max_sensations, Name }

pub data Sample { code: Code, recipe: Name }

pub type Session {
  pub readonly sensations: List<Name>,
  samples: List<Sample>,
  pub readonly is_closed: Bool = false,
} where 2 <= sensations.size <= max_sensations
  // No code comes twice, or its tastings would count twice. Nor does the order show any recipe.
  claim every i in 1..@samples.size { @samples[i - 1].code[..] < @samples[i].code[..] }

pub Session is store.Row

pub fn Session.new(sensations: [Name], samples: [Sample]) -> Session {
  claim if succeeds { not result.is_closed and result.sensations == sensations }
  claim if succeeds { is_permutation(result.samples, samples) }

  if sensations.size < 2 or samples.is_empty() { fail Rejection.too_few }
  if sensations.size > max_sensations or samples.size > max_samples { fail Rejection.too_many }
  for sensation in sensations {
    if sensations.count(other => other == sensation) > 1 { fail Rejection.duplicate }
  }

  for sample in samples {
    if samples.count(other => other.code == sample.code) > 1 { fail Rejection.duplicate }
    if samples.count(other => other.recipe == sample.recipe) > max_repeats {
      fail Rejection.too_many
    }
  }

  // The order in which the leader listed the samples could show which ones share a recipe.
  Session { sensations: copy sensations, samples: samples.sorted_by(sample => sample.code[..]) }
}

pub fn Session.has_code(self, code: Code) -> Bool {
  claim result == any sample in @samples { sample.code == code }

  @samples.any(sample => sample.code == code)
}

pub fn Session.has_plan_of(self, other: Session) -> Bool {
  @sensations == other.sensations and @samples == other.samples
}

// Whether the two differ in nothing but the recipes behind their codes.
pub spec fn Session.looks_like(self, other: Session) -> Bool {
  @sensations == other.sensations and @is_closed == other.is_closed and every code: Code {
    @samples.any(sample => sample.code == code) == other.samples.any(sample => sample.code == code)
  }
}

pub fn Session.close(edit self) {
  claim self == Session { ..old self, is_closed: true }

  @is_closed = true
}

// This is the only way for a recipe's name to leave this module.
pub fn Session.unblind(self) -> [Sample] {
  // **Blinding.** The recipes can be read once the session has closed, and never before.
  claim succeeds == @is_closed
  claim if succeeds { result == @samples }

  if not @is_closed { fail Rejection.session_open }
  @samples
}

pub fn Session.codes_of(self, recipe: Name) -> List<Code> {
  claim succeeds == @is_closed
  claim if succeeds { result.all_distinct(code => code) }

  // They're in the order that RECIPES lists them, which settles a verdict's pairs.
  claim if succeeds {
    every i in 1..result.size { result[i - 1][..] < result[i][..] }
  }

  claim if succeeds {
    every code: Code { result.has(code) == @samples.has(Sample { code, recipe }) }
  }

  @unblind().filter(sample => sample.recipe == recipe).map(sample => sample.code)
}
