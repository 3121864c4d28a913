// The names and limits that the other modules share. The spec gives no limits, so these are chosen
// to be well above what a real panel needs.

pub const max_sensations = 20
pub const max_samples = 200
pub const max_tasters = 500
pub const max_presses = 1_000  // In one tasting.

// How often a taster can taste one recipe. Each time is a sample with a code of its own.
pub const max_repeats = 16

// Every number up to max_repeats divides this. So an average over a taster's repeats is a whole
// number once it's multiplied by this, and nothing has to be rounded.
pub const average_scale = 720_720

// Every tasting is stretched to this many moments, so each is one percent of the mouthful.
pub const moment_count = 100

pub type MomentIndex = Int where 0 <= it < moment_count

pub type TasterCount = Int where 0 <= it <= max_tasters
pub type SensationCount = Int where 2 <= it <= max_sensations

// A position in a session's list of sensations.
pub type SensationIndex = Int where 0 <= it < max_sensations

// Milliseconds since the sample went into the mouth, by the booth's clock. An hour allows for gum.
pub type Elapsed = Int where 0 <= it <= 3_600_000

// A name has no capitals, so that one taster or recipe can't be spelled in two ways.
pub type Name = Text where is_name(it)

// A blind code has only digits, so that it can't spell out a recipe.
pub type Code = Text where is_code(it)

fn is_name(text: Str) -> Bool {
  1 <= text.size <= 32 and text.bytes.all(c => c is 'a'..='z' | '0'..='9' | '-' | '_')
}

fn is_code(text: Str) -> Bool { 3 <= text.size <= 6 and text.bytes.all(c => c.is_digit()) }
