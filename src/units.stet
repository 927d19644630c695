// The values that a cook types. Each one's range is part of its type, so it's checked once, where
// it's read from a terminal or from the disk.

pub const max_portions = 1_000_000
pub const max_label_size = 120

// Batches are numbered from 1, and a number is never used twice.
pub type BatchId = distinct Int

// The batches that go into a mixture.
pub type BatchIds = List<BatchId> where it.size >= 2

pub type Portions = Int where 1 <= it <= max_portions

// A page of a history. The first has the latest entries.
pub type Page = Int where 1 <= it <= 1_000_000_000

// The name of a dish or a shelter, or a cook's reason. It's shown on other cooks' terminals.
pub type Label = Text where is_label(it)

fn is_label(text: Str) -> Bool {
  1 <= text.size <= max_label_size and not text.chars.any(c => c.is_unsafe_to_print())
}

// No food is outside this range, so a cooking temperature in Fahrenheit is refused.
pub type Celsius = Tenths where -40 <= it <= 110
pub type Tenths = Decimal(1)

pub type Minutes = Int where 1 <= it <= 366 * 24 * 60

// How many minutes ago the server stopped, as a cook says.
pub const max_downtime_hours = 9_999
pub type Downtime = Int where 0 <= it <= max_downtime_hours * 60
