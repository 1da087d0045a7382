// Names and amounts. Each one's range is part of its type, so it's checked once, where it's read
// from a request or from the disk.

pub type Name = Text where is_name(it)

fn is_name(text: Str) -> Bool {
  1 <= text.size <= 64
    and text.bytes.all(c => c is 'a'..='z' | 'A'..='Z' | '0'..='9' | '-' | '_' | '.')
}

pub type Pocket = Int where 1 <= it <= 24
pub type CutterId = distinct Int
pub type JobId = distinct Int

// A cutter's life, and the wear that uses it up, are counted in points.
const max_life = 1_000_000_000
pub type Life = Int where 0 <= it <= max_life
pub type Wear = Int where 1 <= it <= max_life

pub type Percent = Int where 0 <= it <= 100

pub type Length = Int where 1 <= it <= 10_000_000  // in millimeters

pub table Material | wear_per_mm: Int | mm_per_minute: Int {
  wax              | 1                | 3000
  pmma             | 1                | 2000
  zirconia         | 2                | 1200
  titanium         | 5                | 600
  cocr             | 8                | 400
}

// How long it takes to cut as much of this material as causes that wear.
pub fn Material.seconds_to_wear(self, wear: Wear) -> Size {
  (wear * 60).ceil_div(@wear_per_mm * @mm_per_minute)
}
