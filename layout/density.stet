// How full each part of the array may be, and which window to respread when one part isn't.
//
// The array is cut into 2^height segments. A window at level n is an aligned run of 2^n segments,
// so the windows form a binary tree. The limits tighten from a segment up to the whole array. That
// is what makes respreading rare: it leaves each smaller window well inside its own, looser limits.

pub const segment_slots = 64
pub const fewest_in_segment = segment_slots / 8

// A List holds at most 2^48 items, which is 2^42 segments.
pub type Level = Int where 0 <= it <= 42

pub data Window { first: Size, level: Level }

pub fn Window.segments(self) -> Int { 1 << @level }

// The segment after the window's last.
pub fn Window.end(self) -> Int { @first + @segments() }

pub fn Window.enclosing(segment: Size, level: Level) -> Window {
  Window { first: (segment >> level) << level, level }
}

pub fn slots_at(level: Level) -> Int { segment_slots << level }

// The fewest and the most entries that a window may hold.
pub data Limits { fewest: Int, most: Int }

// A segment may be from 1/8 to completely full, and the whole array from 1/4 to 3/4. The limits
// change in equal steps between the two.
pub fn limits(level: Level, height: Level) -> Limits {
  require level <= height, height >= 1

  slots = slots_at(level)
  Limits {
    fewest: (slots * (height + level)).ceil_div(8 * height),
    most: slots * (4 * height - level) / (4 * height),
  }
}

pub fn is_too_full(size: Size, capacity: Size) -> Bool { 4 * size > 3 * capacity }

pub fn is_too_empty(size: Size, capacity: Size) -> Bool {
  capacity > segment_slots and 4 * size < capacity
}

// The height of the smallest array that this many entries don't make too full.
pub fn height_for(size: Size) -> Level {
  var height = 0
  while is_too_full(size, slots_at(height)) { height += 1 }
  height
}

pub type Strain = crowded | sparse

// Returns the smallest window around `segment` that isn't under the same strain as the segment is.
// `counts` has the number of entries in each segment. The whole array is always within its limits,
// so the search ends there at the latest.
pub fn smallest_window(counts: [Int], height: Level, segment: Size, strain: Strain) -> Window {
  require counts.size == 1 << height, segment < counts.size

  var total = counts[segment]
  for level in 1..height {
    // The half that holds the segment has been counted already.
    sibling = Window.enclosing(segment ^ (1 << (level - 1)), level - 1)
    total += counts[sibling.first..sibling.end()].sum()
    allowed = limits(level, height)
    is_relieved = match strain {
      :crowded => total <= allowed.most
      :sparse => total >= allowed.fewest
    }

    if is_relieved { return Window.enclosing(segment, level) }
  }

  Window { first: 0, level: height }
}
