// How full each part of the array may be, and which window to respread when one part isn't.
//
// The array is cut into 2^height segments. A window at level n is an aligned run of 2^n segments,
// so the windows form a binary tree. The limits tighten from a segment up to the whole array. That
// is what makes respreading rare: it leaves each smaller window well inside its own, looser limits.

import ./segments { Span }

pub const segment_slots = 64
pub const fewest_in_segment = segment_slots / 8

// A List holds at most 2^48 items, which is 2^42 segments.
const max_height = 42
pub type Level = Int where 0 <= it <= max_height

pub data Window { first: Size, level: Level }

pub fn Window.segments(self) -> Int { 1 << @level }

// The segment after the window's last.
pub fn Window.end(self) -> Int { @first + @segments() }

pub fn Window.enclosing(segment: Size, level: Level) -> Window {
  claim result.level == level and result.first <= segment < result.end()
  claim result.first % result.segments() == 0

  Window { first: (segment >> level) << level, level }
}

pub fn slots_at(level: Level) -> Int { segment_slots << level }

// The fewest and the most entries that a window may hold.
pub data Limits { fewest: Int, most: Int }

// A segment may be from 1/8 to completely full, and the whole array from 1/4 to 3/4. The limits
// change in equal steps between the two.
pub fn limits(level: Level, height: Level) -> Limits {
  require level <= height, height >= 1
  claim every total: Int {
    (total <= result.most) == (4 * height * total <= (4 * height - level) * slots_at(level))
  }

  claim every total: Int {
    (total >= result.fewest) == (8 * height * total >= (height + level) * slots_at(level))
  }

  slots = slots_at(level)
  Limits {
    fewest: (slots * (height + level)).ceil_div(8 * height),
    most: slots * (4 * height - level) / (4 * height),
  }
}

pub fn is_too_full(size: Size, capacity: Size) -> Bool { 4 * size > 3 * capacity }

pub fn is_too_empty(size: Size, capacity: Size) -> Bool {
  capacity > segment_slots and 4 * size < capacity
}

// The height of the smallest array that this many entries don't make too full.
pub fn height_for(size: Size) -> Level {
  require not is_too_full(size, slots_at(max_height))
  claim not is_too_full(size, slots_at(result))
  claim result == 0 or 3 * slots_at(result) < 8 * size

  var height = 0
  while is_too_full(size, slots_at(height)) { height += 1 }

  height
}

pub fn entries_in(spans: [Span]) -> Int { spans.sum(span => span.size()) }

pub type Strain = crowded | sparse

// Returns the smallest window around `segment` that isn't under the same strain as the segment is.
// The whole array is always within its limits, so the search ends there at the latest.
pub fn smallest_window(spans: [Span], height: Level, segment: Size, strain: Strain) -> Window {
  require spans.size == 1 << height, segment < spans.size
  claim result == Window.enclosing(segment, result.level) and result.level <= height
  claim result.level == height or relieves(spans, height, result, strain)
  claim every level in 1..result.level {
    not relieves(spans, height, Window.enclosing(segment, level), strain)
  }

  var total = spans[segment].size()
  for level in 1..height {
    invariant total == total_in(spans, Window.enclosing(segment, level - 1))
    invariant every below in 1..level {
      not relieves(spans, height, Window.enclosing(segment, below), strain)
    }

    // Only the other half is counted, which is on one side or the other.
    half = Window.enclosing(segment, level - 1)
    window = Window.enclosing(segment, level)
    proof windows_nest(segment, level, height)
    total += entries_in(spans[window.first..half.first])
      + entries_in(spans[half.end()..window.end()])
    prove total == total_in(spans, window)
    allowed = limits(level, height)
    is_relieved = match strain {
      :crowded => total <= allowed.most
      :sparse => total >= allowed.fewest
    }

    prove is_relieved == relieves(spans, height, window, strain)
    if is_relieved { return window }
  }

  Window { first: 0, level: height }
}

// Whether a window meets the limit that a segment under this strain has broken.
spec fn relieves(spans: [Span], height: Level, window: Window, strain: Strain) -> Bool {
  require 1 <= window.level <= height

  match strain {
    :crowded => total_in(spans, window) <= limits(window.level, height).most
    :sparse => total_in(spans, window) >= limits(window.level, height).fewest
  }
}

spec fn total_in(spans: [Span], window: Window) -> Int {
  if window.end() <= spans.size { entries_in(spans[window.first..window.end()]) } else { 0 }
}

// A segment's windows each contain the one below, and lie inside the array.
proof fn windows_nest(segment: Size, level: Level, height: Level) {
  require 1 <= level <= height, segment < 1 << height

  spec half = Window.enclosing(segment, level - 1)
  spec window = Window.enclosing(segment, level)
  claim window.first <= half.first and half.end() <= window.end()
  claim window.end() <= 1 << height
}
