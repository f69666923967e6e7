// How full each part of the array may be, and which window to respread when one part isn't.
//
// The array is cut into 2^height segments. A window at level n is an aligned run of 2^n segments,
// so the windows form a binary tree. The limits tighten from a segment up to the whole array. That
// is what makes respreading rare: it leaves each smaller window well inside its own, looser limits.

import ./segments { Span }

// A segment is a whole number of blocks.
pub const block_slots = 16
pub const min_width = 4 * block_slots
pub const max_width = 16 * block_slots
pub type Width = Int where min_width <= it <= max_width

// A List holds at most 2^48 items, which is 2^40 of the widest segments.
const max_height = 40
pub type Level = Int where 0 <= it <= max_height

// An array of 2^height segments, each of `width` slots.
pub data Shape { height: Level, width: Width }

pub fn Shape.slots_at(self, level: Level) -> Int { @width << level }

pub fn Shape.capacity(self) -> Int { @slots_at(@height) }

pub fn Shape.fewest_in_segment(self) -> Int { @width / 8 }

pub data Window { first: Size, level: Level }

pub fn Window.segments(self) -> Int { 1 << @level }

// The segment after the window's last.
pub fn Window.end(self) -> Int { @first + @segments() }

pub fn Window.enclosing(segment: Size, level: Level) -> Window {
  claim result.level == level and result.first <= segment < result.end()
  claim result.first % result.segments() == 0

  Window { first: (segment >> level) << level, level }
}

// The fewest and the most entries that a window may hold.
pub data Limits { fewest: Int, most: Int }

// A segment may be from 1/8 to completely full, and the whole array from 1/4 to 3/4, or to 7/8 if
// it's large. The limits change in equal steps between the two.
pub fn Shape.limits(self, level: Level) -> Limits {
  require level <= @height, @height >= 1
  claim every total: Int {
    (total <= result.most)
      == (8 * @height * total <= (8 * @height - @spare_eighths() * level) * @slots_at(level))
  }

  claim every total: Int {
    (total >= result.fewest) == (8 * @height * total >= (@height + level) * @slots_at(level))
  }

  slots = @slots_at(level)
  Limits {
    fewest: (slots * (@height + level)).ceil_div(8 * @height),
    most: slots * (8 * @height - @spare_eighths() * level) / (8 * @height),
  }
}

fn Shape.spare_eighths(self) -> Int {
  if @height < large_height { 2 } else { 1 }
}

pub fn Shape.is_too_full(self, size: Size) -> Bool {
  8 * size > (8 - @spare_eighths()) * @capacity()
}

pub fn Shape.is_too_empty(self, size: Size) -> Bool {
  @capacity() > min_width and 4 * size < @capacity()
}

// An array with fewer levels than this is small enough for the cache. There it's the edits that
// count, so it has narrow segments and many gaps. A larger one is read at the speed of memory, so
// it has wide segments and few gaps.
const large_height = 10

fn widest_at(height: Level) -> Width {
  if height < large_height { min_width } else { max_width }
}

// The smallest shape that this many entries make at most 3/4 full.
pub fn Shape.for_size(size: Size) -> Shape {
  wanted = (size * 4).ceil_div(3)
  var height = 0
  while widest_at(height) << height < wanted { height += 1 }

  Shape { height, width: max(wanted.ceil_div(block_slots << height) * block_slots, min_width) }
}

pub fn entries_in(spans: [Span]) -> Int { spans.sum(span => span.size()) }

pub type Strain = crowded | sparse

// Returns the smallest window around `segment` that isn't under the same strain as the segment is.
// The whole array is always within its limits, so the search ends there at the latest.
pub fn smallest_window(spans: [Span], shape: Shape, segment: Size, strain: Strain) -> Window {
  require spans.size == 1 << shape.height, segment < spans.size
  claim result == Window.enclosing(segment, result.level) and result.level <= shape.height
  claim result.level == shape.height or relieves(spans, shape, result, strain)
  claim every level in 1..result.level {
    not relieves(spans, shape, Window.enclosing(segment, level), strain)
  }

  var total = spans[segment].size()
  for level in 1..shape.height {
    invariant total == total_in(spans, Window.enclosing(segment, level - 1))
    invariant every below in 1..level {
      not relieves(spans, shape, Window.enclosing(segment, below), strain)
    }

    // Only the other half is counted, which is on one side or the other.
    half = Window.enclosing(segment, level - 1)
    window = Window.enclosing(segment, level)
    proof windows_nest(segment, level, shape.height)
    total += entries_in(spans[window.first..half.first])
      + entries_in(spans[half.end()..window.end()])
    prove total == total_in(spans, window)
    allowed = shape.limits(level)
    is_relieved = match strain {
      :crowded => total <= allowed.most
      :sparse => total >= allowed.fewest
    }

    prove is_relieved == relieves(spans, shape, window, strain)
    if is_relieved { return window }
  }

  Window { first: 0, level: shape.height }
}

// Whether a window meets the limit that a segment under this strain has broken.
spec fn relieves(spans: [Span], shape: Shape, window: Window, strain: Strain) -> Bool {
  require 1 <= window.level <= shape.height

  match strain {
    :crowded => total_in(spans, window) <= shape.limits(window.level).most
    :sparse => total_in(spans, window) >= shape.limits(window.level).fewest
  }
}

spec fn total_in(spans: [Span], window: Window) -> Int {
  if window.end() <= spans.size { entries_in(spans[window.first..window.end()]) } else { 0 }
}

// A segment's windows each contain the one below, and lie inside the array.
proof fn windows_nest(segment: Size, level: Level, height: Level) {
  require 1 <= level <= height, segment < 1 << height

  spec half = Window.enclosing(segment, level - 1)
  spec window = Window.enclosing(segment, level)
  claim window.first <= half.first and half.end() <= window.end()
  claim window.end() <= 1 << height
}
