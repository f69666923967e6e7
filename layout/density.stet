// How full each part of the array may be, and which window to respread when one part isn't.
//
// The array is cut into 2^height segments. A window at level n is an aligned run of 2^n segments,
// so the windows form a binary tree. The limits tighten from a segment up to the whole array. That
// is what makes respreading rare: it leaves each smaller window well inside its own, looser limits.

part proofs/density

import ./moves { is_by_segment }
import ./segments { Arrival, Departure, Span, are_by_segment, is_same_outside }

// A segment is a whole number of blocks.
pub const block_slots = 32
pub const min_width = 2 * block_slots
pub const max_width = 16 * block_slots
pub type Width = Int where min_width <= it <= max_width

// A List holds at most 2^48 items, which is 2^39 of the widest segments.
const max_height = 39
pub type Level = Int where 0 <= it <= max_height

// An array of 2^height segments, each of `width` slots.
pub data Shape { height: Level, width: Width }

pub fn Shape.slots_at(self, level: Level) -> Int { @width << level }

pub fn Shape.capacity(self) -> Int { @slots_at(@height) }

pub fn Shape.fewest_in_segment(self) -> Int { @width / 8 }

// Segments are whole blocks, and a sole one is as narrow as can be.
pub spec fn Shape.is_regular(self) -> Bool {
  @width % block_slots == 0 and (@height > 0 or @width == min_width)
}

// Whether this many entries can leave each segment of a window from 1/8 to completely full.
pub spec fn Shape.can_spread(self, level: Int, total: Int) -> Bool {
  0 <= level <= @height and (@width / 8) << level <= total <= @width << level
}

pub data Window { first: Size, level: Level }

pub fn Window.segments(self) -> Int { 1 << @level }

// The segment after the window's last.
pub fn Window.end(self) -> Int { @first + @segments() }

pub fn Window.enclosing(segment: Size, level: Level) -> Window {
  claim result.level == level and result.first <= segment < result.end()
  claim result.first % result.segments() == 0

  Window { first: (segment >> level) << level, level }
}

// It's one of the tree's windows, and not just any run of segments.
pub spec fn Window.is_aligned(self) -> Bool {
  opaque

  self == Window.enclosing(@first, @level)
}

// The fewest and the most entries that a window may hold.
pub data Limits { fewest: Int, most: Int }

// The slots that the whole array keeps free, for each of its segments. That's a quarter of the
// narrowest segment, and a sixteenth of a wide one.
fn Shape.reserve(self) -> Int { max(16, @width / 16) }

// A segment may be from 1/8 to completely full, and the whole array from 1/4 full up to its
// reserve. The limits change in equal steps between the two.
pub fn Shape.limits(self, level: Level) -> Limits {
  require level <= @height, @height >= 1
  claim every total: Int {
    (total <= result.most)
      == (@height * (@slots_at(level) - total) >= level * (@reserve() << level))
  }

  claim every total: Int {
    (total >= result.fewest) == (8 * @height * total >= (@height + level) * @slots_at(level))
  }

  claim result.most <= @slots_at(level) and 8 * result.fewest >= @slots_at(level)

  slots = @slots_at(level)
  Limits {
    fewest: (slots * (@height + level)).ceil_div(8 * @height),
    most: slots - (level * (@reserve() << level)).ceil_div(@height),
  }
}

pub fn Shape.is_too_full(self, size: Size) -> Bool { size > (@width - @reserve()) << @height }

// That's under 1/4 full for a small array, and under 7/16 for a large one, whose gaps slow its
// scans.
pub fn Shape.is_too_empty(self, size: Size) -> Bool {
  claim result or @capacity() <= max(64, 4 * size)

  @capacity() > min_width and 2 * size < (@width - 2 * @reserve()) << @height
}

// Whether an array of this shape can have this many entries without being resized.
pub spec fn Shape.can_keep(self, size: Int) -> Bool {
  Size.of(size) is some(entries) and not @is_too_full(entries) and not @is_too_empty(entries)
}

// An array with fewer levels than this is small enough for the cache. There it's the edits that
// count, so it has narrow segments and many gaps. A larger one is read at the speed of memory, so
// it has wide segments and few gaps.
const large_height = 10

// The next size up. A small array doubles, and a large one adds a block to each segment.
fn Shape.next(self) -> Shape {
  if @height < large_height { return Shape { height: @height + 1, width: min_width } }
  if @width < max_width {
    return Shape { height: @height, width: @width + block_slots }
  }

  Shape { height: @height + 1, width: max_width / 2 + block_slots }
}

// The smallest shape that this many entries don't make too full.
pub fn Shape.for_size(size: Size) -> Shape {
  claim not result.is_too_full(size)
  claim result.is_regular() and not result.is_too_empty(size)
  claim result.capacity() == min_width or 3 * result.capacity() < 8 * size

  var shape = Shape { height: 0, width: min_width }
  while shape.is_too_full(size) {
    invariant shape.is_regular() and not shape.is_too_empty(size)

    shape = shape.next()
  }

  shape
}

pub fn entries_in(spans: [Span]) -> Int { spans.sum(span => span.size()) }

pub type Strain = crowded | sparse

// Returns the smallest window around `segment` that isn't under the same strain as the segment is.
// The map resizes an array that's outside its own limits, so the search ends there at the latest.
pub fn smallest_window(spans: [Span], shape: Shape, segment: Size, strain: Strain) -> Window {
  require spans.size == 1 << shape.height, segment < spans.size
  claim result == Window.enclosing(segment, result.level) and result.level <= shape.height
  claim result.end() <= spans.size and (result.level >= 1 or shape.height == 0)
  claim result.level == shape.height or relieves(spans, shape, result, strain)
  claim every level in 1..result.level {
    not relieves(spans, shape, Window.enclosing(segment, level), strain)
  }

  // The whole array is no exception, unless it's due to be resized.
  claim if shape.height >= 1 and shape.can_keep(spans.sum(span => span.size())) {
    relieves(spans, shape, result, strain)
  }

  var total = spans[segment].size()
  for level in 1..shape.height {
    invariant total == total_in(spans, Window.enclosing(segment, level - 1))
    invariant every below in 1..level {
      not relieves(spans, shape, Window.enclosing(segment, below), strain)
    }

    // Only the other half is counted, which is on one side or the other.
    half = Window.enclosing(segment, level - 1)
    window = Window.enclosing(segment, level)
    proof windows_nest(segment, level, shape.height)
    total += entries_in(spans[window.first..half.first])
      + entries_in(spans[half.end()..window.end()])
    prove total == total_in(spans, window)
    allowed = shape.limits(level)
    is_relieved = match strain {
      :crowded => total <= allowed.most
      :sparse => total >= allowed.fewest
    }

    prove is_relieved == relieves(spans, shape, window, strain)
    if is_relieved { return window }
  }

  proof if shape.height >= 1 and shape.can_keep(spans.sum(span => span.size())) {
    whole_is_within_limits(shape, spans.sum(span => span.size()))
  }

  Window { first: 0, level: shape.height }
}

// Returns the smallest window around each segment that these arrivals overfill, from left to right.
// The spans have counted them. A window that's inside another is left out, since a second respread
// would move its entries again, and take back the room that the first gave to its clusters.
pub fn crowded_windows<T: Plain>(
  spans: [Span],
  shape: Shape,
  arrivals: [Arrival<T>],
) -> List<Window> {
  require spans.size == 1 << shape.height
  spec is_sound =
    shape.can_keep(spans.sum(span => span.size())) and is_by_segment(arrivals, 0, spans.size)
  claim if is_sound {
    are_apart(result) and covers_crowding(result, spans, shape, arrivals)
  }

  claim if is_sound {
    every window in result { is_for_a_crowded_one(window, spans, shape, arrivals) }
  }

  var windows = List<Window>()
  for index, arrival in arrivals {
    invariant if is_sound {
      are_apart(windows) and covers_crowding(windows, spans, shape, arrivals[..index])
    }

    invariant if is_sound {
      every window in windows { is_for_a_crowded_one(window, spans, shape, arrivals) }
    }

    invariant if is_sound and index < arrivals.size {
      every window in windows { window.first <= arrivals[index].segment }
    }

    if spans[arrival.segment].size() <= shape.width { continue }
    add_window(edit windows, spans, shape, arrival.segment, :crowded)
  }

  windows
}

// The same for each segment that these departures have left under its lower limit. They're in
// order, and the spans no longer count them. A sole segment has no lower limit.
pub fn sparse_windows(spans: [Span], shape: Shape, departures: [Departure]) -> List<Window> {
  require spans.size == 1 << shape.height
  spec is_sound =
    shape.can_keep(spans.sum(span => span.size())) and are_by_segment(departures, spans.size)
  claim if is_sound {
    are_apart(result) and covers_thinning(result, spans, shape, departures)
  }

  claim if is_sound {
    every window in result { is_for_a_sparse_one(window, spans, shape) }
  }

  var windows = List<Window>()
  if shape.height == 0 { return windows }
  for index, departure in departures {
    invariant if is_sound {
      are_apart(windows) and covers_thinning(windows, spans, shape, departures[..index])
    }

    invariant if is_sound {
      every window in windows { is_for_a_sparse_one(window, spans, shape) }
    }

    invariant if is_sound and index < departures.size {
      every window in windows { window.first <= departures[index].segment }
    }

    if spans[departure.segment].size() >= shape.fewest_in_segment() { continue }
    add_window(edit windows, spans, shape, departure.segment, :sparse)
  }

  windows
}

// Adds a strained segment's window to those of the segments before it, and keeps the outermost.
inline fn add_window(
  edit windows: List<Window>,
  spans: [Span],
  shape: Shape,
  segment: Size,
  strain: Strain,
) {
  spec is_sound = shape.height >= 1
    and shape.can_keep(spans.sum(span => span.size()))
    and is_strained(spans, shape, segment, strain)
    and are_apart(old windows)
    and every window in old windows { window.is_aligned() and window.first <= segment }
  claim if is_sound { are_apart(windows) and covers(windows, segment) }
  claim if is_sound {
    every other in 0..spans.size { covers(windows, other) or not covers(old windows, other) }
  }

  claim if is_sound {
    every index, window in windows {
      window.first <= segment
        and ((old windows).get(index) == window
          or is_window_of(window, spans, shape, segment, strain))
    }
  }

  if windows.last() is some(last) and segment < last.end() { return }
  window = smallest_window(spans, shape, segment, strain)
  proof if is_sound {
    found_smallest(spans, shape, segment, strain, window)
    prove is_window_of(window, spans, shape, segment, strain)
    swallows_or_follows(windows, window, segment)
  }

  windows.truncate(windows.partition_point(earlier => earlier.first < window.first))
  windows.push(window)
}

pub spec fn relieves(spans: [Span], shape: Shape, window: Window, strain: Strain) -> Bool {
  require 1 <= window.level <= shape.height

  shape.allows(window.level, total_in(spans, window), strain)
}

pub spec fn total_in(spans: [Span], window: Window) -> Int {
  if window.end() > spans.size { return 0 }
  spans[window.first..window.end()].sum(span => span.size())
}

// Whether `other` is in the smallest window around `segment` that meets its limit, once that
// segment has gained `change` entries. That's so if it's in every such window, from the segment
// itself up.
pub spec fn is_in_smallest(
  spans: [Span],
  shape: Shape,
  segment: Size,
  change: Int,
  strain: Strain,
  other: Int,
) -> Bool {
  opaque

  every level in 0..shape.height + 1 {
    window = Window.enclosing(segment, level)
    window.first <= other < window.end()
      or not shape.allows(level, total_in(spans, window) + change, strain)
  }
}

// Whether a window at this level meets the limit that a segment under this strain has broken.
pub spec fn Shape.allows(self, level: Level, total: Int, strain: Strain) -> Bool {
  require level <= @height

  @height == 0 or match strain {
    :crowded => total <= @limits(level).most
    :sparse => total >= @limits(level).fewest
  }
}

// Each window is after the one before it, so no segment is in two.
pub spec fn are_apart(windows: [Window]) -> Bool {
  every later in 0..windows.size {
    every earlier in 0..later { windows[earlier].end() <= windows[later].first }
  }
}

pub spec fn covers(windows: [Window], segment: Int) -> Bool {
  any window in windows { window.first <= segment < window.end() }
}

pub spec fn is_strained(spans: [Span], shape: Shape, segment: Int, strain: Strain) -> Bool {
  span = spans.get(segment) else return false
  match strain {
    :crowded => span.size() > shape.width
    :sparse => span.size() < shape.fewest_in_segment()
  }
}

// The segment is under this strain. The window meets its limit, and is inside all those around the
// segment that do.
pub spec fn is_window_of(
  window: Window,
  spans: [Span],
  shape: Shape,
  segment: Size,
  strain: Strain,
) -> Bool {
  is_strained(spans, shape, segment, strain)
    and window.is_aligned()
    and 1 <= window.level <= shape.height
    and window.end() <= spans.size
    and relieves(spans, shape, window, strain)
    and every other in window.first..window.end() {
      is_in_smallest(spans, shape, segment, 0, strain, other)
    }
}

// Each segment that the arrivals overfill is in one of the windows.
pub spec fn covers_crowding<T: Plain>(
  windows: [Window],
  spans: [Span],
  shape: Shape,
  arrivals: [Arrival<T>],
) -> Bool {
  every arrival in arrivals {
    covers(windows, arrival.segment) or not is_strained(spans, shape, arrival.segment, :crowded)
  }
}

// The same for the segments that the departures have left under their lower limit. A sole segment
// has none.
pub spec fn covers_thinning(
  windows: [Window],
  spans: [Span],
  shape: Shape,
  departures: [Departure],
) -> Bool {
  shape.height == 0 or every departure in departures {
    covers(windows, departure.segment) or not is_strained(spans, shape, departure.segment, :sparse)
  }
}

// It's the window of some segment that the arrivals overfill.
pub spec fn is_for_a_crowded_one<T: Plain>(
  window: Window,
  spans: [Span],
  shape: Shape,
  arrivals: [Arrival<T>],
) -> Bool {
  any arrival in arrivals {
    is_window_of(window, spans, shape, arrival.segment, :crowded)
  }
}

// The same for a segment that's under its lower limit. The claims on removing don't say which
// segments lost entries, so here it may be any.
pub spec fn is_for_a_sparse_one(window: Window, spans: [Span], shape: Shape) -> Bool {
  any segment in 0..spans.size { is_window_of(window, spans, shape, segment, :sparse) }
}
