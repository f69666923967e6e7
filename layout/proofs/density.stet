// Lemmas about how windows nest, and what that means for their totals.

part of density

// A segment's windows each contain the one below, and lie inside the array.
proof fn windows_nest(segment: Size, level: Level, height: Level) {
  require 1 <= level <= height, segment < 1 << height

  spec half = Window.enclosing(segment, level - 1)
  spec window = Window.enclosing(segment, level)
  claim window.first <= half.first and half.end() <= window.end()
  claim window.end() <= 1 << height
}

// An array is resized before it can break the limits of its largest window.
pub proof fn whole_is_within_limits(shape: Shape, size: Int) {
  require shape.height >= 1, shape.can_keep(size)
  claim shape.limits(shape.height).fewest <= size <= shape.limits(shape.height).most
}

// Two windows either nest or don't meet.
proof fn windows_align(a: Size, low: Level, b: Size, high: Level) {
  spec inner = Window.enclosing(a, low)
  spec outer = Window.enclosing(b, high)

  require low <= high

  claim if outer.first <= a < outer.end() {
    outer.first <= inner.first and inner.end() <= outer.end()
  } else {
    inner.end() <= outer.first or outer.end() <= inner.first
  }

  scale = 1 << (high - low)
  scaling_keeps_order(a >> low, (b >> high) * scale, 1 << low)
  scaling_keeps_order(a >> low, ((b >> high) + 1) * scale, 1 << low)
}

// The window that `smallest_window` finds for a strained segment is in every one that would do.
pub proof fn found_smallest(
  spans: [Span],
  shape: Shape,
  segment: Size,
  strain: Strain,
  window: Window,
) {
  require segment < spans.size,
    1 <= window.level <= shape.height,
    window == Window.enclosing(segment, window.level)
  require is_strained(spans, shape, segment, strain)
  require every level in 1..window.level {
    not relieves(spans, shape, Window.enclosing(segment, level), strain)
  }

  claim every other in window.first..window.end() {
    is_in_smallest(spans, shape, segment, 0, strain, other)
  }

  prove every level in window.level..shape.height + 1 {
    Window.enclosing(segment, level).first <= window.first
      and window.end() <= Window.enclosing(segment, level).end()
  } by {
    windows_align(segment, window.level, segment, level)
  }
}

// A segment's window has all or none of each window that ends before that segment.
proof fn swallows_or_follows(windows: [Window], window: Window, segment: Size) {
  require window == Window.enclosing(segment, window.level)
  require every earlier in windows { earlier.is_aligned() and earlier.end() <= segment }
  claim every earlier in windows {
    earlier.first >= window.first or earlier.end() <= window.first
  }

  prove every earlier in windows {
    earlier.first >= window.first or earlier.end() <= window.first
  } by {
    if earlier.level <= window.level {
      windows_align(earlier.first, earlier.level, segment, window.level)
    } else {
      windows_align(segment, window.level, earlier.first, earlier.level)
    }
  }
}

// Each window around a segment has `change` more entries than it had.
pub spec fn totals_differ(
  after: [Span],
  before: [Span],
  shape: Shape,
  segment: Size,
  change: Int,
) -> Bool {
  opaque

  every level in 0..shape.height + 1 {
    total_in(after, Window.enclosing(segment, level))
      == total_in(before, Window.enclosing(segment, level)) + change
  }
}

pub proof fn same_smallest(
  after: [Span],
  before: [Span],
  shape: Shape,
  segment: Size,
  change: Int,
  strain: Strain,
  other: Int,
) {
  require totals_differ(after, before, shape, segment, change)
  claim is_in_smallest(after, shape, segment, 0, strain, other)
    == is_in_smallest(before, shape, segment, change, strain, other)
}

// A change to one segment changes each of its windows as much.
pub proof fn totals_follow(
  after: [Span],
  before: [Span],
  shape: Shape,
  segment: Size,
  change: Int,
) {
  require after.size == 1 << shape.height,
    segment < after.size,
    is_same_outside(before, after, segment, segment + 1)
  require after[segment].size() == before[segment].size() + change
  claim totals_differ(after, before, shape, segment, change)

  prove every level in 0..shape.height + 1 {
    total_in(after, Window.enclosing(segment, level))
      == total_in(before, Window.enclosing(segment, level)) + change
  } by {
    windows_align(segment, level, 0, shape.height)
  }
}
