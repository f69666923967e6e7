// Edits within one segment.
//
// A segment's entries are side by side, with a gap at each end. So an edit shifts only the entries
// on its shorter side, which is a quarter of them on average, and none at either end.

import ./density { Width }

// A List holds at most 2^48 items.
pub type Slot = Int where 0 <= it <= 1 << 48

// The slots that a segment's entries are in.
pub data Span { start: Slot, end: Slot }

pub fn Span.size(self) -> Int { @end - @start }

// Where this many entries go if their segment's two gaps are to be equal.
pub fn Span.centered(width: Width, segment: Size, size: Size) -> Span {
  require size <= width

  start = segment * width + (width - size) / 2
  Span { start, end: start + size }
}

// A new item, which belongs just before the item that's now in this slot. If the slot is at the end
// of the segment's span, it belongs after them all.
pub data Arrival<T: Plain> { segment: Size, slot: Slot, item: T }

// Merges arrivals into the one segment that they all belong to, which has room for them. The span's
// size already counts them. Returns the stretch of slots that it wrote.
pub fn merge<T: Plain>(
  edit slots: [T],
  width: Width,
  edit span: Span,
  arrivals: [Arrival<T>],
) -> Span {
  segment = arrivals[0].segment
  old_end = span.end - arrivals.size
  in_first_half = arrivals.count(arrival => arrival.slot - span.start < old_end - arrival.slot)
  var start = span.start - in_first_half
  if (start < segment * width) | (start + span.size() > (segment + 1) * width) {
    start = Span.centered(width, segment, span.size()).start
  }

  // The old items lie in pieces between the arrivals, and each piece goes one slot further right
  // than the last. Those that go left are moved first to last, and the others last to first.
  var from = span.start, shift = start - span.start, next = 0
  while shift < 0 and next < arrivals.size {
    arrival = arrivals[next]
    slots.copy_items(from, from + shift, arrival.slot - from)
    slots[arrival.slot + shift] = arrival.item
    (from, shift, next) = (arrival.slot, shift + 1, next + 1)
  }

  var end = old_end
  for later, arrival in reverse arrivals[next..] {
    slots.copy_items(arrival.slot, arrival.slot + shift + later + 1, end - arrival.slot)
    slots[arrival.slot + shift + later] = arrival.item
    end = arrival.slot
  }

  if shift != 0 { slots.copy_items(from, from + shift, end - from) }
  before = span
  span = Span { start, end: start + span.size() }
  Span {
    start: if start == before.start { arrivals[0].slot } else { start },
    end: if span.end == old_end { arrivals[arrivals.size - 1].slot } else { span.end },
  }
}

// Does what `merge` does with one arrival, and is quicker unless the shorter side has no gap left.
pub inline fn insert<T: Plain>(
  edit slots: [T],
  width: Width,
  edit span: Span,
  arrival: Arrival<T>,
) -> Span {
  slot = arrival.slot
  if slot - span.start < span.end - 1 - slot {
    if span.start > arrival.segment * width {
      span = Span { start: span.start - 1, end: span.end - 1 }
      slots.copy_items(span.start + 1, span.start, slot - 1 - span.start)
      slots[slot - 1] = arrival.item
      return Span { start: span.start, end: slot }
    }
  } else if span.end <= (arrival.segment + 1) * width {
    slots.copy_items(slot, slot + 1, span.end - 1 - slot)
    slots[slot] = arrival.item
    return Span { start: slot, end: span.end }
  }

  merge(edit slots, width, edit span, [arrival])
}

// Returns the stretch of slots that it wrote.
pub inline fn remove<T: Plain>(edit slots: [T], edit span: Span, slot: Slot) -> Span {
  require span.start <= slot < span.end

  if slot - span.start < span.end - slot {
    slots.copy_items(span.start, span.start + 1, slot - span.start)
    span.start += 1
    Span { start: span.start, end: slot + 1 }
  } else {
    span.end -= 1
    slots.copy_items(slot + 1, slot, span.end - slot)
    Span { start: slot, end: span.end }
  }
}
