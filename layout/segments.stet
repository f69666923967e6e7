// Edits within one segment.
//
// A segment's entries are side by side, with a gap at each end. So an edit shifts only the entries
// on its shorter side, which is a quarter of them on average, and none at either end.

part proofs/segments

import ./density { Width }

// A List holds at most 2^48 items.
pub type Slot = Int where 0 <= it <= 1 << 48

// The slots that a segment's entries are in.
pub data Span { start: Slot, end: Slot }

pub fn Span.size(self) -> Int { @end - @start }

// Where this many entries go if their segment's two gaps are to be equal.
pub fn Span.centered(width: Width, segment: Size, size: Size) -> Span {
  require size <= width

  start = segment * width + (width - size) / 2
  Span { start, end: start + size }
}

// A new item, which belongs just before the item that's now in this slot. If the slot is at the end
// of the segment's span, it belongs after them all.
pub data Arrival<T: Plain> { segment: Size, slot: Slot, item: T }

// Items that are to be removed, which are side by side in one segment.
pub data Departure { segment: Size, start: Slot, end: Slot }

pub fn Departure.size(self) -> Int { @end - @start }

// The departures are in order of segment, in an array that has this many.
pub spec fn are_by_segment(departures: [Departure], segments: Int) -> Bool {
  every later in 0..departures.size {
    departures[later].segment < segments
      and every earlier in 0..later { departures[earlier].segment <= departures[later].segment }
  }
}

// The departures are in order, don't overlap, and are among these slots.
pub spec fn can_depart(start: Int, end: Int, departures: [Departure]) -> Bool {
  start <= end
    and (every departure in departures { start <= departure.start < departure.end <= end })
    and every later in 0..departures.size {
      every earlier in 0..later { departures[earlier].end <= departures[later].start }
    }
}

pub spec fn is_leaving(departures: [Departure], slot: Int) -> Bool {
  any departure in departures { departure.start <= slot < departure.end }
}

// The items in the slots from `start` up to `end`, without those that are leaving.
pub spec fn staying<T: Plain>(slots: [T], start: Int, end: Int, departures: [Departure]) -> [T] {
  decreases max(end - start, 0)

  if not 0 <= start < end <= slots.size { return [] }
  earlier = staying(slots, start, end - 1, departures)
  if is_leaving(departures, end - 1) { earlier } else { earlier + [slots[end - 1]] }
}

// The items in the slots from `start` up to `end`, with the arrivals in their places among them.
pub spec fn merged<T: Plain>(slots: [T], start: Int, end: Int, arrivals: [Arrival<T>]) -> [T] {
  decreases arrivals.size
  claim if can_merge(slots, start, end, arrivals) { result.size == end - start + arrivals.size }

  if not 0 <= start <= end <= slots.size { return [] }
  first = arrivals.first() else return slots[start..end]
  if not start <= first.slot <= end { return [] }
  slots[start..first.slot] + [first.item] + merged(slots, first.slot, end, arrivals[1..])
}

// The arrivals are in order, and belong among these slots.
pub spec fn can_merge<T: Plain>(slots: [T], start: Int, end: Int, arrivals: [Arrival<T>]) -> Bool {
  0 <= start <= end <= slots.size
    and (every arrival in arrivals { start <= arrival.slot <= end })
    and every later in 0..arrivals.size {
      every earlier in 0..later { arrivals[earlier].slot <= arrivals[later].slot }
    }
}

// Whether a span's segment has room for it. It may be waiting for some of its items.
pub spec fn Span.fits(self, width: Int, segment: Int, waiting: Int) -> Bool {
  segment * width <= @start <= @end - waiting <= (segment + 1) * width
}

// An edit has changed only the `written` part of its span, which has all that the span has gained.
pub spec fn wrote_only<T: Plain>(
  before: [T],
  after: [T],
  old_start: Int,
  old_end: Int,
  span: Span,
  written: Span,
) -> Bool {
  after.size == before.size
    and span.start <= written.start <= written.end <= span.end <= after.size
    and every slot in 0..after.size {
      written.start <= slot < written.end
        or (identical(after[slot], before[slot])
          and (old_start <= slot < old_end or not span.start <= slot < span.end))
    }
}

pub spec fn has_room<T: Plain>(slots: [T], width: Int, span: Span, arrivals: [Arrival<T>]) -> Bool {
  arrivals.size >= 1
    and can_merge(slots, span.start, span.end - arrivals.size, arrivals)
    and span.fits(width, arrivals[0].segment, arrivals.size)
    and span.size() <= width
    and (arrivals[0].segment + 1) * width <= slots.size
}

// Merges arrivals into the one segment that they all belong to, which has room for them. The span's
// size already counts them. Returns the stretch of slots that it wrote.
pub fn merge<T: Plain>(
  edit slots: [T],
  width: Width,
  edit span: Span,
  arrivals: [Arrival<T>],
) -> Span {
  spec old_start = old span.start
  spec items_end = old span.end - arrivals.size
  spec is_sound = has_room(old slots, width, old span, arrivals)
  claim if is_sound {
    span.fits(width, arrivals[0].segment, 0) and span.size() == (old span).size()
  }

  claim if is_sound {
    wrote_only(old slots, slots, old_start, items_end, span, result)
  }

  claim if is_sound {
    identical(slots[span.start..span.end], merged(old slots, old_start, items_end, arrivals))
  }

  segment = arrivals[0].segment
  old_end = span.end - arrivals.size
  in_first_half = arrivals.count(arrival => arrival.slot - span.start < old_end - arrival.slot)
  var start = span.start - in_first_half
  if (start < segment * width) | (start + span.size() > (segment + 1) * width) {
    start = Span.centered(width, segment, span.size()).start
  }

  // The old items lie in pieces between the arrivals, and each piece goes one slot further right
  // than the last. Those that go left are moved first to last, and the others last to first.
  var from = span.start, shift = start - span.start, next = 0
  while shift < 0 and next < arrivals.size {
    invariant 0 <= next <= arrivals.size
      and shift == start - span.start + next
      and (next == 0 or shift <= 0)
    invariant from == if next == 0 { span.start } else { arrivals[next - 1].slot }
    invariant if is_sound { is_same_outside(old slots, slots, start, from + shift) }
    invariant if is_sound {
      identical(slots[start..from + shift], merged(old slots, span.start, from, arrivals[..next]))
    }

    arrival = arrivals[next]
    spec earlier = slots
    slots.copy_items(from, from + shift, arrival.slot - from)
    slots[arrival.slot + shift] = arrival.item
    proof if is_sound {
      split_merge(old slots, span.start, from, arrival.slot, arrivals[..next + 1], next)
      prove identical(
        merged(old slots, from, arrival.slot, arrivals[..next + 1][next..]),
        (old slots)[from..arrival.slot] + [arrival.item],
      )
      prove identical(
        slots[start..arrival.slot + shift + 1],
        earlier[start..from + shift] + ((old slots)[from..arrival.slot] + [arrival.item]),
      )
    }

    (from, shift, next) = (arrival.slot, shift + 1, next + 1)
  }

  spec left_done = slots
  spec new_end = start + span.size()
  var end = old_end
  for later, arrival in reverse arrivals[next..] {
    invariant end
      == if next + later == arrivals.size { old_end } else { arrivals[next + later].slot }
    invariant if is_sound {
      is_same_outside(left_done, slots, end + shift + later, new_end)
    }

    invariant if is_sound {
      identical(
        slots[end + shift + later..new_end],
        merged(old slots, end, old_end, arrivals[next + later..]),
      )
    }

    spec earlier = slots
    slots.copy_items(arrival.slot, arrival.slot + shift + later + 1, end - arrival.slot)
    slots[arrival.slot + shift + later] = arrival.item
    proof if is_sound {
      split_merge(old slots, arrival.slot, end, old_end, arrivals[next + later..], 1)
      prove identical(
        merged(old slots, arrival.slot, end, arrivals[next + later..][..1]),
        [arrival.item] + (old slots)[arrival.slot..end],
      )
      prove identical(
        slots[arrival.slot + shift + later..new_end],
        [arrival.item] + (old slots)[arrival.slot..end] + earlier[end + shift + later + 1..new_end],
      )
    }

    end = arrival.slot
  }

  spec right_done = slots
  if shift != 0 { slots.copy_items(from, from + shift, end - from) }
  proof if is_sound {
    split_merge(old slots, span.start, from, old_end, arrivals, next)
    split_merge(old slots, from, end, old_end, arrivals[next..], 0)
    prove identical(slots[start..from + shift], left_done[start..from + shift])
    prove identical(slots[from + shift..end + shift], (old slots)[from..end])
    prove identical(slots[end + shift..new_end], right_done[end + shift..new_end])
    prove identical(
      slots[start..new_end],
      slots[start..from + shift] + (slots[from + shift..end + shift] + slots[end + shift..new_end]),
    )
  }

  before = span
  span = Span { start, end: start + span.size() }
  Span {
    start: if start == before.start { arrivals[0].slot } else { start },
    end: if span.end == old_end { arrivals[arrivals.size - 1].slot } else { span.end },
  }
}

// Does what `merge` does with one arrival, and is quicker unless the shorter side has no gap left.
pub inline fn insert<T: Plain>(
  edit slots: [T],
  width: Width,
  edit span: Span,
  arrival: Arrival<T>,
) -> Span {
  spec old_start = old span.start
  spec items_end = old span.end - 1
  spec is_sound = has_room(old slots, width, old span, [arrival])
  claim if is_sound {
    span.fits(width, arrival.segment, 0) and span.size() == (old span).size()
  }

  claim if is_sound {
    wrote_only(old slots, slots, old_start, items_end, span, result)
  }

  claim if is_sound {
    identical(slots[span.start..span.end], merged(old slots, old_start, items_end, [arrival]))
  }

  slot = arrival.slot

  if slot - span.start < span.end - 1 - slot {
    if span.start > arrival.segment * width {
      span = Span { start: span.start - 1, end: span.end - 1 }
      slots.copy_items(span.start + 1, span.start, slot - 1 - span.start)
      slots[slot - 1] = arrival.item
      return Span { start: span.start, end: slot }
    }
  } else if span.end <= (arrival.segment + 1) * width {
    slots.copy_items(slot, slot + 1, span.end - 1 - slot)
    slots[slot] = arrival.item
    return Span { start: slot, end: span.end }
  }

  merge(edit slots, width, edit span, [arrival])
}

// Returns the stretch of slots that it wrote.
pub inline fn remove<T: Plain>(edit slots: [T], edit span: Span, slot: Slot) -> Span {
  require span.start <= slot < span.end
  spec old_start = old span.start
  spec old_end = old span.end
  claim old_start <= span.start and span.end <= old_end and span.size() == old_end - old_start - 1
  claim if old_end <= slots.size {
    wrote_only(old slots, slots, old_start, old_end, span, result)
  }

  claim if old_end <= slots.size {
    identical(
      slots[span.start..span.end],
      (old slots)[old_start..old_end].without(slot - old_start),
    )
  }

  if slot - span.start < span.end - slot {
    slots.copy_items(span.start, span.start + 1, slot - span.start)
    span.start += 1
    Span { start: span.start, end: slot + 1 }
  } else {
    span.end -= 1
    slots.copy_items(slot + 1, slot, span.end - slot)
    Span { start: slot, end: span.end }
  }
}

// Removes departures that are in order and all inside this span. The items that stay close up
// toward the middle, so each is shifted at most once, and none is if only the ends go. Returns a
// stretch of slots that has all that it wrote.
pub fn remove_all<T: Plain>(edit slots: [T], edit span: Span, departures: [Departure]) -> Span {
  require not departures.is_empty()
  spec old_start = old span.start
  spec old_end = old span.end
  spec is_sound = can_depart(old_start, old_end, departures) and old_end <= old slots.size
  claim if is_sound { old_start <= span.start and span.end <= old_end }
  claim if is_sound {
    wrote_only(old slots, slots, old_start, old_end, span, result)
  }

  claim if is_sound {
    identical(slots[span.start..span.end], staying(old slots, old_start, old_end, departures))
  }

  middle = departures.partition_point(it => it.start - span.start < span.end - it.end)
  (front, back) = (departures[..middle], departures[middle..])
  span.start = close_rightward(edit slots, span.start, front)
  spec closed = slots
  span.end = close_leftward(edit slots, span.end, back)

  // What stays is what the front has kept, then a middle that's untouched, then what the back has.
  proof if is_sound {
    spec later = if back.is_empty() { old_end } else { back[0].start }
    spec earlier = if front.is_empty() { old_start } else { front[middle - 1].end }
    split_staying(old slots, old_start, earlier, old_end, departures)
    split_staying(old slots, earlier, later, old_end, departures)
    same_staying(old slots, old slots, old_start, earlier, departures, front)
    all_stay(old slots, earlier, later, departures)
    same_staying(old slots, closed, later, old_end, departures, back)
  }

  Span {
    start: if front.is_empty() { back[0].start } else { span.start },
    end: if back.is_empty() { front[middle - 1].end } else { span.end },
  }
}

// Shifts the items from `start` on over the departures after them. Returns where they now start.
fn close_rightward<T: Plain>(edit slots: [T], start: Slot, departures: [Departure]) -> Slot {
  spec end = departures.last()?.end else start
  spec is_sound = can_depart(start, end, departures) and end <= old slots.size
  claim if is_sound {
    start <= result <= end and is_same_outside(old slots, slots, result, end)
  }

  claim if is_sound {
    identical(slots[result..end], staying(old slots, start, end, departures))
  }

  var shift = 0
  for index, departure in reverse departures {
    spec done = if index == 0 { start } else { departures[index - 1].end }

    invariant if is_sound {
      0 <= shift <= end - done and is_same_outside(old slots, slots, done + shift, end)
    }

    invariant if is_sound {
      identical(slots[done + shift..end], staying(old slots, done, end, departures))
    }

    from = if index == 0 { start } else { departures[index - 1].end }
    shift += departure.size()
    slots.copy_items(from, from + shift, departure.start - from)
    proof if is_sound {
      split_staying(old slots, from, departure.start, end, departures)
      split_staying(old slots, departure.start, departure.end, end, departures)
      all_stay(old slots, from, departure.start, departures)
      none_stay(old slots, departure.start, departure.end, departures)
    }
  }

  start + shift
}

// Shifts the items up to `end` over the departures before them. Returns where they now end.
fn close_leftward<T: Plain>(edit slots: [T], end: Slot, departures: [Departure]) -> Slot {
  spec start = departures.first()?.start else end
  spec is_sound = can_depart(start, end, departures) and end <= old slots.size
  claim if is_sound {
    start <= result <= end and is_same_outside(old slots, slots, start, result)
  }

  claim if is_sound {
    identical(slots[start..result], staying(old slots, start, end, departures))
  }

  var shift = 0
  for index, departure in departures {
    spec done = if index == departures.size { end } else { departures[index].start }

    invariant if is_sound {
      0 <= shift <= done - start and is_same_outside(old slots, slots, start, done - shift)
    }

    invariant if is_sound {
      identical(slots[start..done - shift], staying(old slots, start, done, departures))
    }

    until = if index + 1 == departures.size { end } else { departures[index + 1].start }
    shift += departure.size()
    slots.copy_items(departure.end, departure.end - shift, until - departure.end)
    proof if is_sound {
      split_staying(old slots, start, departure.end, until, departures)
      split_staying(old slots, start, departure.start, departure.end, departures)
      none_stay(old slots, departure.start, departure.end, departures)
      all_stay(old slots, departure.end, until, departures)
    }
  }

  end - shift
}
