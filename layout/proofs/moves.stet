// Why moving a window's items in place loses none of them, and keeps their order.

part of moves

// Where the item comes from that the waiting runs will leave in this slot.
spec fn source(waiting: [Run], slot: Int) -> Int {
  claim if slot >= 0 { 0 <= result <= slot }

  run = waiting.last() else return slot
  later = source(waiting[..waiting.size - 1], slot)
  if 0 <= run.from < run.to <= later < run.to + run.size {
    later - run.to + run.from
  } else {
    later
  }
}

// Each run goes right, but not past `end`.
spec fn go_right(waiting: [Run], end: Int) -> Bool {
  every run in waiting { 0 <= run.from < run.to and run.to + run.size <= end }
}

proof fn beyond_reach(waiting: [Run], end: Int) {
  require go_right(waiting, end)
  claim every slot: Int { slot < end or source(waiting, slot) == slot }

  if not waiting.is_empty() { beyond_reach(waiting[..waiting.size - 1], end) }
}

// The slots will be `goal` once the waiting runs have moved and the arrivals have landed, all of
// them from `start` up to `end`.
spec fn Mover.will_reach<T: Plain>(
  self,
  slots: [T],
  arrivals: [Arrival<T>],
  goal: [T],
  start: Int,
  end: Int,
) -> Bool {
  0 <= start <= end <= goal.size
    and slots.size == goal.size
    and @landings.size <= arrivals.size
    and go_right(@waiting, end)
    and (every index, slot in @landings {
      start <= slot < end and identical(goal[slot], arrivals[index].item)
    })
    and every slot in 0..goal.size {
      identical(goal[slot], slots[source(@waiting, slot)]) or @landings.has(slot)
    }
}

proof fn Mover.land<T: Plain>(
  self,
  after: Mover,
  slots: [T],
  arrivals: [Arrival<T>],
  goal: [T],
  start: Int,
  end: Int,
  slot: Int,
) {
  require @will_reach(slots, arrivals, goal, start, end),
    end <= slot < goal.size,
    @landings.size < arrivals.size
  require after.waiting == @waiting, after.landings == @landings + [slot]
  claim after.will_reach(
    slots,
    arrivals,
    overwritten(goal, slot, [arrivals[@landings.size].item]),
    start,
    slot + 1,
  )
}

spec fn overwritten<T: Plain>(slots: [T], start: Int, items: [T]) -> [T] {
  opaque

  claim result.size == slots.size
  claim every slot in 0..slots.size {
    identical(
      result[slot],
      if 0 <= start <= slots.size - items.size and start <= slot < start + items.size {
        items[slot - start]
      } else {
        slots[slot]
      },
    )
  }

  if not 0 <= start <= slots.size - items.size { return slots }
  slots[..start] + items + slots[start + items.size..]
}

// The slot that the item of this rank has in the new layout.
spec fn slot_of(counts: [Int], width: Int, first: Int, rank: Int) -> Int {
  count = counts.last() else return 0
  earlier = counts[..counts.size - 1]
  if rank < earlier.sum() { return slot_of(earlier, width, first, rank) }
  centered_start(width, first + earlier.size, count) + rank - earlier.sum()
}

proof fn slots_of_segment(counts: [Int], width: Int, first: Int, index: Int) {
  require 0 <= index < counts.size, every count in counts { count >= 0 }
  decreases counts.size
  claim 0 <= counts[..index].sum() and counts[..index].sum() + counts[index] <= counts.sum()
  claim every rank in counts[..index].sum()..counts[..index].sum() + counts[index] {
    slot_of(counts, width, first, rank)
      == centered_start(width, first + index, counts[index]) + rank - counts[..index].sum()
  }

  if index < counts.size - 1 {
    slots_of_segment(counts[..counts.size - 1], width, first, index)
  }
}

spec fn Destination.is_valid(self) -> Bool {
  @first >= 0
    and -1 <= @segment < @counts.size
    and (every count in @counts { 0 <= count <= @width })
    and if @segment == -1 {
      @room == 0
    } else {
      0 <= @room <= @counts[@segment]
        and @slot + @room
          == centered_start(@width, @first + @segment, @counts[@segment]) + @counts[@segment]
    }
}

// How many slots it has handed out.
spec fn Destination.taken(self) -> Int {
  if -1 <= @segment < @counts.size { @counts[..@segment + 1].sum() - @room } else { 0 }
}

// It has handed out no slot from this one on.
spec fn Destination.reached(self) -> Int {
  if @segment == -1 { @first * @width } else { @slot }
}

// The slots that it has handed out have the first of the items, and those beyond them are
// untouched.
spec fn Destination.has_filled<T: Plain>(self, goal: [T], items: [T], original: [T]) -> Bool {
  @is_valid()
    and 0 <= @first * @width <= @reached() <= (@first + @counts.size) * @width <= original.size
    and 0 <= @taken() <= items.size
    and is_same_outside(original, goal, @first * @width, @reached())
    and every rank in 0..@taken() {
      slot = slot_of(@counts, @width, @first, rank)
      0 <= slot < @reached() and identical(goal[slot], items[rank])
    }
}

proof fn fill_more<T: Plain>(
  before: Destination,
  after: Destination,
  goal: [T],
  items: [T],
  original: [T],
  more: [T],
) {
  spec to = after.reached() - more.size

  require before.has_filled(goal, items, original), after.is_valid(), before.reached() <= to
  require after.counts == before.counts, after.width == before.width, after.first == before.first
  require after.taken() == before.taken() + more.size, after.taken() <= items.size
  require identical(more, items[before.taken()..after.taken()])
  require every rank in before.taken()..after.taken() {
    slot_of(after.counts, after.width, after.first, rank) == to + rank - before.taken()
  }

  claim after.has_filled(overwritten(goal, to, more), items, original)
}

proof fn holds_when_filled<T: Plain>(
  slots: [T],
  first: Int,
  counts: [Int],
  width: Int,
  items: [T],
) {
  require first >= 0,
    width >= 0,
    (first + counts.size) * width <= slots.size,
    items.size == counts.sum()
  require every count in counts { 0 <= count <= width }
  require every rank in 0..items.size {
    slot = slot_of(counts, width, first, rank)
    0 <= slot < slots.size and identical(slots[slot], items[rank])
  }

  claim holds(slots, first, counts, width, items)

  prove every index in 0..counts.size {
    start = centered_start(width, first + index, counts[index])
    rank = counts[..index].sum()
    0 <= start <= start + counts[index] <= slots.size
      and 0 <= rank <= rank + counts[index] <= items.size
      and identical(slots[start..start + counts[index]], items[rank..rank + counts[index]])
  } by {
    slots_of_segment(counts, width, first, index)
  }
}

// The rest of a row starts with an arrival.
proof fn take_arrival<T: Plain>(
  slots: [T],
  from: Int,
  end: Int,
  arrivals: [Arrival<T>],
  next: Int,
  stop: Int,
  items: [T],
  rank: Int,
) {
  spec row_end = rank + end - from + stop - next

  require 0 <= next < stop <= arrivals.size, arrivals[next].slot == from
  require can_merge(slots, from, end, arrivals[next..stop]), 0 <= rank, row_end <= items.size
  require identical(items[rank..row_end], merged(slots, from, end, arrivals[next..stop]))

  claim identical(items[rank..rank + 1], [arrivals[next].item])
  claim can_merge(slots, from, end, arrivals[next + 1..stop])
  claim identical(items[rank + 1..row_end], merged(slots, from, end, arrivals[next + 1..stop]))
}

// The rest of a row starts with `size` old items.
proof fn take_run<T: Plain>(
  slots: [T],
  from: Int,
  end: Int,
  arrivals: [Arrival<T>],
  size: Int,
  items: [T],
  rank: Int,
) {
  spec row_end = rank + end - from + arrivals.size

  require can_merge(slots, from, end, arrivals), 0 <= rank, row_end <= items.size
  require 0 <= size, from + size <= if arrivals.is_empty() { end } else { arrivals[0].slot }
  require identical(items[rank..row_end], merged(slots, from, end, arrivals))

  claim from + size <= end and identical(items[rank..rank + size], slots[from..from + size])
  claim can_merge(slots, from + size, end, arrivals)
  claim identical(items[rank + size..row_end], merged(slots, from + size, end, arrivals))
}

// A run's items all go the same distance, so either all of them move or none does.
proof fn count_run<T: Plain>(
  slots: [T],
  start: Int,
  from: Int,
  to: Int,
  size: Int,
  first: Int,
  counts: [Int],
  width: Int,
  items: [T],
  rank: Int,
) {
  require 0 <= start <= from <= from + size <= slots.size, 0 <= rank <= items.size - size
  require are_distinct(items), identical(items[rank..rank + size], slots[from..from + size])
  require every later in rank..rank + size {
    slot_of(counts, width, first, later) == to + later - rank
  }

  decreases size
  claim displaced_between(slots, start, from + size, first, counts, width, items)
    == displaced_between(slots, start, from, first, counts, width, items)
      + if to == from { 0 } else { size }

  if size > 0 {
    count_run(slots, start, from, to, size - 1, first, counts, width, items, rank)
  }
}

// Just the first `count` arrivals belong before this segment.
pub spec fn is_cut_at<T: Plain>(arrivals: [Arrival<T>], segment: Int, count: Int) -> Bool {
  0 <= count <= arrivals.size
    and every index in 0..arrivals.size { (arrivals[index].segment < segment) == (index < count) }
}

// A segment's arrivals are side by side.
pub proof fn arriving_run<T: Plain>(arrivals: [Arrival<T>], segment: Int, from: Int) {
  spec end = from + arriving(arrivals, segment).size

  require is_cut_at(arrivals, segment, from)
  require every later in 0..arrivals.size {
    every earlier in 0..later { arrivals[earlier].segment <= arrivals[later].segment }
  }

  decreases arrivals.size

  claim is_cut_at(arrivals, segment + 1, end)
    and identical(arriving(arrivals, segment), arrivals[from..end])

  if from < arrivals.size { arriving_run(arrivals[..arrivals.size - 1], segment, from) }
}

pub proof fn split_gathered<T: Plain>(
  slots: [T],
  first: Int,
  spans: [Span],
  arrivals: [Arrival<T>],
  count: Int,
) {
  require 0 <= count <= spans.size
  decreases spans.size
  claim identical(
    gathered(slots, first, spans, arrivals),
    gathered(slots, first, spans[..count], arrivals)
      + gathered(slots, first + count, spans[count..], arrivals),
  )

  if count < spans.size {
    split_gathered(slots, first, spans[..spans.size - 1], arrivals, count)
  }
}

pub proof fn row_of_gathered<T: Plain>(
  slots: [T],
  first: Int,
  spans: [Span],
  arrivals: [Arrival<T>],
  index: Int,
) {
  spec start = gathered(slots, first, spans[..index], arrivals).size
  spec end = gathered(slots, first, spans[..index + 1], arrivals).size
  spec items = gathered(slots, first, spans, arrivals)

  require 0 <= index < spans.size

  claim start <= end <= items.size
  claim identical(items[start..end], row(slots, spans[index], arriving(arrivals, first + index)))
}

pub proof fn count_gathered<T: Plain>(
  slots: [T],
  first: Int,
  spans: [Span],
  arrivals: [Arrival<T>],
) {
  require every index, span in spans {
    own = arriving(arrivals, first + index)
    can_merge(slots, span.start, span.end - own.size, own)
  }

  decreases spans.size
  claim gathered(slots, first, spans, arrivals).size == spans.sum(span => span.end - span.start)

  if not spans.is_empty() {
    count_gathered(slots, first, spans[..spans.size - 1], arrivals)
  }
}

// Two layouts that have the same rows have the same items.
pub proof fn same_rows<T: Plain>(
  first: Int,
  slots: [T],
  spans: [Span],
  arrivals: [Arrival<T>],
  other_slots: [T],
  other_spans: [Span],
  other_arrivals: [Arrival<T>],
) {
  require spans.size == other_spans.size
  require every index in 0..spans.size {
    identical(
      row(slots, spans[index], arriving(arrivals, first + index)),
      row(other_slots, other_spans[index], arriving(other_arrivals, first + index)),
    )
  }

  decreases spans.size
  claim identical(
    gathered(slots, first, spans, arrivals),
    gathered(other_slots, first, other_spans, other_arrivals),
  )

  if not spans.is_empty() {
    last = spans.size - 1
    same_rows(
      first,
      slots,
      spans[..last],
      arrivals,
      other_slots,
      other_spans[..last],
      other_arrivals,
    )
  }
}

// The first `count` spans of the new layout have the first of the items.
pub proof fn gather_held<T: Plain>(
  slots: [T],
  first: Int,
  counts: [Int],
  width: Int,
  items: [T],
  spans: [Span],
  count: Int,
) {
  require holds(slots, first, counts, width, items),
    spans.size == counts.size,
    0 <= count <= counts.size
  require every index, span in spans {
    span.start == centered_start(width, first + index, counts[index])
      and span.end == span.start + counts[index]
  }

  decreases count
  claim 0 <= counts[..count].sum() <= items.size
  claim identical(gathered(slots, first, spans[..count], []), items[..counts[..count].sum()])

  if count > 0 {
    gather_held(slots, first, counts, width, items, spans, count - 1)
  }
}

// Cutting the arrivals between two segments leaves each segment's together.
pub proof fn cut_arrivals<T: Plain>(arrivals: [Arrival<T>], end: Int, count: Int, segment: Int) {
  require is_cut_at(arrivals, end, count)
  claim identical(
    arriving(arrivals[..count], segment),
    if segment < end { arriving(arrivals, segment) } else { [] },
  )
  claim identical(
    arriving(arrivals[count..], segment),
    if segment < end { [] } else { arriving(arrivals, segment) },
  )
}
