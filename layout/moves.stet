// Moves items from one layout of a window to another, in place, with each item copied at most once.
//
// A segment's items are side by side, so they move in runs, and each run is one block copy.

part proofs/moves

import ./density { Width }
import ./segments { Arrival, Span, can_merge, is_same_outside, merged, split_merge }

type Run { from: Int, to: Int, size: Int }

// The lists are scratch space, which is kept so that a small respread allocates nothing.
pub type Mover { waiting: List<Run> = [], landings: List<Int> = [] }

// In segments plus arrivals. A larger job is rare, and shouldn't hold on to its memory.
const largest_kept_scratch = 1024

pub spec fn Mover.is_idle(self) -> Bool { @waiting.is_empty() }

pub fn Mover.new() -> Mover {
  claim result.is_idle()

  Mover {}
}

// The arrivals that belong to one segment.
pub spec fn arriving<T: Plain>(arrivals: [Arrival<T>], segment: Int) -> [Arrival<T>] {
  arrivals.filter(arrival => arrival.segment == segment)
}

// A segment's row is the items that it has or is about to get, in order. Its span counts them all.
pub spec fn row<T: Plain>(slots: [T], span: Span, arrivals: [Arrival<T>]) -> [T] {
  merged(slots, span.start, span.end - arrivals.size, arrivals)
}

// The rows of the segments that start at `first`, one after another.
pub spec fn gathered<T: Plain>(
  slots: [T],
  first: Int,
  spans: [Span],
  arrivals: [Arrival<T>],
) -> [T] {
  decreases spans.size

  span = spans.last() else return []
  gathered(slots, first, spans[..spans.size - 1], arrivals)
    + row(slots, span, arriving(arrivals, first + spans.size - 1))
}

pub spec fn is_by_segment<T: Plain>(arrivals: [Arrival<T>], first: Int, end: Int) -> Bool {
  every later in 0..arrivals.size {
    first <= arrivals[later].segment < end
      and every earlier in 0..later { arrivals[earlier].segment <= arrivals[later].segment }
  }
}

// The spans' items lie in order, and each arrival has its place among them.
pub spec fn is_layout<T: Plain>(
  slots: [T],
  first: Int,
  spans: [Span],
  arrivals: [Arrival<T>],
) -> Bool {
  is_by_segment(arrivals, first, first + spans.size) and every index in 0..spans.size {
    own = arriving(arrivals, first + index)
    can_merge(slots, spans[index].start, spans[index].end - own.size, own)
      and (index + 1 == spans.size or spans[index].end - own.size <= spans[index + 1].start)
  }
}

// The segments that start at `first` hold these items, in centered spans of these sizes.
pub spec fn holds<T: Plain>(slots: [T], first: Int, counts: [Int], width: Int, items: [T]) -> Bool {
  every index in 0..counts.size {
    start = centered_start(width, first + index, counts[index])
    rank = counts[..index].sum()
    0 <= start <= start + counts[index] <= slots.size
      and 0 <= rank <= rank + counts[index] <= items.size
      and identical(slots[start..start + counts[index]], items[rank..rank + counts[index]])
  }
}

pub spec fn centered_start(width: Int, segment: Int, size: Int) -> Int {
  segment * width + (width - size) / 2
}

// No item is there twice, so each can be told from the others.
pub spec fn are_distinct<T: Plain>(items: [T]) -> Bool {
  opaque

  every later in 0..items.size {
    every earlier in 0..later { not identical(items[earlier], items[later]) }
  }
}

// How many of the old items in these spans are in another slot once the segments that start at
// `first` hold all the items, in centered spans of these sizes. No arrival is counted.
pub spec fn displaced<T: Plain>(
  slots: [T],
  first: Int,
  spans: [Span],
  arrivals: [Arrival<T>],
  counts: [Int],
  width: Int,
  items: [T],
) -> Int {
  decreases spans.size

  span = spans.last() else return 0
  end = span.end - arriving(arrivals, first + spans.size - 1).size
  displaced(slots, first, spans[..spans.size - 1], arrivals, counts, width, items)
    + displaced_between(slots, span.start, end, first, counts, width, items)
}

// The same of the items in the slots from `start` up to `end`.
spec fn displaced_between<T: Plain>(
  slots: [T],
  start: Int,
  end: Int,
  first: Int,
  counts: [Int],
  width: Int,
  items: [T],
) -> Int {
  decreases max(end - start, 0)

  if not 0 <= start < end <= slots.size { return 0 }
  stays = any rank, item in items {
    identical(item, slots[end - 1]) and slot_of(counts, width, first, rank) == end - 1
  }

  displaced_between(slots, start, end - 1, first, counts, width, items) + Int(not stays)
}

// Hands out the slots of the new layout in order.
type Destination {
  counts: [Int],
  width: Width,
  first: Int,
  segment: Int = -1,
  slot: Int = 0,
  room: Int = 0,
}

// Takes up to `wanted` slots that are next to each other. Returns the first, and how many it took.
fn Destination.take_slots(edit self, wanted: Int) -> (Int, Int) {
  spec is_sound = (old self).is_valid() and wanted >= 1
  claim @counts == old @counts and @width == old @width and @first == old @first
  claim if is_sound { @is_valid() and 1 <= result.1 <= wanted }
  claim if is_sound {
    (old self).reached() <= result.0 and @reached() == result.0 + result.1
  }

  claim if is_sound { @taken() == (old self).taken() + result.1 }
  claim if is_sound {
    every rank in (old self).taken()..@taken() {
      slot_of(@counts, @width, @first, rank) == result.0 + rank - (old self).taken()
    }
  }

  while @room == 0 {
    invariant if is_sound {
      @is_valid() and @taken() == (old self).taken() and @reached() >= (old self).reached()
    }

    @segment += 1
    @room = @counts[@segment]
    @slot = Span.centered(@width, @first + @segment, @room).start
  }

  proof if is_sound { slots_of_segment(@counts, @width, @first, @segment) }
  size = min(wanted, @room)
  @slot += size
  @room -= size
  (@slot - size, size)
}

// Moves the items of the segments that start at `first` from the spans `before` to centered spans
// of the sizes `after`, and merges in the arrivals, which are in order. Both layouts count the
// arrivals. They may differ in length, as they do when the array is resized. Returns the number of
// items that had to move.
pub fn Mover.relocate<T: Plain>(
  edit self,
  edit slots: [T],
  first: Size,
  before: [Span],
  after: [Int],
  width: Width,
  arrivals: [Arrival<T>],
) -> Int {
  spec original = old slots
  spec items = gathered(original, first, before, arrivals)
  spec is_sound = (old self).is_idle()
    and is_layout(original, first, before, arrivals)
    and (every count in after { 0 <= count <= width })
    and after.sum() == before.sum(span => span.end - span.start)
    and (first + after.size) * width <= original.size
  claim @is_idle()
  claim if is_sound {
    items.size == after.sum() and holds(slots, first, after, width, items)
  }

  claim if is_sound {
    is_same_outside(original, slots, first * width, (first + after.size) * width)
  }

  claim if is_sound { result <= items.size }
  claim if is_sound and are_distinct(items) {
    result == displaced(original, first, before, arrivals, after, width, items)
  }

  var destination = Destination { counts: after, width, first }, next = 0, moved = 0
  @landings.clear()

  // `goal` is what the slots will be once the runs and the arrivals so far are in place, and none
  // from `unread` on has been touched.
  spec var goal = original
  spec var unread = 0
  proof if is_sound { count_gathered(original, first, before, arrivals) }
  for index, span in before {
    invariant if is_sound { destination.has_filled(goal, items, original) }
    invariant if is_sound {
      @will_reach(slots, arrivals, goal, first * width, destination.reached())
    }

    invariant if is_sound {
      destination.taken() == gathered(original, first, before[..index], arrivals).size
    }

    invariant if is_sound { is_cut_at(arrivals, first + index, next) }
    invariant if is_sound { moved <= destination.taken() }
    invariant if is_sound and are_distinct(items) {
      moved == displaced(original, first, before[..index], arrivals, after, width, items)
    }

    segment = first + index
    spec stop = next + arriving(arrivals, segment).size
    spec end = span.end - arriving(arrivals, segment).size
    spec row_end = gathered(original, first, before[..index + 1], arrivals).size
    proof if is_sound {
      arriving_run(arrivals, segment, next)
      row_of_gathered(original, first, before, arrivals, index)
    }

    spec moved_earlier = moved
    var from: Int = span.start, left = span.size()
    while left > 0 {
      invariant 0 <= next <= arrivals.size and @landings.size == next
      invariant if is_sound { destination.has_filled(goal, items, original) }
      invariant if is_sound {
        @will_reach(slots, arrivals, goal, first * width, destination.reached())
      }

      invariant if is_sound {
        is_same_outside(original, slots, 0, unread) and unread <= from
      }

      invariant if is_sound {
        stop - arriving(arrivals, segment).size <= next <= stop and left == end - from + stop - next
      }

      invariant if is_sound {
        destination.taken() == row_end - left and row_end - left >= 0
      }

      invariant if is_sound { can_merge(original, from, end, arrivals[next..stop]) }
      invariant if is_sound {
        identical(items[row_end - left..row_end], merged(original, from, end, arrivals[next..stop]))
      }

      invariant if is_sound and are_distinct(items) {
        span.start <= from
          and moved - moved_earlier
            == displaced_between(original, span.start, from, first, after, width, items)
      }

      until_arrival = if next < arrivals.size and arrivals[next].segment == segment {
        arrivals[next].slot - from
      } else {
        left
      }

      spec earlier = destination
      spec was = self
      if until_arrival == 0 {
        proof if is_sound {
          take_arrival(original, from, end, arrivals, next, stop, items, row_end - left)
        }

        @landings.push(destination.take_slots(1).0)
        proof if is_sound {
          fill_more(earlier, destination, goal, items, original, [arrivals[next].item])
          was.land(
            self,
            slots,
            arrivals,
            goal,
            first * width,
            earlier.reached(),
            destination.reached() - 1,
          )
        }

        spec goal = overwritten(goal, destination.reached() - 1, [arrivals[next].item])
        next += 1
        left -= 1
        continue
      }

      (to, size) = destination.take_slots(until_arrival)
      @move_run(edit slots, Run { from, to, size })
      proof if is_sound {
        take_run(original, from, end, arrivals[next..stop], size, items, row_end - left)
        fill_more(earlier, destination, goal, items, original, original[from..from + size])
      }

      proof if is_sound and are_distinct(items) {
        count_run(original, span.start, from, to, size, first, after, width, items, row_end - left)
      }

      spec goal = if is_sound { overwritten(goal, to, original[from..from + size]) } else { goal }
      spec unread = from + size
      if to != from { moved += size }
      from += size
      left -= size
    }
  }

  // An arrival's slot may hold an old item until all of those have moved.
  @move_waiting_runs(edit slots)
  for index, arrival in arrivals {
    invariant if is_sound {
      every slot in 0..slots.size {
        identical(slots[slot], goal[slot]) or @landings[index..].has(slot)
      }
    }

    slots[@landings[index]] = arrival.item
  }

  proof if is_sound {
    prove identical(slots, goal)
    holds_when_filled(goal, first, after, width, items)
  }

  if before.size + arrivals.size > largest_kept_scratch { self = Mover {} }
  moved
}

// Runs are given from left to right. One that goes right could overwrite those after it, so it
// waits for them. One that doesn't go right lies beyond the reach of all that are waiting.
fn Mover.move_run<T: Plain>(edit self, edit slots: [T], run: Run) {
  spec is_sound = go_right(old @waiting, run.to)
    and run.from >= 0
    and run.to >= 0
    and run.size >= 0
    and max(run.from, run.to) + run.size <= old slots.size
  claim @landings == old @landings
  claim if is_sound { go_right(@waiting, run.to + run.size) }
  claim if is_sound { is_same_outside(old slots, slots, 0, run.from + run.size) }
  claim if is_sound {
    every slot in 0..slots.size {
      identical(
        slots[source(@waiting, slot)],
        if run.to <= slot < run.to + run.size {
          (old slots)[slot - run.to + run.from]
        } else {
          (old slots)[source(old @waiting, slot)]
        },
      )
    }
  }

  proof if is_sound { beyond_reach(@waiting, run.to) }
  if run.to > run.from {
    @waiting.push(run)
    return
  }

  @move_waiting_runs(edit slots)
  if run.to < run.from { slots.copy_items(run.from, run.to, run.size) }
}

fn Mover.move_waiting_runs<T: Plain>(edit self, edit slots: [T]) {
  spec is_sound = go_right(old @waiting, old slots.size)
  claim @is_idle() and @landings == old @landings
  claim if is_sound {
    every slot in 0..slots.size {
      identical(slots[slot], (old slots)[source(old @waiting, slot)])
    }
  }

  while @waiting.pop() is some(run) {
    invariant slots.size == old slots.size and @waiting.is_prefix_of(old @waiting)
    invariant if is_sound {
      every slot in 0..slots.size {
        identical(slots[source(@waiting, slot)], (old slots)[source(old @waiting, slot)])
      }
    }

    slots.copy_items(run.from, run.to, run.size)
  }
}
