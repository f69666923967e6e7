// Moves items from one layout of a window to another, in place, with each item copied at most once.
//
// A segment's items are side by side, so they move in runs, and each run is one block copy.

import ./density { Width }
import ./segments { Arrival, Span }

type Run { from: Int, to: Int, size: Int }

// The lists are scratch space, which is kept so that a small respread allocates nothing.
pub type Mover { waiting: List<Run> = [], landings: List<Int> = [] }

// In segments plus arrivals. A larger job is rare, and shouldn't hold on to its memory.
const largest_kept_scratch = 1024

pub fn Mover.new() -> Mover { Mover {} }

// Hands out the slots of the new layout in order.
type Destination {
  counts: [Int],
  width: Width,
  first: Int,
  segment: Int = -1,
  slot: Int = 0,
  room: Int = 0,
}

// Takes up to `wanted` slots that are next to each other. Returns the first, and how many it took.
fn Destination.take_slots(edit self, wanted: Int) -> (Int, Int) {
  while @room == 0 {
    @segment += 1
    @room = @counts[@segment]
    @slot = Span.centered(@width, @first + @segment, @room).start
  }

  size = min(wanted, @room)
  @slot += size
  @room -= size
  (@slot - size, size)
}

// Moves the items of the segments that start at `first` from the spans `before` to centered spans
// of the sizes `after`, and merges in the arrivals, which are in order. Both layouts count the
// arrivals. They may differ in length, as they do when the array is resized. Returns the number of
// items that had to move.
pub fn Mover.relocate<T: Plain>(
  edit self,
  edit slots: [T],
  first: Size,
  before: [Span],
  after: [Int],
  width: Width,
  arrivals: [Arrival<T>],
) -> Int {
  var destination = Destination { counts: after, width, first }, next = 0, moved = 0
  @landings.clear()
  for index, span in before {
    segment = first + index
    var from: Int = span.start, left = span.size()
    while left > 0 {
      until_arrival = if next < arrivals.size and arrivals[next].segment == segment {
        arrivals[next].slot - from
      } else {
        left
      }

      if until_arrival == 0 {
        @landings.push(destination.take_slots(1).0)
        next += 1
        left -= 1
        continue
      }

      (to, size) = destination.take_slots(until_arrival)
      @move_run(edit slots, Run { from, to, size })
      if to != from { moved += size }
      from += size
      left -= size
    }
  }

  // An arrival's slot may hold an old item until all of those have moved.
  @move_waiting_runs(edit slots)
  for index, arrival in arrivals { slots[@landings[index]] = arrival.item }
  if before.size + arrivals.size > largest_kept_scratch { self = Mover {} }
  moved
}

// Runs are given from left to right. One that goes right could overwrite those after it, so it
// waits for them. One that doesn't go right lies beyond the reach of all that are waiting.
fn Mover.move_run<T: Plain>(edit self, edit slots: [T], run: Run) {
  if run.to > run.from {
    @waiting.push(run)
    return
  }

  @move_waiting_runs(edit slots)
  if run.to < run.from { slots.copy_items(run.from, run.to, run.size) }
}

fn Mover.move_waiting_runs<T: Plain>(edit self, edit slots: [T]) {
  while @waiting.pop() is some(run) { slots.copy_items(run.from, run.to, run.size) }
}
