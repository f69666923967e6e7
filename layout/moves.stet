// Moves items from one layout of a window to another, in place, with each item copied at most once.
//
// A layout is the number of items in each segment. A segment keeps its items at its front, so the
// items move in runs, and each run is one block copy.

import ./density { segment_slots }

// A new item, which belongs just before the item that's now at this offset in this segment.
pub data Arrival<T: Plain> { segment: Size, offset: Size, item: T }

type Run { from: Int, to: Int, size: Int }

// The lists are scratch space, which is kept so that a small respread allocates nothing.
pub type Mover { waiting: List<Run> = [], landings: List<Int> = [] }

// In segments plus arrivals. A larger job is rare, and shouldn't hold on to its memory.
const largest_kept_scratch = 1024

pub fn Mover.new() -> Mover { Mover {} }

// Hands out the slots of the new layout in order.
type Destination { counts: [Int], first: Int, segment: Int = -1, slot: Int = 0, room: Int = 0 }

// Takes up to `wanted` slots that are next to each other. Returns the first, and how many it took.
fn Destination.take_slots(edit self, wanted: Int) -> (Int, Int) {
  while @room == 0 {
    @segment += 1
    @slot = (@first + @segment) * segment_slots
    @room = @counts[@segment]
  }

  size = min(wanted, @room)
  @slot += size
  @room -= size
  (@slot - size, size)
}

// Changes the layout that starts at segment `first` from `before` to `after`, and merges in the
// arrivals, which are in order. Both layouts count the arrivals. They may differ in length, as they
// do when the array is resized. Returns the number of items that had to move.
pub fn Mover.relocate<T: Plain>(
  edit self,
  edit slots: [T],
  first: Size,
  before: [Int],
  after: [Int],
  arrivals: [Arrival<T>],
) -> Int {
  var destination = Destination { counts: after, first }, next = 0, moved = 0
  @landings.clear()
  for index, count in before {
    segment = first + index
    var offset = 0, left = count
    while left > 0 {
      until_arrival = if next < arrivals.size and arrivals[next].segment == segment {
        arrivals[next].offset - offset
      } else {
        left
      }

      if until_arrival == 0 {
        @landings.push(destination.take_slots(1).0)
        next += 1
        left -= 1
        continue
      }

      from = segment * segment_slots + offset
      (to, size) = destination.take_slots(until_arrival)
      @move_run(edit slots, Run { from, to, size })
      if to != from { moved += size }
      offset += size
      left -= size
    }
  }

  // An arrival's slot may hold an old item until all of those have moved.
  @move_waiting_runs(edit slots)
  for index, arrival in arrivals { slots[@landings[index]] = arrival.item }
  if before.size + arrivals.size > largest_kept_scratch { self = Mover {} }
  moved
}

// Runs are given from left to right. One that goes right could overwrite those after it, so it
// waits for them. One that doesn't go right lies beyond the reach of all that are waiting.
fn Mover.move_run<T: Plain>(edit self, edit slots: [T], run: Run) {
  if run.to > run.from {
    @waiting.push(run)
    return
  }

  @move_waiting_runs(edit slots)
  if run.to < run.from { slots.copy_items(run.from, run.to, run.size) }
}

fn Mover.move_waiting_runs<T: Plain>(edit self, edit slots: [T]) {
  while @waiting.pop() is some(run) { slots.copy_items(run.from, run.to, run.size) }
}

// Merges arrivals into the one segment that they all belong to, which has room for them. `count`
// includes them.
pub fn merge_into_segment<T: Plain>(edit slots: [T], count: Int, arrivals: [Arrival<T>]) {
  require count <= segment_slots

  var end = count - arrivals.size
  for index, arrival in reverse arrivals {
    at = arrival.segment * segment_slots + arrival.offset
    slots.copy_items(at, at + index + 1, end - arrival.offset)
    slots[at + index] = arrival.item
    end = arrival.offset
  }
}
