import random

const gap = -1

// Deals the items out to segments, and fills the rest of six segments with gaps.
fn laid_out(items: [Int], first: Int, counts: [Int]) -> List<Int> {
  var slots = List.filled(6 * segment_slots, gap), next = 0
  for index, count in counts {
    for offset in 0..count {
      slots[(first + index) * segment_slots + offset] = items[next]
      next += 1
    }
  }

  slots
}

fn random_layout(edit rng: random.Rng, total: Int, segments: Int) -> List<Int> {
  var counts = List<Int>(), left = total
  for later in reverse 0..segments {
    count = rng.between(max(0, left - later * segment_slots), min(left, segment_slots))
    counts.push(count)
    left -= count
  }

  counts
}

test "any layout can become any other, with new items merged in" (seed: Int) {
  var rng = random.new(seed)
  old_segments = rng.between(1, 4)
  new_segments = rng.between(1, 4)
  total = rng.between(0, min(old_segments, new_segments) * segment_slots)
  before = random_layout(edit rng, total, old_segments)
  after = random_layout(edit rng, total, new_segments)

  // The items are the numbers below the total, and some of them are yet to arrive.
  share = rng.float().powi(3)
  var present = List<Int>(), counts = List<Int>(), arrivals = List<Arrival<Int>>()
  for index, count in before {
    var offset = 0
    for _ in 0..count {
      item = present.size + arrivals.size
      if rng.chance(share) {
        arrivals.push(Arrival { segment: 1 + index, offset, item })
      } else {
        present.push(item)
        offset += 1
      }
    }

    counts.push(offset)
  }

  var slots = laid_out(present, 1, counts), mover = Mover.new()
  _ = mover.relocate(edit slots, 1, before, after, arrivals)
  for slot, item in laid_out(List.filled_by(total, i => i), 1, after) {
    is_outside = not (1 <= slot / segment_slots <= max(old_segments, new_segments))
    if item != gap or is_outside { expect slots[slot] == item }
  }
}

test "items that are already in place aren't moved" {
  var slots = laid_out([1, 2, 3, 4, 5, 6], 0, [3, 3]), mover = Mover.new()
  expect mover.relocate(edit slots, 0, [3, 3], [3, 2, 1], []) == 1
}

test "arrivals are merged at the front, the middle and the back of a segment" {
  var slots = laid_out([2, 5, 6], 1, [3])
  arrivals = [(0, 1), (1, 3), (1, 4), (3, 7)].map(((offset, item)) => {
    Arrival { segment: 1, offset, item }
  })

  merge_into_segment(edit slots, 7, arrivals)
  expect slots == laid_out([1, 2, 3, 4, 5, 6, 7], 1, [7])
}

test "a large job's scratch space is given back" {
  var slots = List.filled(32 * segment_slots, gap), mover = Mover.new()
  arrivals = List.filled_by(slots.size, item => Arrival { segment: 0, offset: 0, item })
  _ = mover.relocate(edit slots, 0, [slots.size], List.filled(32, segment_slots), arrivals)
  expect slots == List.filled_by(slots.size, i => i) and mover.landings.is_empty()
}
