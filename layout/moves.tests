import random

const width = 80
const gap = -1

// Deals the items out to spans, and fills the rest of seven segments with gaps.
fn laid_out(items: [Int], spans: [Span]) -> List<Int> {
  var slots = List.filled(7 * width, gap), next = 0
  for span in spans {
    for slot in span.start..span.end {
      slots[slot] = items[next]
      next += 1
    }
  }

  slots
}

fn centered(first: Int, counts: [Int]) -> List<Span> {
  List.filled_by(counts.size, index => Span.centered(width, first + index, counts[index]))
}

fn random_layout(edit rng: random.Rng, total: Int, segments: Int, room: Int) -> List<Int> {
  var counts = List<Int>(), left = total
  for later in reverse 0..segments {
    count = rng.between(max(0, left - later * room), min(left, room))
    counts.push(count)
    left -= count
  }

  counts
}

test "any layout can become any other, with new items merged in" (seed: Int) {
  var rng = random.new(seed)
  old_segments = rng.between(1, 4)
  new_segments = rng.between(1, 4)
  old_width = 16 * rng.between(4, 6)
  total = rng.between(0, min(old_segments * old_width, new_segments * width))
  before = random_layout(edit rng, total, old_segments, old_width)
  after = random_layout(edit rng, total, new_segments, width)

  // The items are the numbers below the total, and some of them are yet to arrive.
  share = rng.float().powi(3)
  var slots = List.filled(7 * width, gap), spans = List<Span>()
  var arrivals = List<Arrival<Int>>(), item = 0
  for index, count in before {
    segment = 1 + index
    start = segment * old_width + rng.between(0, old_width - count)
    var slot = start
    for _ in 0..count {
      if rng.chance(share) {
        arrivals.push(Arrival { segment, slot, item })
      } else {
        slots[slot] = item
        slot += 1
      }

      item += 1
    }

    spans.push(Span { start, end: start + count })
  }

  var mover = Mover.new()
  _ = mover.relocate(edit slots, 1, spans, after, width, arrivals)
  end = max((1 + old_segments) * old_width, (1 + new_segments) * width)
  for slot, expected in laid_out(List.filled_by(total, i => i), centered(1, after)) {
    is_outside = slot < min(old_width, width) or slot >= end
    if expected != gap or is_outside { expect slots[slot] == expected }
  }
}

test "items that are already in place aren't moved" {
  before = centered(0, [4, 4])
  var slots = laid_out([1, 2, 3, 4, 5, 6, 7, 8], before), mover = Mover.new()
  expect mover.relocate(edit slots, 0, before, [4, 3, 1], width, []) == 1
}

test "a large job's scratch space is given back" {
  var slots = List.filled(32 * width, gap), mover = Mover.new()
  arrivals = List.filled_by(slots.size, item => Arrival { segment: 0, slot: 0, item })
  before = [Span { start: 0, end: slots.size }]
  _ = mover.relocate(edit slots, 0, before, List.filled(32, width), width, arrivals)
  expect slots == List.filled_by(slots.size, i => i) and mover.landings.is_empty()
}
