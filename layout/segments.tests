import random

const width = 80
const outside = -1

test "arrivals are merged into a span wherever it lies, and stay in its segment" (seed: Int) {
  var rng = random.new(seed)
  total = rng.between(1, width)
  share = rng.float().powi(3)
  first_new = rng.below(total)
  is_new = List.filled_by(total, item => item == first_new or rng.chance(share))
  start = width + rng.between(0, width - is_new.count(it => not it))

  var slots = List.filled(3 * width, outside), arrivals = List<Arrival<Int>>()
  for item in 0..total {
    slot = start + item - arrivals.size
    if is_new[item] {
      arrivals.push(Arrival { segment: 1, slot, item })
    } else {
      slots[slot] = item
    }
  }

  var span = Span { start, end: start + total }
  before = copy slots
  written = merge(edit slots, width, edit span, arrivals)
  for slot, item in slots {
    expect item == before[slot] or written.start <= slot < written.end
  }

  expect width <= span.start and span.end <= 2 * width
  expect slots[span.start..span.end].list() == List.filled_by(total, item => item)
  for neighbor in [0, 2] { expect slots.chunk(neighbor, width).all(it => it == outside) }
}

test "an edit shifts only its shorter side" {
  var slots = List.filled_by(width, slot => 10 * slot), span = Span { start: 10, end: 17 }
  arrival = Arrival { segment: 0, slot: 11, item: 105 }
  expect merge(edit slots, width, edit span, [arrival]) == Span { start: 9, end: 11 }
  expect span == Span { start: 9, end: 16 }
  expect remove(edit slots, edit span, 14) == Span { start: 14, end: 15 }
  expect span == Span { start: 9, end: 15 }
  expect remove(edit slots, edit span, 9).size() == 0
  expect slots[span.start..span.end].list() == [105, 110, 120, 130, 150] and span.start == 10
}

test "arrivals are merged at the front, the middle and the back of a segment" {
  var slots = List.filled(2 * width, outside)
  slots[width..width + 3].copy_from([2, 5, 6])
  arrivals = [(0, 1), (1, 3), (1, 4), (3, 7)].map(((offset, item)) => {
    Arrival { segment: 1, slot: width + offset, item }
  })

  var span = Span { start: width, end: width + 7 }
  _ = merge(edit slots, width, edit span, arrivals)
  expect slots[span.start..span.end].list() == [1, 2, 3, 4, 5, 6, 7]
}

test "inserting one arrival does just what merging it does" {
  start = width + each(0, 1, 30)
  size = min(each(0, 1, 2, 7, 49, 50, 78, 79), 2 * width - max(start, width + 1))
  for slot in start..=start + size {
    var slots = List.filled_by(3 * width, it => it), span = Span { start, end: start + size + 1 }
    var merged = copy slots, merged_span = copy span
    arrival = Arrival { segment: 1, slot, item: outside }
    expect insert(edit slots, width, edit span, arrival)
      == merge(edit merged, width, edit merged_span, [arrival])
    expect slots == merged and span == merged_span
  }
}

test "departures leave the other items in order, inside the span that they were in" (seed: Int) {
  var rng = random.new(seed)
  size = rng.between(1, width)
  start = width + rng.between(0, width - size)
  share = rng.float()
  first_gone = start + rng.below(size)

  // Neighbors may be one departure or two.
  var departures = List<Departure>(), staying = List<Int>()
  for slot in start..start + size {
    if slot != first_gone and not rng.chance(share) {
      staying.push(slot)
    } else if departures.last()?.end == slot and rng.chance(0.8) {
      departures[departures.size - 1].end += 1
    } else {
      departures.push(Departure { segment: 1, start: slot, end: slot + 1 })
    }
  }

  var slots = List.filled_by(3 * width, slot => slot), span = Span { start, end: start + size }
  written = remove_all(edit slots, edit span, departures)
  expect slots[span.start..span.end].list() == staying
  expect start <= span.start <= written.start <= written.end <= span.end <= start + size
  for slot, item in slots {
    expect item == slot or (written.start <= slot < written.end and staying.has(item))
  }
}

// What's left of the slots from 10 up to 30, and what was written, as (start, end).
fn without(stretches: List<(Int, Int)>) -> ((Int, Int), (Int, Int)) {
  var slots = List.filled(width, 0), span = Span { start: 10, end: 30 }
  departures = stretches.map(((start, end)) => Departure { segment: 0, start, end })
  written = remove_all(edit slots, edit span, departures)
  ((span.start, span.end), (written.start, written.end))
}

// One departure shifts only its shorter side.
test without {
  [(10, 25)]           => ((25, 30), (25, 25))
  [(12, 30)]           => ((10, 12), (12, 12))
  [(10, 30)]           => ((10, 10), (10, 10))
  [(12, 15)]           => ((13, 30), (13, 15))
  [(20, 27)]           => ((10, 23), (20, 23))
  [(12, 15), (20, 27)] => ((13, 23), (13, 23))
}
