// Lemmas about merging arrivals into a stretch of slots, and taking departures out of one.

part of segments

pub spec fn is_same_outside<T: Plain>(before: [T], after: [T], start: Int, end: Int) -> Bool {
  after.size == before.size
    and every slot in 0..after.size { start <= slot < end or identical(after[slot], before[slot]) }
}

// A merge can be done in two parts, with the first `count` arrivals going before `middle`.
pub proof fn split_merge<T: Plain>(
  slots: [T],
  start: Int,
  middle: Int,
  end: Int,
  arrivals: [Arrival<T>],
  count: Int,
) {
  require can_merge(slots, start, end, arrivals),
    start <= middle <= end,
    0 <= count <= arrivals.size
  require count == 0 or arrivals[count - 1].slot <= middle
  require count == arrivals.size or middle <= arrivals[count].slot
  decreases count
  claim identical(
    merged(slots, start, end, arrivals),
    merged(slots, start, middle, arrivals[..count]) + merged(slots, middle, end, arrivals[count..]),
  )

  if count > 0 {
    split_merge(slots, arrivals[0].slot, middle, end, arrivals[1..], count - 1)
  }
}

// A merge reads no slot outside its stretch.
pub proof fn merge_is_local<T: Plain>(
  a: [T],
  b: [T],
  start: Int,
  end: Int,
  arrivals: [Arrival<T>],
) {
  require can_merge(a, start, end, arrivals), end <= b.size
  require every slot in start..end { identical(a[slot], b[slot]) }
  decreases arrivals.size
  claim identical(merged(a, start, end, arrivals), merged(b, start, end, arrivals))

  if not arrivals.is_empty() { merge_is_local(a, b, arrivals[0].slot, end, arrivals[1..]) }
}

proof fn split_staying<T: Plain>(
  slots: [T],
  start: Int,
  middle: Int,
  end: Int,
  departures: [Departure],
) {
  require 0 <= start <= middle <= end <= slots.size
  decreases end - middle
  claim identical(
    staying(slots, start, end, departures),
    staying(slots, start, middle, departures) + staying(slots, middle, end, departures),
  )

  if middle < end { split_staying(slots, start, middle, end - 1, departures) }
}

pub proof fn all_stay<T: Plain>(slots: [T], start: Int, end: Int, departures: [Departure]) {
  require 0 <= start <= end <= slots.size,
    every slot in start..end { not is_leaving(departures, slot) }
  decreases end - start
  claim identical(staying(slots, start, end, departures), slots[start..end])

  if start < end { all_stay(slots, start, end - 1, departures) }
}

proof fn none_stay<T: Plain>(slots: [T], start: Int, end: Int, departures: [Departure]) {
  require start <= end, every slot in start..end { is_leaving(departures, slot) }
  decreases end - start
  claim staying(slots, start, end, departures).is_empty()

  if start < end { none_stay(slots, start, end - 1, departures) }
}

// What stays in a stretch depends on nothing outside it.
pub proof fn same_staying<T: Plain>(
  slots: [T],
  other_slots: [T],
  start: Int,
  end: Int,
  departures: [Departure],
  other_departures: [Departure],
) {
  require 0 <= start <= end <= min(slots.size, other_slots.size)
  require every slot in start..end { identical(slots[slot], other_slots[slot]) }
  require every slot in start..end {
    is_leaving(departures, slot) == is_leaving(other_departures, slot)
  }

  decreases end - start
  claim identical(
    staying(slots, start, end, departures),
    staying(other_slots, start, end, other_departures),
  )

  if start < end {
    same_staying(slots, other_slots, start, end - 1, departures, other_departures)
  }
}
