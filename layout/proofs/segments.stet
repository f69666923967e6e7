// Lemmas about merging arrivals into a stretch of slots.

part of segments

pub spec fn is_same_outside<T: Plain>(before: [T], after: [T], start: Int, end: Int) -> Bool {
  after.size == before.size
    and every slot in 0..after.size { start <= slot < end or identical(after[slot], before[slot]) }
}

// A merge can be done in two parts, with the first `count` arrivals going before `middle`.
pub proof fn split_merge<T: Plain>(
  slots: [T],
  start: Int,
  middle: Int,
  end: Int,
  arrivals: [Arrival<T>],
  count: Int,
) {
  require can_merge(slots, start, end, arrivals),
    start <= middle <= end,
    0 <= count <= arrivals.size
  require count == 0 or arrivals[count - 1].slot <= middle
  require count == arrivals.size or middle <= arrivals[count].slot
  decreases count
  claim identical(
    merged(slots, start, end, arrivals),
    merged(slots, start, middle, arrivals[..count]) + merged(slots, middle, end, arrivals[count..]),
  )

  if count > 0 {
    split_merge(slots, arrivals[0].slot, middle, end, arrivals[1..], count - 1)
  }
}

// A merge reads no slot outside its stretch.
pub proof fn merge_is_local<T: Plain>(
  a: [T],
  b: [T],
  start: Int,
  end: Int,
  arrivals: [Arrival<T>],
) {
  require can_merge(a, start, end, arrivals), end <= b.size
  require every slot in start..end { identical(a[slot], b[slot]) }
  decreases arrivals.size
  claim identical(merged(a, start, end, arrivals), merged(b, start, end, arrivals))

  if not arrivals.is_empty() { merge_is_local(a, b, arrivals[0].slot, end, arrivals[1..]) }
}
