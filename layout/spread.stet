// Decides how many entries each segment of a window gets when the window is respread.

import ./density { Level, Shape }

// The rank of an entry that more are expected to arrive next to. The spots' weights are laid end to
// end, so that any run of them is quick to add up, and this one's is from `low` to `high`.
// A tied spot is the same cluster's as the one before it, and the next key may follow either.
pub data Spot { rank: Int, low: Int, high: Int, is_tied: Bool = false }

// Shares `total` among the segments so that any two stretches of the same length differ by at most
// one entry.
pub fn evenly(edit counts: [Int], total: Size) {
  require counts.size >= 1
  claim counts.sum() == total
  claim every count in counts { total / counts.size <= count <= total.ceil_div(counts.size) }

  base = total / counts.size
  extra = total % counts.size
  var owed = 0
  for index in 0..counts.size {
    invariant 0 <= owed < counts.size
    invariant counts[..index].sum() * counts.size + owed == index * total

    owed += extra
    gets_extra = owed >= counts.size
    counts[index] = base + Int(gets_extra)
    if gets_extra { owed -= counts.size }
  }
}

// Shares the entries whose ranks are from `start` up to `end` among a window's segments, with as
// much room near the spots as the density limits allow. They're in ascending order, and with none,
// the spread is even.
pub fn around_spots(
  edit counts: [Int],
  level: Level,
  shape: Shape,
  start: Size,
  end: Size,
  spots: [Spot],
) {
  require counts.size == 1 << level, level <= shape.height, start <= end
  decreases level
  claim counts.sum() == end - start

  // With no cluster, no segment gets more than one entry above another.
  claim if spots.is_empty() {
    every count in counts {
      (end - start) / counts.size <= count <= (end - start).ceil_div(counts.size)
    }
  }

  // However the spots lie, no segment is left overfull or under 1/8 full.
  claim if shape.is_regular() and shape.can_spread(level, end - start) {
    every count in counts { shape.fewest_in_segment() <= count <= shape.width }
  }

  if spots.is_empty() or level == 0 {
    evenly(edit counts, end - start)
    return
  }

  middle = split(level, shape, start, end, spots)
  on_left = spots.partition_point(spot => spot.rank < middle)
  half = counts.size / 2
  around_spots(edit counts[..half], level - 1, shape, start, middle, spots[..on_left])
  around_spots(edit counts[half..], level - 1, shape, middle, end, spots[on_left..])
}

// Returns the rank at which the right half of a window starts. It gives the halves gaps in
// proportion to the weight of their spots, and keeps tied spots in one half if the limits allow.
fn split(level: Level, shape: Shape, start: Size, end: Size, spots: [Spot]) -> Int {
  claim if shape.is_regular() and level >= 1 and shape.can_spread(level, end - start) {
    shape.can_spread(level - 1, result - start) and shape.can_spread(level - 1, end - result)
  }

  margin = fewest_in_half(level, shape, end - start)
  half_slots = shape.slots_at(level) / 2
  var low = start + margin, high = end - margin
  while low < high {
    middle = low + (high - low) / 2
    on_left = spots.partition_point(spot => spot.rank < middle)
    weight_before = if on_left == 0 { spots[0].low } else { spots[on_left - 1].high }
    left_need = i128(weight_before - spots[0].low) * (half_slots - (end - middle))
    right_need = i128(spots[spots.size - 1].high - weight_before) * (half_slots - (middle - start))
    if left_need < right_need { low = middle + 1 } else { high = middle }
  }

  // Parted spots would each get half of their cluster's room, and only one would use it. The search
  // stops where the left half is the needier, so they go right if they can.
  on_left = spots.partition_point(spot => spot.rank < low)
  parts_a_cluster = 0 < on_left < spots.size and spots[on_left].is_tied
  if not parts_a_cluster { return low }
  if low > start + margin { low - 1 } else { min(low + 1, end - margin) }
}

// How uneven a split may be. Both halves keep to the density limits of the window itself, and not
// to their own looser ones, so each can take many edits before it needs the window again. If the
// window is outside those limits, the split is even.
fn fewest_in_half(level: Level, shape: Shape, total: Size) -> Int {
  claim 2 * result <= total
  claim if shape.is_regular() and level >= 1 and shape.can_spread(level, total) {
    shape.can_spread(level - 1, result) and shape.can_spread(level - 1, total - result)
  }

  allowed = shape.limits(level)
  min(max(allowed.fewest.ceil_div(2), total - allowed.most / 2), total / 2)
}
