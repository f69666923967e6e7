// Decides how many entries each segment of a window gets when the window is respread.

import ./density { Level, Shape }

// A cluster's place among a window's entries. Its next key will follow its `latest` entry if its
// keys rise, and the `previous` one if they fall, so a spot has the ranks of both. They're the same
// rank only if there's no previous entry that it can have.
//
// Each of the two entries has this `weight`. `earlier_weight` is the total for the spots before
// this one, so that any run of them is quick to add up.
pub data Spot { previous: Int, latest: Int, weight: Int, earlier_weight: Int }

// Adds a spot after the others. A cluster whose segment has been emptied lies among the entries
// before it, so its ranks are raised if they'd be out of order.
pub fn add_spot(edit spots: List<Spot>, latest: Int, weight: Int) {
  (earliest, earlier_weight) = match spots.last() {
    some(last) => (last.latest, last.earlier_weight + 2 * last.weight)
    none => (0, 0)
  }

  spots.push(Spot {
    previous: max(latest - 1, earliest),
    latest: max(latest, earliest),
    weight,
    earlier_weight,
  })
}

// Shares `total` among the segments so that any two stretches of the same length differ by at most
// one entry.
pub fn evenly(edit counts: [Int], total: Size) {
  require counts.size >= 1
  claim counts.sum() == total
  claim every count in counts { total / counts.size <= count <= total.ceil_div(counts.size) }

  base = total / counts.size
  extra = total % counts.size
  var owed = 0
  for index in 0..counts.size {
    invariant 0 <= owed < counts.size
    invariant counts[..index].sum() * counts.size + owed == index * total

    owed += extra
    gets_extra = owed >= counts.size
    counts[index] = base + Int(gets_extra)
    if gets_extra { owed -= counts.size }
  }
}

// Shares the entries whose ranks are from `start` up to `end` among a window's segments, with as
// much room near the spots as the density limits allow. They're in ascending order, and with none,
// the spread is even.
pub fn around_spots(
  edit counts: [Int],
  level: Level,
  shape: Shape,
  start: Size,
  end: Size,
  spots: [Spot],
) {
  require counts.size == 1 << level, level <= shape.height, start <= end
  decreases level
  claim counts.sum() == end - start

  // With no cluster, no segment gets more than one entry above another.
  claim if spots.is_empty() {
    every count in counts {
      (end - start) / counts.size <= count <= (end - start).ceil_div(counts.size)
    }
  }

  // However the spots lie, no segment is left overfull or under 1/8 full.
  claim if shape.is_regular() and shape.can_spread(level, end - start) {
    every count in counts { shape.fewest_in_segment() <= count <= shape.width }
  }

  if spots.is_empty() or level == 0 {
    evenly(edit counts, end - start)
    return
  }

  // A spot that has to be parted is in both halves.
  middle = split(level, shape, start, end, spots)
  on_left = spots[..spots.partition_point(spot => spot.previous < middle)]
  on_right = spots[spots.partition_point(spot => spot.latest < middle)..]
  half = counts.size / 2
  around_spots(edit counts[..half], level - 1, shape, start, middle, on_left)
  around_spots(edit counts[half..], level - 1, shape, middle, end, on_right)
}

// Returns the rank at which the right half of a window starts. It gives the halves gaps in
// proportion to the weight of their spots, and parts no spot if the limits allow.
fn split(level: Level, shape: Shape, start: Size, end: Size, spots: [Spot]) -> Int {
  claim if shape.is_regular() and level >= 1 and shape.can_spread(level, end - start) {
    shape.can_spread(level - 1, result - start) and shape.can_spread(level - 1, end - result)
  }

  margin = fewest_in_half(level, shape, end - start)
  (lowest, highest) = (start + margin, end - margin)
  half_slots = shape.slots_at(level) / 2
  at_start = spots[0].weight_below(start)
  at_end = spots[spots.size - 1].weight_below(end)
  var low = lowest, high = highest
  while low < high {
    middle = low + (high - low) / 2
    at_middle = spot_at(spots, middle).weight_below(middle)
    left_need = i128(at_middle - at_start) * (half_slots - (end - middle))
    right_need = i128(at_end - at_middle) * (half_slots - (middle - start))
    if left_need < right_need { low = middle + 1 } else { high = middle }
  }

  spot_at(spots, low).cut_beside(low, lowest, highest)
}

// The first spot that isn't wholly below a rank, or else the last one.
fn spot_at(spots: [Spot], rank: Int) -> read Spot {
  spots[spots[..spots.size - 1].partition_point(spot => spot.latest < rank)]
}

// The weight of this spot's entries that are below a rank, and of all the spots before it.
fn Spot.weight_below(self, rank: Int) -> Int {
  @earlier_weight + @weight * (Int(@previous < rank) + Int(@latest < rank))
}

// The balance often falls between a spot's two entries. Then each would get half of its room, and
// only one would use it, so the cut goes beside the spot instead. The spot goes right if it can,
// since the balance is the first cut at which the left half is the needier.
fn Spot.cut_beside(self, balance: Int, lowest: Int, highest: Int) -> Int {
  claim if lowest <= balance <= highest { lowest <= result <= highest }

  if not (@previous < balance <= @latest) { return balance }
  if @previous >= lowest { @previous } else { min(@latest + 1, highest) }
}

// How uneven a split may be. Both halves keep to the density limits of the window itself, and not
// to their own looser ones, so each can take many edits before it needs the window again. If the
// window is outside those limits, the split is even.
fn fewest_in_half(level: Level, shape: Shape, total: Size) -> Int {
  claim 2 * result <= total
  claim if shape.is_regular() and level >= 1 and shape.can_spread(level, total) {
    shape.can_spread(level - 1, result) and shape.can_spread(level - 1, total - result)
  }

  allowed = shape.limits(level)
  min(max(allowed.fewest.ceil_div(2), total - allowed.most / 2), total / 2)
}
