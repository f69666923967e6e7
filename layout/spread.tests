import random

test "the odd entries are scattered, and not heaped at one end" {
  var counts = List.filled(8, 0)
  evenly(edit counts, 84)
  expect counts == [10, 11, 10, 11, 10, 11, 10, 11]
}

// The spots of clusters whose latest entries have these ranks.
fn weighted(ranks: [Int], weight_of: fn(Int) -> Int) -> List<Spot> {
  var spots = List<Spot>()
  for latest in ranks { add_spot(edit spots, latest, weight_of(latest)) }
  spots
}

fn spread_over_eight(total: Size, spots: List<Int>) -> List<Int> {
  var counts = List.filled(8, 0)
  around_spots(edit counts, 3, Shape { height: 5, width: 64 }, 0, total, weighted(spots, _ => 1))
  counts
}

test spread_over_eight {
  320, []       => [40, 40, 40, 40, 40, 40, 40, 40]
  320, [319]    => [54, 54, 54, 55, 40, 40, 13, 10]
  320, [0]      => [10, 13, 40, 40, 54, 54, 54, 55]
  320, [0, 319] => [10, 35, 57, 58, 57, 58, 35, 10]
}

fn spread_over_two(total: Size, spots: List<Int>) -> List<Int> {
  var counts = List.filled(2, 0)
  around_spots(edit counts, 1, Shape { height: 5, width: 64 }, 0, total, weighted(spots, _ => 1))
  counts
}

// Each half may have from 20 to 60 of 80 entries, and 122 can only be halved. A cut at a cluster's
// latest entry parts it from the one before.
test spread_over_two {
  80, [19]  => [20, 60]
  80, [20]  => [21, 59]
  80, [21]  => [22, 58]
  80, [40]  => [39, 41]
  80, [59]  => [58, 22]
  80, [60]  => [59, 21]
  80, [61]  => [60, 20]
  122, [61] => [61, 61]
}

test "a spot with twice the weight gets twice the gaps" {
  var counts = List.filled(8, 0)
  spots = weighted([0, 331], rank => if rank == 0 { 2 } else { 1 })
  around_spots(edit counts, 3, Shape { height: 5, width: 64 }, 0, 332, spots)
  expect 256 - counts[..4].sum() == 120 and 256 - counts[4..].sum() == 60
}

test "wherever the spots are, no entry is lost and every segment is within its limits" (seed: Int) {
  var rng = random.new(seed)
  height = rng.between(1, 39)
  width = 32 * rng.between(2, 16)
  level = rng.between(1, min(height, 6))
  var counts = List.filled(1 << level, 0)
  total = match rng.below(4) {
    0 => width / 8 * counts.size
    1 => width * counts.size
    else => rng.between(width / 8 * counts.size, width * counts.size)
  }

  ranks = List.filled_by(rng.below(6), _ => rng.below(total)).sorted()
  spots = weighted(ranks, _ => rng.between(1, 1_000_000))
  around_spots(edit counts, level, Shape { height, width }, 0, total, spots)
  expect counts.sum() == total and counts.all(count => width / 8 <= count <= width)
}
