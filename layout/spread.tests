import random

test "the odd entries are scattered, and not heaped at one end" {
  var counts = List.filled(8, 0)
  evenly(edit counts, 84)
  expect counts == [10, 11, 10, 11, 10, 11, 10, 11]
}

fn weighted(ranks: [Int], weight_of: fn(Int) -> Int) -> List<Spot> {
  var high = 0
  ranks.map(rank => {
    low = high
    high += weight_of(rank)
    Spot { rank, low, high }
  })
}

fn spread_over_eight(total: Size, spots: List<Int>) -> List<Int> {
  var counts = List.filled(8, 0)
  around_spots(edit counts, 3, Shape { height: 5, width: 64 }, 0, total, weighted(spots, _ => 1))
  counts
}

test spread_over_eight {
  320, []       => [40, 40, 40, 40, 40, 40, 40, 40]
  320, [319]    => [54, 54, 54, 55, 40, 40, 13, 10]
  320, [0]      => [10, 13, 40, 40, 54, 54, 54, 55]
  320, [0, 319] => [10, 35, 57, 58, 57, 58, 35, 10]
}

test "a spot with twice the weight gets twice the gaps" {
  var counts = List.filled(8, 0)
  spots = weighted([0, 331], rank => if rank == 0 { 2 } else { 1 })
  around_spots(edit counts, 3, Shape { height: 5, width: 64 }, 0, 332, spots)
  expect 256 - counts[..4].sum() == 120 and 256 - counts[4..].sum() == 60
}

test "wherever the spots are, no entry is lost and every segment is within its limits" (seed: Int) {
  var rng = random.new(seed)
  height = rng.between(1, 39)
  width = 32 * rng.between(2, 16)
  level = rng.between(1, min(height, 6))
  var counts = List.filled(1 << level, 0)
  total = match rng.below(4) {
    0 => width / 8 * counts.size
    1 => width * counts.size
    else => rng.between(width / 8 * counts.size, width * counts.size)
  }

  ranks = List.filled_by(rng.below(6), _ => rng.below(total)).sorted()
  spots = weighted(ranks, _ => rng.between(1, 1_000_000))
  around_spots(edit counts, level, Shape { height, width }, 0, total, spots)
  expect counts.sum() == total and counts.all(count => width / 8 <= count <= width)
}
