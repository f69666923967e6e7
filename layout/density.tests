test limits {
  0, 4 => Limits { fewest: 8, most: 64 }
  1, 4 => Limits { fewest: 20, most: 120 }
  2, 4 => Limits { fewest: 48, most: 224 }
  4, 4 => Limits { fewest: 256, most: 768 }
  1, 3 => Limits { fewest: 22, most: 117 }
}

test "a window's limits are no looser than its halves' are together" {
  for height in 1..=42 {
    for level in 1..=height {
      whole = limits(level, height)
      half = limits(level - 1, height)
      expect 2 * half.fewest <= whole.fewest < whole.most <= 2 * half.most
    }
  }
}

test height_for {
  0  => 0
  48 => 0
  49 => 1
  96 => 1
  97 => 2
}

fn of_sizes(sizes: [Int]) -> List<Span> { sizes.map(size => Span { start: 0, end: size }) }

test "the search stops at the first window that meets its limit" {
  // With four segments, a pair may hold from 24 to 112 entries.
  expect smallest_window(of_sizes([8, 8, 47, 65]), 2, 3, :crowded) == Window { first: 2, level: 1 }
  expect smallest_window(of_sizes([8, 8, 48, 65]), 2, 3, :crowded) == Window { first: 0, level: 2 }
  expect smallest_window(of_sizes([7, 17, 40, 40]), 2, 0, :sparse) == Window { first: 0, level: 1 }
  expect smallest_window(of_sizes([7, 16, 40, 40]), 2, 0, :sparse) == Window { first: 0, level: 2 }
}
