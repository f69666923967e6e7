fn limits(level: Level, height: Level, width: Width) -> Limits {
  Shape { height, width }.limits(level)
}

test limits {
  0, 4, 64    => Limits { fewest: 8, most: 64 }
  1, 4, 64    => Limits { fewest: 20, most: 120 }
  2, 4, 64    => Limits { fewest: 48, most: 224 }
  4, 4, 64    => Limits { fewest: 256, most: 768 }
  1, 3, 64    => Limits { fewest: 22, most: 117 }
  1, 10, 160  => Limits { fewest: 44, most: 316 }
  10, 10, 160 => Limits { fewest: 40 * 1024, most: 144 * 1024 }
  10, 10, 512 => Limits { fewest: 128 * 1024, most: 480 * 1024 }
}

test "a window's limits are no looser than its halves' are together" {
  width = each(64, 96, 288, 512)
  for height in 1..=max_height {
    for level in 1..=height {
      whole = limits(level, height, width)
      half = limits(level - 1, height, width)
      expect 2 * half.fewest <= whole.fewest < whole.most <= 2 * half.most
    }
  }
}

test Shape.for_size {
  0       => Shape { height: 0, width: 64 }
  48      => Shape { height: 0, width: 64 }
  49      => Shape { height: 1, width: 64 }
  96      => Shape { height: 1, width: 64 }
  97      => Shape { height: 2, width: 64 }
  49_152  => Shape { height: 10, width: 64 }
  49_153  => Shape { height: 10, width: 96 }
  491_520 => Shape { height: 10, width: 512 }
  491_521 => Shape { height: 11, width: 288 }
}

test "a resized array is whole blocks, and within its limits" (number: u32, shift: u8) {
  size = Int(number) >> (shift % 32)
  shape = Shape.for_size(size)
  expect shape.width % block_slots == 0
  expect not shape.is_too_full(size) and not shape.is_too_empty(size - size / 4)
}

test "an array that has just grown is far from shrinking, and shrinks by 1/4 full" {
  var shape = Shape.for_size(0)
  while shape.height < 30 {
    full = if shape.height == 0 { 48 } else { shape.limits(shape.height).most }
    larger = Shape.for_size(full + 1)
    expect larger.capacity() > shape.capacity() and not larger.is_too_empty(full * 9 / 10)
    expect larger.is_too_empty(larger.capacity() / 4 - 1)
    shape = larger
  }
}

fn of_sizes(sizes: [Int]) -> List<Span> { sizes.map(size => Span { start: 0, end: size }) }

test "the search stops at the first window that meets its limit" {
  // With four segments, a pair may hold from 24 to 112 entries.
  shape = Shape { height: 2, width: 64 }
  expect smallest_window(of_sizes([8, 8, 47, 65]), shape, 3, :crowded)
    == Window { first: 2, level: 1 }
  expect smallest_window(of_sizes([8, 8, 48, 65]), shape, 3, :crowded)
    == Window { first: 0, level: 2 }
  expect smallest_window(of_sizes([7, 17, 40, 40]), shape, 0, :sparse)
    == Window { first: 0, level: 1 }
  expect smallest_window(of_sizes([7, 16, 40, 40]), shape, 0, :sparse)
    == Window { first: 0, level: 2 }
}

// The windows for one arrival in each of eight segments of these sizes, as (first, end).
fn windows_for(sizes: List<Int>) -> List<(Int, Int)> {
  arrivals = List.filled_by(8, segment => Arrival { segment, slot: 0, item: () })
  crowded_windows(of_sizes(sizes), Shape { height: 3, width: 64 }, arrivals)
    .map(window => (Int(window.first), window.end()))
}

// With eight segments, a pair may hold 117 entries, and four 213.
test windows_for {
  [64, 64, 9, 9, 9, 9, 9, 9]   => []
  [65, 9, 9, 65, 9, 9, 65, 9]  => [(0, 2), (2, 4), (6, 8)]
  [65, 65, 9, 9, 9, 9, 9, 9]   => [(0, 4)]
  [110, 9, 65, 9, 9, 9, 9, 9]  => [(0, 4)]
  [65, 9, 110, 9, 9, 65, 9, 9] => [(0, 4), (4, 6)]
  [65, 9, 9, 65, 9, 9, 9, 200] => [(0, 8)]
}

// The same for one departure from each.
fn windows_after(sizes: List<Int>) -> List<(Int, Int)> {
  departures = List.filled_by(8, segment => Departure { segment, start: 0, end: 1 })
  sparse_windows(of_sizes(sizes), Shape { height: 3, width: 64 }, departures)
    .map(window => (Int(window.first), window.end()))
}

// With eight segments, a pair needs 22 entries, and four need 54.
test windows_after {
  [8, 8, 8, 8, 40, 40, 40, 40]   => []
  [7, 15, 40, 0, 40, 40, 0, 22]  => [(0, 2), (2, 4), (6, 8)]
  [7, 14, 8, 25, 40, 40, 40, 40] => [(0, 4)]
  [7, 14, 8, 24, 40, 40, 40, 40] => [(0, 8)]
  [0, 0, 60, 0, 40, 40, 40, 40]  => [(0, 4)]
  [0, 60, 0, 0, 40, 7, 40, 40]   => [(0, 4), (4, 6)]
  [0, 64, 64, 0, 20, 20, 13, 0]  => [(0, 8)]
}

expect sparse_windows(of_sizes([0]), Shape.for_size(0), [
  Departure { segment: 0, start: 0, end: 9 },
]).is_empty()
