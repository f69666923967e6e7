// What each way of removing takes out. Which windows it then respreads is in respreading.tests.

import ./helpers/steps { EndKind, Range, Removal, Way, is_picked }

fn tens_without(low: RangeEnd<Int>, high: RangeEnd<Int>) -> (Int, List<Int>) {
  var map = map_of(tens)
  removed = map.remove_range(low, high)
  (removed, keys_of(map.scan()))
}

test tens_without {
  :inclusive(30), :exclusive(70) => (4, [10, 20, 70, 80, 90, 100])
  :exclusive(30), :inclusive(70) => (4, [10, 20, 30, 80, 90, 100])
  :inclusive(50), :inclusive(50) => (1, [10, 20, 30, 40, 60, 70, 80, 90, 100])
  :exclusive(50), :exclusive(60) => (0, tens)
  :exclusive(50), :exclusive(50) => (0, tens)
  :inclusive(70), :inclusive(30) => (0, tens)
  :open, :inclusive(85)          => (8, [90, 100])
  :exclusive(25), :open          => (8, [10, 20])
  :open, :open                   => (10, [])
}

test "a range's ends can be the smallest and largest keys, or tuples" {
  (smallest, largest) = (Int.min_value(), Int.max_value())
  var map = map_of([smallest, 0, largest])
  expect map.remove_range(:exclusive(largest), :open) == 0
  expect map.remove_range(:inclusive(largest), :open) == 1
  expect map.remove_range(:open, :inclusive(smallest)) == 1
  expect keys_of(map.scan()) == [0]

  var pairs = GappedMap<(Int, Int), Int>.new()
  for key in [(1, 5), (2, 0), (2, 9), (3, 0)] { pairs.put(key, 0) }
  expect pairs.remove_range(:exclusive((1, 5)), :exclusive((3, 0))) == 2
  expect pairs.scan().map(entry => entry.key) == [(1, 5), (3, 0)]
}

test "a range removes what a scan with the same ends gives, wherever they fall" {
  (original, model) = thinned_map()
  (low_kind, high_kind) = (each(EndKind.all), each(EndKind.all))
  length = each(-60, 0, 1, 60)
  for low in -1..=200 {
    var map = copy original, scan = original.scan()
    if low_kind is :inclusive { scan = scan.at_least(low) }
    if low_kind is :exclusive { scan = scan.greater_than(low) }
    if high_kind is :inclusive { scan = scan.at_most(low + length) }
    if high_kind is :exclusive { scan = scan.less_than(low + length) }
    gone = Set.of(keys_of(scan))
    expect map.remove_range(low_kind.at(low), high_kind.at(low + length)) == gone.size
    expect map.scan().list() == model.entries.filter(entry => not gone.has(entry.key))
    expect_sound(map)
  }
}

test "a range expires the oldest keys as batches add new ones" {
  var map = map_of(keys_below(100_000))
  for first in 100_000..300_000 by 1000 {
    map.put_all(numbered(List.filled_by(1000, i => first + i)))
    expect map.remove_range(:open, :exclusive(first + 1000 - 100_000)) == 1000
  }

  expect keys_of(map.scan()) == keys_below(300_000)[200_000..].list()
  expect_sound(map)
}

test "a batch to remove may be empty, unsorted, or have repeated and absent keys" {
  var map = map_of(tens)
  expect map.remove_all([90, 15, 20, 90, 100]) == 3
  expect keys_of(map.scan()) == [10, 30, 40, 50, 60, 70, 80]
  expect map.remove_all([90, 15, 20, 90, 100]) == 0 and map.remove_all([]) == 0
}

test "a test is shown just its range, in order, and what it picks is removed" {
  var map = IntMap.new(), shown = List<Int>()
  for index, value in [5, 0, 0, 7, 0, 2, 0, 0, 1, 0] { map.put(index + 1, value) }
  removed = map.remove_where(:inclusive(3), :inclusive(8), (key, value) => {
    shown.push(key)
    value == 0
  })

  expect removed == 4 and shown == [3, 4, 5, 6, 7, 8]
  expect keys_of(map.scan()) == [1, 2, 4, 6, 9, 10]
  expect map.scan().map(entry => entry.value) == [5, 0, 7, 2, 1, 0]
}

test "if a test fails, its failure is passed on and nothing is removed" {
  before = map_of(keys_below(3000))
  var map = copy before
  expect map.remove_where(:open, :open, (key, _) => {
    if key == 2500 { fail CannotSave { key } }
    true
  }) fails CannotSave { key: 2500 }

  expect_same_layout(before, map)
}

test "a test's failure is passed on even if it has picked nothing yet" {
  (picks, failing_key) = each((true, 0), (false, 2999))
  before = map_of(keys_below(3000))
  var map = copy before
  expect map.remove_where(:open, :open, (key, _) => {
    if key == failing_key { fail CannotSave { key } }
    picks
  }) fails CannotSave { key: failing_key }

  expect_same_layout(before, map)
}

// The proof leaves out a test that saves what it's shown. This one fails just once, as a disk may.
test "wherever a test that saves fails, the call stops there and changes nothing" (
  range: Range,
  bits: u8,
) {
  before = map_of(List.filled_by(150, i => 27 * i))
  in_range = keys_of(before.scan()).filter(key => range.has(key))
  for index, failing_key in in_range {
    var map = copy before, saved = List<Int>()
    expect map.remove_where(range.low(), range.high(), (key, value) => {
      saved.push(key)
      if saved.size == index + 1 { fail CannotSave { key } }
      is_picked(bits, key, value)
    }) fails CannotSave { key: failing_key }

    expect saved == in_range[..index + 1] and map == before
  }
}

test "a call that removes nothing changes nothing" {
  before = each(IntMap.new(), thinned_map().0, widened(5, 2))
  var map = copy before
  expect map.remove_range(:inclusive(70), :inclusive(30)) == 0
  expect map.remove_range(:exclusive(5000), :open) == 0
  expect map.remove_all([-1, 5000]) == 0 and map.remove_where(:open, :open, (_, _) => false) == 0
  expect_same_layout(before, map)
}

test "removing from a new map gives it no slots, and never calls the test" (removal: Removal) {
  var map = IntMap.new()
  expect map.remove_range(:open, :open) == 0 and map.remove_all([90, 15, 20, 90, 100]) == 0
  expect map.remove_where(:open, :open, (_, _) => panic("there's nothing to show")) == 0
  expect removal.apply(edit map) == 0 and map.capacity() == 0 and map.moves == 0
}

test "removing keys singly respreads and shrinks just as batches of one do" {
  way = each(Way.singly, :batch)
  var map = map_of(keys_below(1000))
  for key in 0..23 { way.remove(edit map, [key]) }
  expect map.moves == 0
  way.remove(edit map, [23])
  expect map.moves == 38 and run_sizes(map)[..2] == [19, 19]

  for key in 24..488 { way.remove(edit map, [key]) }
  expect map.capacity() == 2048
  moves = map.moves
  way.remove(edit map, [488])
  expect map.capacity() == 1024 and map.moves - moves == 511
}
