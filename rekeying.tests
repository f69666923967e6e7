// Changing the keys of a range.

import ./helpers/model { Model }
import ./helpers/steps { EndKind }

const one_to_ten: List<Int> = [1, 2, 3, 4, 5, 6, 7, 8, 9, 10]

fn values_of(map: IntMap) -> List<Int> { map.scan().map(entry => entry.value) }

test "the keys from one on can be shifted, and take their values along" {
  var map = map_of(tens)
  expect map.change_keys(:inclusive(50), :open, key => key + 1000) == 6
  expect keys_of(map.scan()) == [10, 20, 30, 40, 1050, 1060, 1070, 1080, 1090, 1100]
  expect values_of(map) == one_to_ten and map.get(1050) == 5 and map.get(50) is none
}

test "a mapping is shown just its range, in order" {
  var map = map_of(tens), shown = List<Int>()
  count = map.change_keys(:exclusive(30), :inclusive(60), key => {
    shown.push(key)
    key + 5
  })

  expect count == 3 and shown == [40, 50, 60] and values_of(map) == one_to_ten
  expect keys_of(map.scan()) == [10, 20, 30, 45, 55, 65, 70, 80, 90, 100]
}

test "every key can be changed, and one that stays the same is counted" {
  var map = map_of(tens)
  scaled = numbered(one_to_ten.map(n => 1000 * n))
  expect map.change_keys(:open, :open, key => key * 100) == 10 and map.scan().list() == scaled
  expect map.change_keys(:open, :open, key => key) == 10 and map.scan().list() == scaled
}

test "keys that are pairs can be changed" {
  var pairs = GappedMap<(Int, Int), Int>.new()
  for index, key in [(1, 5), (2, 0), (2, 9), (4, 0)] { pairs.put(key, index + 1) }
  expect pairs.change_keys(:inclusive((2, 0)), :inclusive((2, 9)), key => (3, key.1)) == 2
  expect pairs.scan().map(entry => entry.key) == [(1, 5), (3, 0), (3, 9), (4, 0)]
  expect pairs.scan().map(entry => entry.value) == [1, 2, 3, 4]
}

fn never_shown(key: Int) -> Int { panic("the mapping was shown {key}") }

test "an empty range changes no keys, and never calls the mapping" {
  before = map_of(tens)
  var map = copy before
  expect map.change_keys(:exclusive(50), :exclusive(60), never_shown) == 0
  expect map.change_keys(:inclusive(70), :inclusive(30), never_shown) == 0
  expect_same_layout(before, map)

  var empty = IntMap.new()
  expect empty.change_keys(:open, :open, never_shown) == 0 and empty.capacity() == 0
}

test "if a mapping fails, its failure is passed on and no key changes" {
  before = map_of(tens)
  var map = copy before
  expect map.change_keys(:open, :open, key => {
    if key == 70 { fail CannotSave { key } }
    key + 1
  }) fails CannotSave { key: 70 }

  expect map.scan().list() == numbered(tens)
  expect_same_layout(before, map)
}

test "a mapping is shown its whole range before a clash is looked for" {
  before = map_of(tens)
  var map = copy before, shown = List<Int>()
  expect map.change_keys(:open, :open, key => {
    shown.push(key)
    if key == 100 { fail CannotSave { key } }
    5
  }) fails CannotSave { key: 100 }

  expect shown == tens and map == before
  expect map.change_keys(:open, :open, _ => 5) fails KeyClash { key: 5 }
  expect map == before
}

// Gives 40, 50 and 60 these keys. Returns the key that clashed, if any, and the values in order.
fn tens_with_keys(a: Int, b: Int, c: Int) -> (Int?, List<Int>) {
  var map = map_of(tens)
  map.change_keys(:inclusive(40), :inclusive(60), key => [a, b, c][key / 10 - 4]) catch e {
    expect_same_layout(map_of(tens), map)
    return (e.key, values_of(map))
  }

  expect keys_of(map.scan()) == [10, 20, 30, a, b, c, 70, 80, 90, 100].sorted()
  (none, values_of(map))
}

test tens_with_keys {
  31, 32, 69  => (none, one_to_ten)
  50, 60, 65  => (none, one_to_ten)
  60, 50, 40  => (none, [1, 2, 3, 6, 5, 4, 7, 8, 9, 10])
  29, 50, 60  => (none, [1, 2, 4, 3, 5, 6, 7, 8, 9, 10])
  40, 50, 71  => (none, [1, 2, 3, 4, 5, 7, 6, 8, 9, 10])
  101, 5, 85  => (none, [5, 1, 2, 3, 7, 8, 6, 9, 10, 4])
  30, 50, 60  => (30, one_to_ten)
  40, 50, 70  => (70, one_to_ten)
  40, 50, 50  => (50, one_to_ten)
  45, 55, 45  => (45, one_to_ten)
  100, 55, 10 => (10, one_to_ten)
}

test "reversing all the keys makes no moves" {
  var map = IntMap.new()
  map.put_all(List.filled_by(1000, key => Entry { key, value: key }))
  expect map.change_keys(:open, :open, key => -1 - key) == 1000
  expect map.capacity() == 2048 and map.moves == 0
  expect map.get(-1000) == 999 and map.get(-1) == 0 and map.get(0) is none
}

test "correcting the newest keys of a million moves nothing" {
  var map = IntMap.new()
  map.put_all(List.filled_by(1_000_000, key => Entry { key, value: key }))
  moves = map.moves
  expect map.change_keys(:inclusive(400_000), :open, key => key + 3600) == 600_000
  expect map.moves == moves and map.capacity() == 1_179_648
  expect map.get(403_600) == 400_000 and map.get(1_003_599) == 999_999
  expect map.get(400_000) is none and map.get(403_599) is none
}

// The keys are packed against one neighbor or the other, so they pass any fence that's on the way.
test "keys that stay in order can go anywhere between their neighbors, wherever the range falls" {
  var original = thousands(150)
  original.remove_where(:open, :open, (key, _) => key % 3000 != 2000 and key % 7000 != 3000)
  spoil_gaps(edit original, 1)
  expect original.spans.size == 4
  entries = original.scan().list()
  (count, goes_up, ends_at_neighbors) = (each(1, 2, 25), each(true, false), each(true, false))
  for first in 0..=entries.size - count {
    below = entries.get(first - 1)?.key else -5000
    above = entries.get(first + count)?.key else 500_000
    start = if goes_up { above - count } else { below + 1 }
    var map = copy original, model = Model { entries }, next = start
    for offset in 0..count { model.entries[first + offset].key = start + offset }
    (low, high) = if ends_at_neighbors {
      (EndKind.exclusive.at(below), EndKind.exclusive.at(above))
    } else {
      (
        EndKind.inclusive.at(entries[first].key),
        EndKind.inclusive.at(entries[first + count - 1].key),
      )
    }

    expect map.change_keys(low, high, _ => replace(edit next, next + 1)) == count
    expect map.spans == original.spans and map.moves == original.moves
    expect_sound(map)
    expect_same_entries(map, model)
  }
}

test "keys that stay in order make no cluster, and end none" {
  var map = thousands(2000)
  for n in 1..=10 { map.put(500_000 + n, 0) }
  before = copy map
  map.change_keys(:inclusive(400_000), :open, key => key + 3600)
  expect map.clusters == before.clusters
}
