// The capacity, and the memory that the array keeps.

import ./helpers/steps { Way }

test "capacity follows the size all the way up and back down" {
  stride = each(1, 4999, 1237)  // The keys are removed forward, backward or all over.
  var map = IntMap.new()
  for key in 0..5000 { map.put(key, key) }
  for n in 0..5000 {
    key = n * stride % 5000
    expect map.remove(key) == key and map.remove(key) is none
    expect map.size <= map.capacity() <= max(64, 4 * map.size)
  }

  expect map.is_empty() and map.capacity() == 64
}

test "adding and removing one key at the edge of a resize doesn't resize each time" {
  var map = IntMap.new()
  for key in 0..768 { map.put(key, 0) }
  expect map.capacity() == 1024
  for _ in 0..10 {
    map.put(768, 0)
    map.remove(768)
    expect map.capacity() == 2048
  }
}

test "a map that's left too empty is resized once, and moves only what remains" {
  var map = map_of(keys_below(1_000_000))
  expect map.capacity() == 1_179_648
  for (end, removed, capacity) in [(500_000, 500_000, 589_824), (999_900, 499_900, 256)] {
    moves = map.moves
    expect map.remove_range(:open, :exclusive(end)) == removed and map.capacity() == capacity
    expect map.moves - moves <= 1_000_000 - end and map.scan().first()?.key == end
  }

  expect map.remove_range(:open, :open) == 100 and map.capacity() == 64
  map.put(5, 0)
  expect keys_of(map.scan()) == [5] and map.get(999_950) is none
}

test "spare memory is kept after removing many, until it's over four slots for each entry" {
  var map = map_of(keys_below(100_000))
  map.remove_range(:open, :exclusive(60_000))
  expect map.capacity() == 65_536 and map.reserved == 131_072
  for key in 60_000..100_000 - 32_768 { map.remove(key) }
  expect map.reserved == 131_072
  each(Way.all).remove(edit map, [99_999])
  expect map.capacity() == 65_536 and map.reserved == 65_536
}

test "a single removal that shrinks the array frees all of its spare memory" {
  var map = map_of(keys_below(100_000))
  while map.capacity() == 131_072 { map.remove(map.size - 1) }
  expect map.capacity() == 65_536 and map.reserved == 65_536
}
