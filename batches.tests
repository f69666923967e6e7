// What a batch stores. Where it leaves room is in insertion.tests.

test "a batch may be empty, unsorted, or repeat its own keys and the map's" {
  var map = IntMap.new()
  expect map.put_all([]) == 0 and map.capacity() == 0
  expect map.put_all(numbered([7, 3, 7, 5, 7])) == 3
  expect map.put_all(numbered([5, 4], 10)) == 1
  expect map.scan().map(entry => (entry.key, entry.value)) == [(3, 2), (4, 12), (5, 11), (7, 5)]
}

test "a batch that dwarfs the map can land before, inside or after it" {
  first = each(-5000, 1, 20_000)
  var map = IntMap.new()
  for key in [0, 10_000] { map.put(key, 0) }
  keys = List.filled_by(5000, i => first + i)
  expect map.put_all(numbered(keys)) == 5000 and map.capacity() == 8192
  expect keys_of(map.scan()) == (keys + [0, 10_000]).sorted()
  expect keys.all(key => map.get(key) == key - first + 1)
}
