test "a map of one segment is spread evenly when it grows" {
  var map = IntMap.new()
  for key in 0..48 { map.put(key, 0) }
  expect map.capacity() == 64 and run_sizes(map) == [48]
  map.put(48, 0)
  expect map.capacity() == 128 and run_sizes(map) == [24, 25]
}

test "replacing a value makes no cluster" {
  var map = thousands(1_000_000)
  for value in 0..each(0, 100) { map.put(500_239_000, value) }
  thin_million(edit map)
  expect Stream { next: 500_239_001, step: 1 }.room(map) == 148
}

test "removing keys that aren't there leaves a cluster its room" {
  var map = thousands(1_000_000), stream = Stream { next: 500_239_001, step: 1 }
  stream.put(edit map, 8)
  for n in 1..=each(0, 100) { map.remove(500_000_000 + n) }
  thin_million(edit map)
  expect stream.room(map) == 247
}

// The room after a batch of 500 keys in a row, which also has these keys.
fn room_after_batch_with(strays: List<Int>) -> Int {
  var map = thousands(1_000_000)
  map.put_all(numbered(List.filled_by(500, i => 500_010_001 + i) + strays))
  Stream { next: 500_010_501, step: 1 }.room(map)
}

test "a batch's room goes at its highest key in the segment" {
  expect room_after_batch_with([]) == 67
  expect room_after_batch_with([500_200_001]) == 3
}
