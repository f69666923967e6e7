test "reversing all the keys makes no moves" {
  var map = IntMap.new()
  map.put_all(List.filled_by(1000, key => Entry { key, value: key }))
  expect map.change_keys(:open, :open, key => -1 - key) == 1000
  expect map.capacity() == 2048 and map.moves == 0
  expect map.get(-1000) == 999 and map.get(-1) == 0 and map.get(0) is none
}

test "a mapping is shown its whole range before a clash is looked for" {
  before = map_of(tens)
  var map = copy before, shown = List<Int>()
  expect map.change_keys(:open, :open, key => {
    shown.push(key)
    if key == 100 { fail CannotSave { key } }
    5
  }) fails CannotSave { key: 100 }

  expect shown == tens and map == before
  expect map.change_keys(:open, :open, _ => 5) fails KeyClash { key: 5 }
  expect map == before
}
