test "removing keys singly respreads and shrinks just as batches of one do" {
  way: Way? = if each(true, false) { none } else { :batch }
  var map = map_of(keys_below(1000))
  for key in 0..23 { remove_by(edit map, [key], way) }
  expect map.moves == 0
  remove_by(edit map, [23], way)
  expect map.moves == 38 and run_sizes(map)[..2] == [19, 19]

  for key in 24..488 { remove_by(edit map, [key], way) }
  expect map.capacity() == 2048
  moves = map.moves
  remove_by(edit map, [488], way)
  expect map.capacity() == 1024 and map.moves - moves == 511
}
