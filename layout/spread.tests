test "the odd entries are scattered, and not heaped at one end" {
  var counts = List.filled(8, 0)
  evenly(edit counts, 84)
  expect counts == [10, 11, 10, 11, 10, 11, 10, 11]
}
