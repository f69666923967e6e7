// Finding where a key is.

test "every kind of search finds the same place, whatever it guesses" {
  var map = each(thinned_map().0, widened(2, 0), widened(5, 2), widened(16, 1), widened(2, 5))
  spoil_gaps(edit map, 1)
  stored = keys_of(map.scan())
  keys = Set.of(stored.flat_map(key => [key - 1, key, key + 1])).keys().sorted()
  var arrivals = map.find_blocks(numbered(keys)), edited = copy map
  edited.find_slots(edit arrivals)
  var next = 0
  for index, key in keys {
    at = map.locate(key)
    span = map.spans[at.segment]
    rank = map.counts()[..at.segment].sum() + at.slot - span.start
    expect span.start <= at.slot <= span.end and rank == stored.partition_point(it => it < key)
    expect map.locate_to_scan(key) == at
    for guess in 0..=map.spans.size { expect map.locate_from_guess(guess, key) == at }

    // A batch's search stores the keys that it finds, and lists the places of the others.
    if map.has(key) {
      expect edited.slots[at.slot].value == index + 1
    } else {
      expect Position { segment: arrivals[next].segment, slot: arrivals[next].slot } == at
      next += 1
    }
  }

  expect next == arrivals.size
}
