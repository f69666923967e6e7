// Why a search that reads one segment answers for the whole map.

part of gapped

// What `is_valid` says of one segment, in terms of its slots.
proof fn GappedMap.open_segment(self, segment: Int) {
  require @is_valid(), 0 <= segment < @spans.size
  claim @is_sound([]) and @is_sound_at(segment, [])
  claim @spans[segment].fits(@shape.width, segment, 0)
  claim @ascends_in(@spans[segment].start, @spans[segment].end)
  claim @has_signposts(@spans[segment].start, @spans[segment].end)
  claim @spans[segment].size() > 0 or @size == 0 and @shape.height == 0
}

// The entries of a run of segments are in order, and between its outer fences.
proof fn GappedMap.window_in_order(self, arrivals: [Arrival<Entry<K, V>>], first: Int, end: Int) {
  spec entries = gathered(@slots, first, @spans[first..end], arrivals)

  require @is_sound_in(arrivals, first, end)
  decreases end - first

  claim is_in_order(entries) and @are_home(entries, first, end)

  if first < end { @window_in_order(arrivals, first, end - 1) }
}

// The entries are those before a window, those in it, and those after it.
proof fn GappedMap.around_window(self, arrivals: [Arrival<Entry<K, V>>], first: Int, end: Int) {
  require 0 <= first <= end <= @spans.size
  claim identical(
    gathered(@slots, 0, @spans, arrivals),
    gathered(@slots, 0, @spans[0..first], arrivals)
      + gathered(@slots, first, @spans[first..end], arrivals)
      + gathered(@slots, end, @spans[end..@spans.size], arrivals),
  )

  moves.split_gathered(@slots, 0, @spans[..end], arrivals, first)
}

// A key can only be in the segment that its fences give it.
proof fn GappedMap.value_at_home(self, arrivals: [Arrival<Entry<K, V>>], segment: Int, key: K) {
  require @is_sound(arrivals), 0 <= segment < @spans.size, is_home(@fences.keys(), segment, key)
  claim identical(
    value_in(gathered(@slots, 0, @spans, arrivals), key),
    value_in(row(@slots, @spans[segment], arriving(arrivals, segment)), key),
  )

  @around_window(arrivals, segment, segment + 1)
  @window_in_order(arrivals, 0, segment)
  @window_in_order(arrivals, segment + 1, @spans.size)
}

proof fn value_is_missing<K: Plain + Key, V: Plain>(entries: [Entry<K, V>], key: K) {
  claim (value_in(entries, key) is none) == every entry in entries { entry.key != key }
}

proof fn value_is_at<K: Plain + Key, V: Plain>(entries: [Entry<K, V>], index: Int) {
  require 0 <= index < entries.size
  require every later in index + 1..entries.size { entries[later].key != entries[index].key }
  claim value_in(entries, entries[index].key) is some(value)
    and identical(value, entries[index].value)
}

proof fn value_of_joined<K: Plain + Key, V: Plain>(a: [Entry<K, V>], b: [Entry<K, V>], key: K) {
  claim identical(value_in(a + b, key), value_in(b, key) else value_in(a, key))
}

// A key is in the map just if it's at its place.
proof fn GappedMap.value_at_place(self, at: Position, key: K) {
  require @is_valid(), @is_place(at, key)
  claim if at.slot < @spans[at.segment].end and @slots[at.slot].key == key {
    value_in(@entries(), key) is some(value) and identical(value, @slots[at.slot].value)
  } else {
    value_in(@entries(), key) is none
  }

  @value_at_home([], at.segment, key)
}
