// What replacing, removing and adding entries does to the value of each key.

part of gapped

// Only the hints, the guesses and the scratch space can have changed.
spec fn GappedMap.has_layout_of(self, before: GappedMap<K, V>) -> Bool {
  @shape == before.shape
    and identical(@signposts, before.signposts)
    and identical(@fences, before.fences)
    and identical(@mover, before.mover)
}

// Putting `middle` in place of one entry changes only that entry's key.
proof fn splice_updates<K: Plain + Key + Ordered, V: Plain>(
  entries: [Entry<K, V>],
  index: Int,
  middle: [Entry<K, V>],
  key: K,
) {
  require is_in_order(entries), 0 <= index < entries.size
  require every entry in middle { entry.key == entries[index].key }
  claim identical(
    value_in(entries[..index] + middle + entries[index + 1..], key),
    value_in(if key == entries[index].key { middle } else { entries }, key),
  )
}

// The entry at a position has given way to `middle`, which is nothing or an entry with the same
// key.
proof fn GappedMap.spliced(
  self,
  before: GappedMap<K, V>,
  at: Position,
  key: K,
  middle: [Entry<K, V>],
) {
  spec was = before.spans[at.segment]
  spec span = @spans[at.segment]

  require before.is_valid(),
    before.has_key_at(at, key),
    middle.size <= 1,
    every entry in middle { entry.key == key }
  require @differs_only_in(before, at.segment, at.segment + 1),
    identical(@fences, before.fences),
    @mover.is_idle()
  require span.fits(@shape.width, at.segment, 0),
    @has_signposts(span.start, span.end),
    @size == before.size - 1 + middle.size
  require identical(
    @slots[span.start..span.end],
    before.slots[was.start..at.slot] + middle + before.slots[at.slot + 1..was.end],
  )

  claim @is_sound([]) and is_update(@entries(), before.entries(), key, value_in(middle, key))

  before.open_segment(at.segment)
  before.entries_ascend()
  (old_row, new_row) = (before.slots[was.start..was.end], @slots[span.start..span.end])
  offset = at.slot - was.start
  prove identical(row(before.slots, was, []), old_row) and identical(row(@slots, span, []), new_row)

  prove @is_sound_at(at.segment, [])
  @keeps_outside(before, [], [], at.segment, at.segment + 1)
  @around_window([], at.segment, at.segment + 1)
  prove identical(before.stretch([], at.segment, at.segment + 1), old_row)
  prove identical(@stretch([], at.segment, at.segment + 1), new_row)
  rank = @stretch([], 0, at.segment).size + offset
  prove identical(@entries(), before.entries()[..rank] + middle + before.entries()[rank + 1..])
  prove before.entries()[rank].key == key
  @count_window([], 0, @spans.size)
  prove every other: K {
    identical(
      value_in(@entries(), other),
      value_in(if other == key { middle } else { before.entries() }, other),
    )
  } by {
    splice_updates(before.entries(), rank, middle, other)
  }
}

spec fn GappedMap.has_key_at(self, at: Position, key: K) -> Bool {
  @is_place(at, key) and at.slot < @spans[at.segment].end and @slots[at.slot].key == key
}

proof fn GappedMap.replaced(self, before: GappedMap<K, V>, at: Position, key: K, value: V) {
  require before.is_valid(),
    before.has_key_at(at, key),
    @has_layout_of(before),
    @spans == before.spans,
    @size == before.size
  require is_same_outside(before.slots, @slots, at.slot, at.slot + 1),
    @slots[at.slot].key == key,
    identical(@slots[at.slot].value, value)
  claim @is_valid() and is_update(@entries(), before.entries(), key, value)

  before.open_segment(at.segment)
  @spliced(before, at, key, [@slots[at.slot]])
}

proof fn GappedMap.removed(self, before: GappedMap<K, V>, at: Position, key: K, written: Span) {
  spec was = before.spans[at.segment]
  spec span = @spans[at.segment]

  require before.is_valid(), before.has_key_at(at, key), @size == before.size - 1
  require @has_edited(before, at.segment, 0, written)
  require identical(
    @slots[span.start..span.end],
    before.slots[was.start..was.end].without(at.slot - was.start),
  )

  claim @is_sound([]) and is_update(@entries(), before.entries(), key, none)
  claim @differs_only_in(before, at.segment, at.segment + 1)
  claim before.is_dense() and not @shape.is_too_full(@size)

  @spliced(before, at, key, [])
}

proof fn GappedMap.can_respread_sparse(self, window: Window) {
  require @is_sound([]), window.end() <= @spans.size, 1 <= window.level <= @shape.height
  require density.relieves(@spans, @shape, window, :sparse)
  claim @can_respread(window, [])

  prove every segment in 0..@spans.size { @spans[segment].size() <= @shape.width } by {
    unfold @is_sound_at(segment, [])
  }
}

// The value of the last arrival that has this key.
spec fn new_value<K: Plain + Key, V: Plain>(arrivals: [Arrival<Entry<K, V>>], key: K) -> V? {
  claim (result is none) == every arrival in arrivals { arrival.item.key != key }

  last = arrivals.last() else return none
  if last.item.key == key { last.item.value } else { new_value(arrivals[..arrivals.size - 1], key) }
}

spec fn keys_ascend<K: Plain + Ordered, V: Plain>(arrivals: [Arrival<Entry<K, V>>]) -> Bool {
  every later in 0..arrivals.size {
    every earlier in 0..later { arrivals[earlier].item.key < arrivals[later].item.key }
  }
}

// An arrival's key is new, and its slot is that key's place.
spec fn GappedMap.is_new(self, arrival: Arrival<Entry<K, V>>) -> Bool {
  @is_place(Position { segment: arrival.segment, slot: arrival.slot }, arrival.item.key)
    and (arrival.slot == @spans[arrival.segment].end
      or @slots[arrival.slot].key != arrival.item.key)
}

spec fn GappedMap.can_add(self, arrivals: [Arrival<Entry<K, V>>]) -> Bool {
  keys_ascend(arrivals) and every arrival in arrivals { @is_new(arrival) }
}

// Each arrival lies between the slots' lower keys and their higher ones.
spec fn GappedMap.falls_among(
  self,
  arrivals: [Arrival<Entry<K, V>>],
  start: Int,
  end: Int,
) -> Bool {
  can_merge(@slots, start, end, arrivals)
    and keys_ascend(arrivals)
    and @ascends_in(start, end)
    and every arrival in arrivals {
      every slot in start..end {
        if slot < arrival.slot {
          @slots[slot].key < arrival.item.key
        } else {
          arrival.item.key < @slots[slot].key
        }
      }
    }
}

proof fn GappedMap.merge_in_order(self, arrivals: [Arrival<Entry<K, V>>], start: Int, end: Int) {
  require @falls_among(arrivals, start, end)
  decreases arrivals.size
  claim is_in_order(merged(@slots, start, end, arrivals))
  claim every entry in merged(@slots, start, end, arrivals) {
    (any slot in start..end { @slots[slot].key == entry.key })
      or any arrival in arrivals { arrival.item.key == entry.key }
  }

  if not arrivals.is_empty() {
    first = arrivals[0]
    @merge_in_order(arrivals[1..], first.slot, end)
  }
}

proof fn GappedMap.value_in_merge(
  self,
  arrivals: [Arrival<Entry<K, V>>],
  start: Int,
  end: Int,
  key: K,
) {
  require @falls_among(arrivals, start, end)
  decreases arrivals.size
  claim identical(
    value_in(merged(@slots, start, end, arrivals), key),
    new_value(arrivals, key) else value_in(@slots[start..end], key),
  )

  if not arrivals.is_empty() {
    count = arrivals.size - 1
    last = arrivals[count]
    @value_in_merge(arrivals[..count], start, last.slot, key)
    segments.split_merge(@slots, start, last.slot, end, arrivals, count)
  }
}

// The segment that the fences give a key.
spec fn home_of<K: Plain + Ordered>(fences: [K], count: Int, key: K) -> Int {
  require 1 <= count <= max(fences.size, 1)
  decreases count
  claim 0 <= result < count and (result == 0 or fences[result] <= key)
  claim every later in result + 1..count { key < fences[later] }

  if count == 1 or fences[count - 1] <= key { count - 1 } else { home_of(fences, count - 1, key) }
}

proof fn new_value_at_home<K: Plain + Key, V: Plain>(
  arrivals: [Arrival<Entry<K, V>>],
  segment: Int,
  key: K,
) {
  require every arrival in arrivals { arrival.item.key != key or arrival.segment == segment }
  decreases arrivals.size
  claim identical(new_value(arriving(arrivals, segment), key), new_value(arrivals, key))

  if not arrivals.is_empty() {
    count = arrivals.size - 1
    new_value_at_home(arrivals[..count], segment, key)
  }
}

// Arrivals that are in order of key are in order of segment too.
proof fn GappedMap.in_segment_order(self, arrivals: [Arrival<Entry<K, V>>]) {
  require @is_valid(), @can_add(arrivals)
  claim is_by_segment(arrivals, 0, @spans.size)
}

proof fn GappedMap.own_fall_among(self, arrivals: [Arrival<Entry<K, V>>], segment: Int) {
  spec own = arriving(arrivals, segment)

  require @is_valid(), @can_add(arrivals), 0 <= segment < @spans.size

  claim @falls_among(own, @spans[segment].start, @spans[segment].end)
  claim every arrival in own { is_home(@fences.keys(), segment, arrival.item.key) }

  @open_segment(segment)
  prove every arrival in own { arrival.segment == segment and @is_new(arrival) }
  prove keys_ascend(own)
}

// The spans and the size have counted the arrivals, and nothing else has changed.
spec fn GappedMap.has_counted(
  self,
  before: GappedMap<K, V>,
  arrivals: [Arrival<Entry<K, V>>],
) -> Bool {
  @has_layout_of(before)
    and identical(@slots, before.slots)
    and @spans.size == before.spans.size
    and @spans.sum(span => span.size()) == before.spans.sum(span => span.size()) + arrivals.size
    and every segment in 0..@spans.size {
      @spans[segment].start == before.spans[segment].start
        and @spans[segment].end == before.spans[segment].end + arriving(arrivals, segment).size
    }
}

proof fn GappedMap.counted(self, before: GappedMap<K, V>, arrivals: [Arrival<Entry<K, V>>]) {
  require before.is_valid(),
    before.can_add(arrivals),
    @has_counted(before, arrivals),
    @size == before.size + arrivals.size
  claim @is_sound(arrivals) and @is_dense() and not @shape.is_too_empty(@size)
  claim every key: K {
    identical(
      value_in(gathered(@slots, 0, @spans, arrivals), key),
      new_value(arrivals, key) else value_in(before.entries(), key),
    )
  } by {
    home = home_of(@fences.keys(), @spans.size, key)
    @value_at_home(arrivals, home, key)
    before.value_at_home([], home, key)
    before.own_fall_among(arrivals, home)
    before.value_in_merge(
      arriving(arrivals, home),
      before.spans[home].start,
      before.spans[home].end,
      key,
    )
    new_value_at_home(arrivals, home, key)
  }

  before.in_segment_order(arrivals)
  prove every segment in 0..@spans.size { @is_sound_at(segment, arriving(arrivals, segment)) } by {
    before.own_fall_among(arrivals, segment)
    before.open_segment(segment)
    before.merge_in_order(
      arriving(arrivals, segment),
      before.spans[segment].start,
      before.spans[segment].end,
    )
    unfold @is_sound_at(segment, arriving(arrivals, segment))
    prove identical(
      row(before.slots, before.spans[segment], []),
      @slots[before.spans[segment].start..before.spans[segment].end],
    )
  }
}
