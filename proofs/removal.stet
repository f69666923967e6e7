// Why removing many entries takes just the chosen ones, and leaves the map in good order.

part of gapped

// The departures are in order, and each is inside its segment's span.
spec fn GappedMap.can_lose(self, departures: [Departure]) -> Bool {
  segments.are_by_segment(departures, @spans.size)
    and (every departure in departures {
      @spans[departure.segment].start
        <= departure.start
        < departure.end
        <= @spans[departure.segment].end
    })
    and every later in 0..departures.size {
      every earlier in 0..later { departures[earlier].end <= departures[later].start }
    }
}

spec fn has_departure(departures: [Departure], segment: Int) -> Bool {
  any departure in departures { departure.segment == segment }
}

spec fn GappedMap.is_dense_except(self, departures: [Departure]) -> Bool {
  segments.are_by_segment(departures, @spans.size)
    and (@shape.height == 0 or every segment in 0..@spans.size {
      @spans[segment].size() >= @shape.fewest_in_segment() or has_departure(departures, segment)
    })
}

// The segments before `end` have lost their departures, and nothing else has changed.
spec fn GappedMap.has_lost(
  self,
  before: GappedMap<K, V>,
  departures: [Departure],
  end: Int,
) -> Bool {
  @is_sound([])
    and @shape == before.shape
    and @size <= before.size
    and @spans.size == before.spans.size
    and every segment in 0..@spans.size {
      if segment < end and has_departure(departures, segment) {
        @has_what_stays(before, departures, segment)
      } else {
        @has_segment_of(before, segment)
      }
    }
}

spec fn GappedMap.has_what_stays(
  self,
  before: GappedMap<K, V>,
  departures: [Departure],
  segment: Int,
) -> Bool {
  opaque

  span = @spans.get(segment) else return false
  was = before.spans.get(segment) else return false
  identical(row(@slots, span, []), staying(before.slots, was.start, was.end, departures))
}

// The departures have gone, and then the array has been put right.
spec fn GappedMap.has_departed(self, before: GappedMap<K, V>, departures: [Departure]) -> Bool {
  opaque

  any thinned: GappedMap<K, V> {
    thinned.has_lost(before, departures, thinned.spans.size) and @is_put_right(thinned)
  }
}

proof fn GappedMap.departed(
  self,
  thinned: GappedMap<K, V>,
  before: GappedMap<K, V>,
  departures: [Departure],
) {
  require thinned.has_lost(before, departures, thinned.spans.size), @is_put_right(thinned)
  claim @has_departed(before, departures)
}

// Each span is inside the array, and after those of the segments before it.
proof fn GappedMap.spans_ascend(self) {
  require @is_valid()
  claim every later in 0..@spans.size {
    @spans[later].start <= @spans[later].end <= @slots.size
      and every earlier in 0..later { @spans[earlier].end <= @spans[later].start }
  } by {
    @open_segment(later)
  }
}

// The next `count` departures are all those of one segment, which hasn't been touched yet.
spec fn are_one_segments(departures: [Departure], done: Int, count: Int) -> Bool {
  0 <= done < done + count <= departures.size and every index, departure in departures {
    (departure.segment == departures[done].segment) == (done <= index < done + count)
  }
}

proof fn GappedMap.can_lose_first(
  self,
  original: GappedMap<K, V>,
  departures: [Departure],
  done: Int,
  count: Int,
) {
  spec segment = departures[done].segment
  spec was = original.spans[segment]
  spec own = departures[done..done + count]

  require original.is_valid(),
    original.can_lose(departures),
    are_one_segments(departures, done, count)
  require @has_lost(original, departures, segment)

  claim @spans[segment] == was
    and was.fits(@shape.width, segment, 0)
    and segments.can_depart(was.start, was.end, own)
    and was.end <= @slots.size
  claim identical(
    staying(@slots, was.start, was.end, own),
    staying(original.slots, was.start, was.end, departures),
  )

  original.spans_ascend()
  original.open_segment(segment)
  segments.same_staying(@slots, original.slots, was.start, was.end, own, departures)
}

proof fn GappedMap.stay_in_order(self, start: Int, end: Int, departures: [Departure]) {
  require @ascends_in(start, end)
  decreases end - start
  claim is_in_order(staying(@slots, start, end, departures))
  claim every entry in staying(@slots, start, end, departures) {
    any slot in start..end { @slots[slot].key == entry.key }
  }

  if start < end { @stay_in_order(start, end - 1, departures) }
}

// One segment has lost some entries, and the map is still sound.
proof fn GappedMap.thinned_one(
  self,
  before: GappedMap<K, V>,
  segment: Int,
  own: [Departure],
  written: Span,
) {
  spec was = before.spans[segment]
  spec span = @spans[segment]

  require before.is_sound([]), @has_edited(before, segment, 0, written)
  require @size == before.size - (was.size() - span.size())
  require identical(@slots[span.start..span.end], staying(before.slots, was.start, was.end, own))

  claim @is_sound([]) and @differs_only_in(before, segment, segment + 1)

  @edited(before, segment, [], written)
  unfold before.is_sound_at(segment, [])
  before.stay_in_order(was.start, was.end, own)
  prove @is_sound_at(segment, [])
  @keeps_outside(before, [], [], segment, segment + 1)
}

proof fn GappedMap.lost_more(
  self,
  before: GappedMap<K, V>,
  original: GappedMap<K, V>,
  departures: [Departure],
  done: Int,
  count: Int,
  written: Span,
) {
  spec segment = departures[done].segment
  spec was = before.spans[segment]
  spec span = @spans[segment]
  spec own = departures[done..done + count]

  require original.is_valid(),
    original.can_lose(departures),
    are_one_segments(departures, done, count)
  require before.has_lost(original, departures, segment), @has_edited(before, segment, 0, written)
  require @size == before.size - (was.size() - span.size()), span.size() <= was.size()
  require identical(@slots[span.start..span.end], staying(before.slots, was.start, was.end, own))

  claim @has_lost(original, departures, departures.get(done + count)?.segment else @spans.size)

  before.can_lose_first(original, departures, done, count)
  @thinned_one(before, segment, own, written)
  @spares(before, original, segment, segment + 1)
  prove @has_what_stays(original, departures, segment)
  prove every other in 0..@spans.size {
    if other != segment and before.has_what_stays(original, departures, other) {
      @has_what_stays(original, departures, other)
    }
  } by {
    @keeps_segment(before, other, [])
  }
}

// The departures have just the chosen entries.
spec fn GappedMap.lists(self, departures: [Departure], goes: fn(Entry<K, V>) -> Bool) -> Bool {
  every span in @spans {
    span.end <= @slots.size
      and every slot in span.start..span.end { is_leaving(departures, slot) == goes(@slots[slot]) }
  }
}

// The entries in the slots before a key's place are just those with lower keys.
proof fn GappedMap.slots_around(self, at: Position, key: K) {
  require @is_valid(), @is_place(at, key)
  claim every segment, span in @spans {
    span.end <= @slots.size and every slot in span.start..span.end {
      (@slots[slot].key < key) == (slot < at.slot)
        and (@slots[slot].key != key or (segment == at.segment and slot == at.slot))
    }
  } by {
    @open_segment(segment)
    unfold @is_sound_at(segment, [])
  }

  @spans_ascend()
}

// The entries of the first `count` segments are just what's in their spans.
proof fn GappedMap.slots_are_entries(self, count: Int) {
  require @is_valid(), 0 <= count <= @spans.size
  decreases count
  claim every span in @spans[..count] {
    span.end <= @slots.size and every slot in span.start..span.end {
      any entry in @stretch([], 0, count) { identical(entry, @slots[slot]) }
    }
  }

  claim every entry in @stretch([], 0, count) {
    any span in @spans[..count] {
      any slot in span.start..span.end { identical(entry, @slots[slot]) }
    }
  }

  if count > 0 { @slots_are_entries(count - 1) }
}

proof fn staying_is_filter<K: Plain, V: Plain>(
  slots: [Entry<K, V>],
  start: Int,
  end: Int,
  departures: [Departure],
  goes: fn(Entry<K, V>) -> Bool,
) {
  require 0 <= start <= end <= slots.size
  require every slot in start..end { is_leaving(departures, slot) == goes(slots[slot]) }
  decreases end - start
  claim identical(
    staying(slots, start, end, departures),
    slots[start..end].filter(entry => not goes(entry)),
  )

  if start < end { staying_is_filter(slots, start, end - 1, departures, goes) }
}

proof fn GappedMap.lost_the_chosen(
  self,
  before: GappedMap<K, V>,
  departures: [Departure],
  goes: fn(Entry<K, V>) -> Bool,
) {
  require before.is_valid(), before.can_lose(departures), before.lists(departures, goes)
  require @has_lost(before, departures, @spans.size)
  claim @is_thinned(before, goes)

  before.spans_ascend()
  prove every segment in 0..@spans.size {
    had = row(before.slots, before.spans[segment], [])
    identical(row(@slots, @spans[segment], []), had.filter(entry => not goes(entry)))
      and (had.any(goes) or @has_segment_of(before, segment))
  } by {
    was = before.spans[segment]
    before.open_segment(segment)
    staying_is_filter(before.slots, was.start, was.end, departures, goes)
    if departures.first_where(departure => departure.segment == segment) is some(first) {
      prove is_leaving(departures, first.start)
      unfold @has_what_stays(before, departures, segment)
    } else {
      segments.all_stay(before.slots, was.start, was.end, departures)
    }
  }
}

// Thinning the first `count` segments thins their entries.
proof fn GappedMap.thinned_entries(
  self,
  before: GappedMap<K, V>,
  goes: fn(Entry<K, V>) -> Bool,
  count: Int,
) {
  require @is_thinned(before, goes), 0 <= count <= @spans.size
  decreases count
  claim identical(
    @stretch([], 0, count),
    before.stretch([], 0, count).filter(entry => not goes(entry)),
  )

  if count > 0 { @thinned_entries(before, goes, count - 1) }
}

proof fn GappedMap.removed_many(
  self,
  before: GappedMap<K, V>,
  departures: [Departure],
  goes: fn(Entry<K, V>) -> Bool,
) {
  require before.is_valid(), before.can_lose(departures), before.lists(departures, goes)
  require @is_valid(), @has_departed(before, departures)
  claim @has_removed(before, goes)

  prove every thinned: GappedMap<K, V> {
    if thinned.has_lost(before, departures, thinned.spans.size) {
      thinned.is_thinned(before, goes)
        and identical(thinned.entries(), before.entries().filter(entry => not goes(entry)))
    }
  } by {
    thinned.lost_the_chosen(before, departures, goes)
    thinned.thinned_entries(before, goes, thinned.spans.size)
  }
}

proof fn value_without<K: Plain + Key, V: Plain>(entries: [Entry<K, V>], keys: [K], key: K) {
  decreases entries.size
  claim identical(
    value_in(entries.filter(entry => not keys.has(entry.key)), key),
    if keys.has(key) { none } else { value_in(entries, key) },
  )

  if entries.last() is some(last) {
    earlier = entries[..entries.size - 1]
    value_without(earlier, keys, key)
  }
}

// The entries up to a window's end include its own, and those of any segments before it.
proof fn GappedMap.totals_grow(self, done: Int, window: Window) {
  spec through = @first_rank(window.end())

  require @is_sound([]), 0 <= done <= window.first, window.end() <= @spans.size

  claim @first_rank(done) + density.total_in(@spans, window) <= through <= @size

  prove every segment in 0..@spans.size { @spans[segment].size() >= 0 }
}
