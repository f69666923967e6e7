// Removing many entries in one call.
//
// Each way of choosing them only reads the map, and lists their slots as departures. Those then all
// go together, and the array is put right once.

part of gapped

// One end of a range of keys.
pub type RangeEnd<K: Plain> = inclusive(K) | exclusive(K) | open

// Removes the entries in a range, and returns how many there were, as in
// "map.remove_range(:inclusive(10), :exclusive(20))". The ends mean what they do in a scan.
pub fn GappedMap.remove_range(edit self, low: RangeEnd<K>, high: RangeEnd<K>) -> ignorable Size {
  @depart(@find_range(low, high))
}

// Removes keys that may be in any order, and returns how many entries that was. A key that isn't
// there is ignored, and so is a repeat.
pub fn GappedMap.remove_all(edit self, take keys: List<K>) -> ignorable Size {
  if not keys.is_sorted() { keys.sort() }
  keys.dedup()
  @depart(@find_keys(keys))
}

// Removes the entries of a range that `picks` returns true for, and returns how many that was. It's
// shown each entry in the range once, in ascending order. If it fails, nothing is removed.
pub fn GappedMap.remove_where<K: Plain + Key + Ordered, V: Plain, E>(
  edit self,
  low: RangeEnd<K>,
  high: RangeEnd<K>,
  picks: fn(K, V) -> Bool fails E,
) -> ignorable Size fails E {
  @depart(@find_picked(@find_range(low, high), picks))
}

// Gives a departure for each segment that has entries in the range, without reading them.
fn GappedMap.find_range(self, low: RangeEnd<K>, high: RangeEnd<K>) -> List<Departure> {
  first = match low {
    :inclusive(key) => @locate(key)
    :exclusive(key) => @after(@locate(key), key)
    :open => @scan().rest
  }

  last = match high {
    :inclusive(key) => @after(@locate(key), key)
    :exclusive(key) => @locate(key)
    :open => @scan().end
  }

  var departures = List<Departure>()
  for segment in first.segment..last.segment + 1 {
    start = max(@spans[segment].start, first.slot)
    end = min(@spans[segment].end, last.slot)
    if start < end { departures.push(Departure { segment, start, end }) }
  }

  departures
}

// The keys are in ascending order, so each is often in the same segment as the one before it.
simd fn GappedMap.find_keys(self, keys: [K]) -> List<Departure> {
  var departures = List<Departure>(), segment: Size = 0
  for key in keys {
    at = @locate_to_edit(segment, key)
    segment = at.segment
    if @is_at(at, key) { add_departure(edit departures, at) }
  }

  departures
}

fn GappedMap.find_picked<K: Plain + Key + Ordered, V: Plain, E>(
  self,
  candidates: [Departure],
  picks: fn(K, V) -> Bool fails E,
) -> List<Departure> fails E {
  var departures = List<Departure>()
  for candidate in candidates {
    for slot in candidate.start..candidate.end {
      if picks(@slots[slot].key, @slots[slot].value) {
        add_departure(edit departures, Position { segment: candidate.segment, slot })
      }
    }
  }

  departures
}

// Adds an entry that's after all the others. Neighbors in a segment share one departure.
inline fn add_departure(edit departures: List<Departure>, at: Position) {
  if edit departures.last() is some(last) and last.segment == at.segment and last.end == at.slot {
    last.end += 1
  } else {
    departures.push(Departure { segment: at.segment, start: at.slot, end: at.slot + 1 })
  }
}

// Removes departures that are in order, and returns how many entries they had.
fn GappedMap.depart(edit self, departures: [Departure]) -> Size {
  spec was_ready = (old self).is_valid() and (old self).can_lose(departures)
  claim if (old self).is_compact() { @is_compact() }
  claim result == old @size - @size
  claim if was_ready { @is_valid() and @has_departed(old self, departures) }

  if departures.is_empty() {
    proof if was_ready { @departed(self, self, departures) }
    return 0
  }

  size = @size
  @take_out(departures)
  spec thinned = self
  if @shape.is_too_empty(@size) {
    @resize(Shape.for_size(@size), [])
  } else {
    @respread_sparse(departures)
  }

  @limit_memory()
  proof if was_ready { @departed(thinned, old self, departures) }
  size - @size
}

// Closes up each segment that loses entries, however few that leaves it.
fn GappedMap.take_out(edit self, departures: [Departure]) {
  spec was_ready = (old self).is_valid() and (old self).can_lose(departures)
  claim @shape == old @shape and @slots.size == old @slots.size
  claim if was_ready { @has_lost(old self, departures, @spans.size) }

  var rest = departures
  while not rest.is_empty() {
    spec done = departures.size - rest.size
    spec next = rest.first()?.segment else @spans.size

    invariant @shape == old @shape and @slots.size == old @slots.size
    invariant if was_ready { @has_lost(old self, departures, next) }
    invariant if was_ready {
      every departure in departures[..done] { departure.segment < next }
    }

    spec before = self
    segment = rest[0].segment
    count = rest.find_where(departure => departure.segment != segment) else rest.size
    span = @spans[segment]
    proof if was_ready { @can_lose_first(old self, departures, done, count) }
    @clusters.follow_departures(span, rest[..count])
    written = segments.remove_all(edit @slots, edit @spans[segment], rest[..count])
    @set_signposts(written)
    @size -= span.size() - @spans[segment].size()
    proof if was_ready {
      @lost_more(before, old self, departures, done, count, written)
    }

    rest = rest[count..]
  }
}

// The windows are all found first, and don't overlap, so no entry is moved twice.
fn GappedMap.respread_sparse(edit self, departures: [Departure]) {
  spec was_ready = (old self).is_sound([])
    and (old @shape).can_keep(old @size)
    and (old self).is_dense_except(departures)
  claim @size == old @size and @shape == old @shape and @slots.size == old @slots.size
  claim if was_ready { @is_valid() and @is_put_right(old self) }

  windows = density.sparse_windows(@spans, @shape, departures)
  for index, window in windows {
    spec done = if index == 0 { 0 } else { windows[index - 1].end() }

    invariant @size == old @size and @shape == old @shape and @slots.size == old @slots.size
    invariant if was_ready {
      @is_sound([]) and identical(@entries(), (old self).entries())
    }

    invariant if was_ready {
      @is_local_respread(old self) and is_same_outside(old @spans, @spans, 0, done)
    }

    invariant if was_ready and @shape.height > 0 {
      every segment in 0..@spans.size {
        @spans[segment].size() >= @shape.fewest_in_segment()
          or density.covers(windows[index..], segment)
      }
    }

    spec before = self
    proof if was_ready {
      prove @spans[window.first..window.end()] == (old @spans)[window.first..window.end()]
      @can_respread_sparse(window)
    }

    @respread(window, [])
    proof if was_ready {
      @settled(before, [], 0, window.first, window.end())
      @spares(before, old self, window.first, window.end())
    }
  }
}
