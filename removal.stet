// Removing one entry, or many in one call.
//
// Each call first only reads the map, and lists the slots that are to go as departures. Then each
// segment that loses any is closed up, by `close_up`, and the array is put right once, by
// `put_right`. A step that every removal needs belongs in one of those two.

part of gapped

// Removes a key and returns its value, or returns none if the key isn't there.
pub fn GappedMap.remove(edit self, key: K) -> ignorable V? {
  spec was_valid = (old self).is_valid()
  claim if was_valid {
    @is_valid() and identical(result, value_in((old self).entries(), key))
  }

  claim if was_valid { is_update(@entries(), (old self).entries(), key, none) }
  claim if was_valid { @is_local_edit(old self, key) }

  at = @locate_from_guess(@removal_hint, key)
  proof if was_valid { @value_at_place(at, key) }
  @removal_hint = at.segment
  if not @is_at(at, key) { return none }
  value = @slots[at.slot].value
  departure = Departure { segment: at.segment, start: at.slot, end: at.slot + 1 }

  // One slot has a quicker shift than a list of them. In the very middle of a segment the two shift
  // opposite sides, so using the other here would change the count of later moves.
  written = @close_up([departure], (edit slots, edit span) => {
    segments.remove(edit slots, edit span, at.slot)
  })

  @size -= 1
  spec thinned = self
  proof if was_valid { @removed(old self, at, key, written) }
  @put_right([departure], :freed)
  proof if was_valid { @put_right_around(thinned, old self, at.segment, key) }
  value
}

// Removes the entries in a range, and returns how many there were, as in
// "map.remove_range(:inclusive(10), :exclusive(20))". The ends mean what they do in a scan.
pub fn GappedMap.remove_range(edit self, low: RangeEnd<K>, high: RangeEnd<K>) -> ignorable Size {
  spec was_valid = (old self).is_valid()
  claim result == old @size - @size
  claim if was_valid { @moves - old @moves <= @size }
  claim if was_valid {
    @has_removed(old self, entry => is_within(entry.key, low, high))
  }

  departures = @find_range(low, high)
  removed = @depart(departures)
  proof if was_valid {
    @removed_many(old self, departures, entry => is_within(entry.key, low, high))
  }

  removed
}

// Removes keys that may be in any order, and returns how many entries that was. A key that isn't
// there is ignored, and so is a repeat.
pub fn GappedMap.remove_all(edit self, take keys: List<K>) -> ignorable Size {
  spec was_valid = (old self).is_valid()
  claim result == old @size - @size
  claim if was_valid { @moves - old @moves <= @size }
  claim if was_valid { @has_removed(old self, entry => (old keys).has(entry.key)) }

  sort_without_repeats(edit keys)
  departures = @find_keys(keys)
  removed = @depart(departures)
  proof if was_valid {
    @removed_many(old self, departures, entry => (old keys).has(entry.key))
  }

  removed
}

// Removes the entries of a range that `picks` returns true for, and returns how many that was. It's
// shown each entry in the range once, in ascending order. If it fails, nothing is removed.
pub fn GappedMap.remove_where<K: Plain + Key + Ordered, V: Plain, E>(
  edit self,
  low: RangeEnd<K>,
  high: RangeEnd<K>,
  picks: fn(K, V) -> Bool fails E,
) -> ignorable Size fails E {
  spec was_valid = (old self).is_valid()
  claim if succeeds { result == old @size - @size } else { identical(self, old self) }
  claim if was_valid {
    succeeds == every entry in (old self).entries() {
      not is_within(entry.key, low, high) or picks(entry.key, entry.value) returns _
    }
  }

  claim if was_valid { @moves - old @moves <= @size }
  claim if was_valid and succeeds {
    @has_removed(
      old self,
      entry => is_within(entry.key, low, high) and picks(entry.key, entry.value) returns true,
    )
  }

  proof if was_valid { @slots_are_entries(@spans.size) }
  departures = @find_picked(@find_range(low, high), picks)
  removed = @depart(departures)
  proof if was_valid {
    @removed_many(
      old self,
      departures,
      entry => is_within(entry.key, low, high) and picks(entry.key, entry.value) returns true,
    )
  }

  removed
}

// Gives a departure for each segment that has entries in the range, without reading them.
fn GappedMap.find_range(self, low: RangeEnd<K>, high: RangeEnd<K>) -> List<Departure> {
  claim if @is_valid() { @can_lose(result) }
  claim if @is_valid() { @lists(result, entry => is_within(entry.key, low, high)) }

  (first, last) = @ends_of(low, high)
  proof if @is_valid() {
    @spans_ascend()
    if low.key() is some(key) and @locate(key) returns at { @slots_around(at, key) }
    if high.key() is some(key) and @locate(key) returns at { @slots_around(at, key) }
    prove @has_position(first) and @has_position(last)
    prove every segment, span in @spans {
      every slot in span.start..span.end {
        is_within(@slots[slot].key, low, high) == (first.slot <= slot < last.slot)
      }
    }
  }

  var departures = List<Departure>()
  for segment in first.segment..last.segment + 1 {
    invariant if @is_valid() {
      @can_lose(departures) and every departure in departures { departure.segment < segment }
    }

    invariant if @is_valid() {
      every other, span in @spans {
        every slot in span.start..span.end {
          is_leaving(departures, slot) == (other < segment and first.slot <= slot < last.slot)
        }
      }
    }

    start = max(@spans[segment].start, first.slot)
    end = min(@spans[segment].end, last.slot)
    if start < end { departures.push(Departure { segment, start, end }) }
  }

  departures
}

inline fn sort_without_repeats<K: Plain + Key + Ordered>(edit keys: List<K>) {
  claim every later in 0..keys.size {
    every earlier in 0..later { keys[earlier] < keys[later] }
  }

  claim every key: K { keys.has(key) == (old keys).has(key) }

  if not keys.is_sorted() { keys.sort() }
  keys.dedup()
}

// The keys are in ascending order, so each is often in the same segment as the one before it.
simd fn GappedMap.find_keys(self, keys: [K]) -> List<Departure> {
  spec is_sound = @is_valid() and every later in 0..keys.size {
    every earlier in 0..later { keys[earlier] < keys[later] }
  }

  claim if is_sound {
    @can_lose(result) and @lists(result, entry => keys.has(entry.key))
  }

  var departures = List<Departure>(), segment: Size = 0
  for index, key in keys {
    invariant if is_sound { @can_lose(departures) }
    invariant if is_sound { @lists(departures, entry => keys[..index].has(entry.key)) }

    at = @locate_from_guess(segment, key)
    proof if is_sound {
      @slots_around(at, key)
      prove every departure in departures { departure.end <= at.slot } by {
        prove is_leaving(departures, departure.end - 1)
      }
    }

    segment = at.segment
    if @is_at(at, key) { @add_departure(edit departures, at) }
  }

  departures
}

fn GappedMap.find_picked<K: Plain + Key + Ordered, V: Plain, E>(
  self,
  candidates: [Departure],
  picks: fn(K, V) -> Bool fails E,
) -> List<Departure> fails E {
  spec is_sound = @is_valid() and @can_lose(candidates)
  claim if is_sound {
    succeeds == every slot in 0..@slots.size {
      not is_leaving(candidates, slot) or picks(@slots[slot].key, @slots[slot].value) returns _
    }
  }

  claim if is_sound and succeeds { @can_lose(result) }
  claim if is_sound and succeeds {
    every slot in 0..@slots.size {
      is_leaving(result, slot)
        == (is_leaving(candidates, slot)
          and picks(@slots[slot].key, @slots[slot].value) returns true)
    }
  }

  var departures = List<Departure>()
  for index, candidate in candidates {
    spec next = candidates.get(index)?.start else @slots.size

    invariant if is_sound {
      @can_lose(departures) and every departure in departures { departure.end <= next }
    }

    invariant if is_sound {
      every other in 0..@slots.size {
        is_leaving(departures, other)
          == (other < next
            and is_leaving(candidates, other)
            and picks(@slots[other].key, @slots[other].value) returns true)
      }
    }

    invariant if is_sound {
      every other in 0..next {
        not is_leaving(candidates, other) or picks(@slots[other].key, @slots[other].value) returns _
      }
    }

    for slot in candidate.start..candidate.end {
      invariant if is_sound {
        @can_lose(departures) and every departure in departures { departure.end <= slot }
      }

      invariant if is_sound {
        every other in 0..@slots.size {
          is_leaving(departures, other)
            == (other < slot
              and is_leaving(candidates, other)
              and picks(@slots[other].key, @slots[other].value) returns true)
        }
      }

      invariant if is_sound {
        every other in 0..slot {
          not is_leaving(candidates, other)
            or picks(@slots[other].key, @slots[other].value) returns _
        }
      }

      if picks(@slots[slot].key, @slots[slot].value) {
        @add_departure(edit departures, Position { segment: candidate.segment, slot })
      }
    }
  }

  departures
}

// Adds an entry that's after all the others. Neighbors in a segment share one departure.
inline fn GappedMap.add_departure(self, edit departures: List<Departure>, at: Position) {
  spec is_sound = @is_valid()
    and @can_lose(old departures)
    and @has_position(at)
    and at.slot < @spans[at.segment].end
    and every departure in old departures { departure.end <= at.slot }
  claim if is_sound {
    @can_lose(departures) and every departure in departures { departure.end <= at.slot + 1 }
  }

  claim if is_sound {
    every slot: Int {
      is_leaving(departures, slot) == (slot == at.slot or is_leaving(old departures, slot))
    }
  }

  proof if is_sound { @spans_ascend() }
  if edit departures.last() is some(last) and last.segment == at.segment and last.end == at.slot {
    last.end += 1
  } else {
    departures.push(Departure { segment: at.segment, start: at.slot, end: at.slot + 1 })
  }
}

// Removes departures that are in order, and returns how many entries they had.
fn GappedMap.depart(edit self, departures: [Departure]) -> Size {
  spec was_ready = (old self).is_valid() and (old self).can_lose(departures)
  claim if (old self).is_compact() { @is_compact() }
  claim result == old @size - @size
  claim if was_ready { @is_valid() and @has_departed(old self, departures) }
  claim if was_ready { @moves - old @moves <= @size }

  if departures.is_empty() { return 0 }

  size = @size
  @take_out(departures)
  spec thinned = self
  @put_right(departures, :kept)
  proof if was_ready { @departed(thinned, old self, departures) }
  size - @size
}

// Closes up each segment that loses entries, however few that leaves it.
fn GappedMap.take_out(edit self, departures: [Departure]) {
  spec was_ready = (old self).is_valid() and (old self).can_lose(departures)
  claim @shape == old @shape and @slots.size == old @slots.size and @moves == old @moves
  claim if was_ready { @has_lost(old self, departures, @spans.size) }

  var rest = departures
  while not rest.is_empty() {
    spec done = departures.size - rest.size
    spec next = rest.first()?.segment else @spans.size

    invariant if was_ready { @has_lost(old self, departures, next) }
    invariant if was_ready {
      every departure in departures[..done] { departure.segment < next }
    }

    spec before = self
    segment = rest[0].segment
    count = rest.find_where(departure => departure.segment != segment) else rest.size
    (span, own) = (@spans[segment], rest[..count])
    proof if was_ready { @can_lose_first(old self, departures, done, count) }
    written = @close_up(own, (edit slots, edit its_span) => {
      segments.remove_all(edit slots, edit its_span, own)
    })

    @size -= span.size() - @spans[segment].size()
    proof if was_ready {
      @lost_more(before, old self, departures, done, count, written)
    }

    rest = rest[count..]
  }
}

// Takes one segment's departures out of it. `shift` closes up the entries that stay, and returns
// the slots that it wrote, as this does. The caller updates the size, which is quicker for one key.
inline fn GappedMap.close_up(
  edit self,
  own: [Departure],
  shift: fn(edit [Entry<K, V>], edit Span) -> Span,
) -> Span {
  segment = own[0].segment
  @clusters.follow_departures(@spans[segment], own)
  written = shift(edit @slots, edit @spans[segment])
  @set_signposts(written)
  written
}

// What becomes of the memory that a shrink leaves spare. Freeing it copies the array, which would
// be most of the cost of a call that removes many, so that keeps it up to a limit. It takes many
// single removals to shrink an array, and they share the cost, so they free it at once.
type SpareMemory = kept | freed

// Brings the array and its memory back within their limits, once these departures have gone.
inline fn GappedMap.put_right(edit self, departures: [Departure], spare: SpareMemory) {
  spec was_ready = (old self).is_sound([])
    and not (old @shape).is_too_full(old @size)
    and (old self).is_dense_except(departures)
  claim if old @slots.size <= (old @shape).capacity() { @is_compact() }
  claim @size == old @size
  claim if was_ready { @is_valid() and @is_put_right(old self) }
  claim if was_ready { @moves - old @moves <= @size }

  if @shape.is_too_empty(@size) {
    @resize(Shape.for_size(@size), [])
    match spare {
      :kept => @limit_memory()
      :freed => @free_spare_memory()
    }

    return
  }

  // What an earlier call kept may now be over the limit.
  @limit_memory()
  proof if was_ready { @keeps_all(old self, []) }
  if departures is [only] { @respread_if_sparse(only) } else { @respread_sparse(departures) }
}

// Does what `respread_sparse` does for one departure, without the cost of a list of windows.
inline fn GappedMap.respread_if_sparse(edit self, departure: Departure) {
  spec was_ready = (old self).is_sound([])
    and (old @shape).can_keep(old @size)
    and (old self).is_dense_except([departure])
  claim @size == old @size and @shape == old @shape and @slots.size == old @slots.size
  claim if was_ready { @is_valid() and @is_put_right(old self) }
  claim if was_ready { @moves - old @moves <= @size }

  segment = departure.segment
  if @spans[segment].size() >= @shape.fewest_in_segment() or @shape.height == 0 { return }
  window = density.smallest_window(@spans, @shape, segment, :sparse)
  proof if was_ready {
    @can_respread_sparse(window)
    @totals_grow(0, window)
    density.found_smallest(@spans, @shape, segment, :sparse, window)
  }

  @respread(window, [])
  proof if was_ready {
    @settled(old self, [], 0, window.first, window.end())
    @spares(old self, old self, window.first, window.end())
  }
}

// The windows are all found first, and don't overlap, so no entry is moved twice.
fn GappedMap.respread_sparse(edit self, departures: [Departure]) {
  spec was_ready = (old self).is_sound([])
    and (old @shape).can_keep(old @size)
    and (old self).is_dense_except(departures)
  claim @size == old @size and @shape == old @shape and @slots.size == old @slots.size
  claim if was_ready { @is_valid() and @is_put_right(old self) }
  claim if was_ready { @moves - old @moves <= @size }

  windows = density.sparse_windows(@spans, @shape, departures)
  for index, window in windows {
    spec done = if index == 0 { 0 } else { windows[index - 1].end() }

    invariant if was_ready {
      @is_sound([]) and identical(@entries(), (old self).entries())
    }

    invariant if was_ready {
      @is_local_respread(old self) and is_same_outside(old @spans, @spans, 0, done)
    }

    invariant if was_ready { @moves - old @moves <= (old self).first_rank(done) <= @size }

    invariant if was_ready and @shape.height > 0 {
      every segment in 0..@spans.size {
        @spans[segment].size() >= @shape.fewest_in_segment()
          or density.covers(windows[index..], segment)
      }
    }

    spec before = self
    proof if was_ready {
      @can_respread_sparse(window)
      (old self).totals_grow(done, window)
    }

    @respread(window, [])
    proof if was_ready {
      @settled(before, [], 0, window.first, window.end())
      @spares(before, old self, window.first, window.end())
    }
  }
}
