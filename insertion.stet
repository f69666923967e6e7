// Storing one entry, and making room for new ones.
//
// A new entry is an arrival. Its segment first counts it, as if it were already there. Then it's
// placed: by a shift within the segment, by a respread or by a resize, whichever those counts need.

part of gapped

// Stores a value under a key. Returns the value that it replaces, or none if the key is new.
pub fn GappedMap.put(edit self, key: K, value: V) -> ignorable V? {
  spec was_valid = (old self).is_valid()
  claim if was_valid {
    @is_valid() and identical(result, value_in((old self).entries(), key))
  }

  claim if was_valid { is_update(@entries(), (old self).entries(), key, value) }
  claim if was_valid { @is_local_edit(old self, key) }

  at = @locate_from_guess(@put_hint, key)
  proof if was_valid { @value_at_place(at, key) }
  @put_hint = at.segment
  if @is_at(at, key) {
    replaced = replace(edit @slots[at.slot].value, value)
    proof if was_valid {
      @replaced(old self, at, key, value)
      @edited_one_segment(old self, at.segment, key)
    }

    return replaced
  }

  arrival = Arrival { segment: at.segment, slot: at.slot, item: Entry { key, value } }
  @size += 1
  @clusters.advance(1)
  @count_in(arrival, 1, 1)
  spec counted = self
  proof if was_valid { @counted(old self, [arrival]) }
  if @is_too_full() or @spans[at.segment].size() > @shape.width {
    @place([arrival])
    proof if was_valid and not counted.is_too_full() { @placed_one(counted, old self, arrival) }
  } else {
    proof if was_valid { @can_merge_first([arrival], 1) }
    written = segments.insert(edit @slots, @shape.width, edit @spans[at.segment], arrival)
    @set_signposts(written)
    proof if was_valid {
      @merged_first(counted, [arrival], 1, written)
      @edited_one_segment(old self, at.segment, key)
      unfold @is_valid()
    }
  }

  none
}

// Counts some of a batch's arrivals as if they were already in their segment.
inline fn GappedMap.count_in(edit self, last: Arrival<Entry<K, V>>, count: Size, batch_size: Size) {
  edit span = @spans[last.segment]
  span.end += count
  @clusters.record(last.segment, count, last.slot - span.start + count - 1, batch_size)
}

fn GappedMap.is_too_full(self) -> Bool { @slots.is_empty() or @shape.is_too_full(@size) }

// Makes room for arrivals that have been counted, and puts them there.
fn GappedMap.place(edit self, arrivals: [Arrival<Entry<K, V>>]) {
  spec was_ready = (old self).is_sound(arrivals)
    and (old self).is_dense()
    and not (old @shape).is_too_empty(old @size)
  claim if (old self).is_compact() { @is_compact() }
  claim @size == old @size
  claim if was_ready {
    @is_valid() and identical(@entries(), gathered(old @slots, 0, old @spans, arrivals))
  }

  claim if was_ready and not (old self).is_too_full() { @is_local_merge(old self, arrivals) }

  if @is_too_full() {
    @resize(Shape.for_size(@size), arrivals)
    return
  }

  crowded = density.crowded_windows(@spans, @shape, arrivals)
  var rest = arrivals, windows = crowded[..]
  spec var done = 0
  while not rest.is_empty() {
    invariant if was_ready { @is_local_so_far(old self, arrivals, rest, done) }
    invariant if was_ready { (old self).awaits(windows, arrivals, rest, done) }
    invariant if was_ready { @is_sound(rest) and @is_dense() }
    invariant if was_ready {
      identical(gathered(@slots, 0, @spans, rest), gathered(old @slots, 0, old @spans, arrivals))
    }

    spec before = self
    segment = rest[0].segment
    if windows.first() is some(window) and window.first <= segment {
      count = count_before(rest, window.end())
      proof if was_ready { @can_respread_crowded(rest, count, window) }

      @respread(window, rest[..count])
      proof if was_ready {
        @settled(before, rest, count, window.first, window.end())
        @stays_local(before, old self, arrivals, rest, done, count, window)
      }

      spec done = window.end()
      rest = rest[count..]
      windows = windows[1..]
    } else {
      count = count_before(rest, segment + 1)
      if rest.get(batch_lookahead / 2) is some(later) {
        @fetch_shorter_side(@spans[later.segment], later.slot & ~(block_slots - 1))
      }

      proof if was_ready { @can_merge_first(rest, count) }
      written = if count == 1 {
        segments.insert(edit @slots, @shape.width, edit @spans[segment], rest[0])
      } else {
        segments.merge(edit @slots, @shape.width, edit @spans[segment], rest[..count])
      }

      @set_signposts(written)
      proof if was_ready {
        @merged_first(before, rest, count, written)
        own = Window { first: segment, level: 0 }
        @stays_local(before, old self, arrivals, rest, done, count, own)
      }

      spec done = segment + 1
      rest = rest[count..]
    }
  }
}

// The number of arrivals that belong before this segment.
fn count_before<T: Plain>(arrivals: [Arrival<T>], segment: Int) -> Size {
  claim result <= arrivals.size and every index in 0..result { arrivals[index].segment < segment }
  claim result == arrivals.size or arrivals[result].segment >= segment

  arrivals.find_where(arrival => arrival.segment >= segment) else arrivals.size
}
