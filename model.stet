// What the claims mean by a map's entries, and by its being in good order. None of this is built.

part of gapped

// The entries in the spans, as they lie in the array from left to right. No gap is read.
pub spec fn GappedMap.entries(self) -> [Entry<K, V>] { gathered(@slots, 0, @spans, []) }

// The value in the last of the entries that has this key.
pub spec fn value_in<K: Plain + Key, V: Plain>(entries: [Entry<K, V>], key: K) -> V? {
  opaque

  entries.last_where(entry => entry.key == key)?.value
}

// One key now has this value, or none. Every other key has what it had before.
pub spec fn is_update<K: Plain + Key, V: Plain>(
  after: [Entry<K, V>],
  before: [Entry<K, V>],
  key: K,
  value: V?,
) -> Bool {
  every other: K {
    identical(value_in(after, other), if other == key { value } else { value_in(before, other) })
  }
}

// Each key is above the one before it, so none is there twice.
pub spec fn is_in_order<K: Plain + Ordered, V: Plain>(entries: [Entry<K, V>]) -> Bool {
  every later in 0..entries.size {
    every earlier in 0..later { entries[earlier].key < entries[later].key }
  }
}

// No two entries have the same key. They may be in any order.
pub spec fn has_no_clash<K: Plain + Key, V: Plain>(entries: [Entry<K, V>]) -> Bool {
  every later in 0..entries.size {
    every earlier in 0..later { entries[earlier].key != entries[later].key }
  }
}

// Each value is in both as many times, under whatever keys.
pub spec fn has_same_values<K: Plain, V: Plain>(a: [Entry<K, V>], b: [Entry<K, V>]) -> Bool {
  every value: V {
    a.count(entry => identical(entry.value, value))
      == b.count(entry => identical(entry.value, value))
  }
}

// The spans, the fences and the signposts agree with the slots, and each segment and the whole
// array are within their density limits. It says nothing about what's in the gaps, so no claim that
// starts from it depends on that.
pub spec fn GappedMap.is_valid(self) -> Bool {
  opaque

  @is_sound([]) and @is_dense() and @shape.can_keep(@size)
}

// What a map in good order has: entries that ascend, and as many as its size says.
pub proof fn GappedMap.entries_ascend(self) {
  require @is_valid()
  claim is_in_order(@entries()) and @entries().size == @size

  @window_in_order([], 0, @spans.size)
  @count_window([], 0, @spans.size)
}

// After an edit that added a key or removed one, the array has only been resized if it was outside
// its limits. Otherwise all that has changed is in the smallest window around that key's segment
// that meets its limit: the upper one if the map has grown, and the lower one if it has shrunk.
pub spec fn GappedMap.is_local_edit(self, before: GappedMap<K, V>, key: K) -> Bool {
  if before.slots.is_empty() or not before.shape.can_keep(@size) { return true }
  strain: Strain = if @size > before.size { :crowded } else { :sparse }
  @shape == before.shape and every segment in 0..before.spans.size {
    not is_home(before.fences.keys(), segment, key) or every other in 0..before.spans.size {
      @has_segment_of(before, other)
        or density.is_in_smallest(before.spans, @shape, segment, @size - before.size, strain, other)
    }
  }
}

// The same for several arrivals, which the spans have counted: each may change its own window.
spec fn GappedMap.is_local_merge(
  self,
  counted: GappedMap<K, V>,
  arrivals: [Arrival<Entry<K, V>>],
) -> Bool {
  @shape == counted.shape and every other in 0..counted.spans.size {
    @has_segment_of(counted, other) or any arrival in arrivals {
      density.is_in_smallest(counted.spans, @shape, arrival.segment, 0, :crowded, other)
    }
  }
}

pub spec fn is_within<K: Plain + Ordered>(key: K, low: RangeEnd<K>, high: RangeEnd<K>) -> Bool {
  is_past_low = match low {
    :inclusive(end) => key >= end
    :exclusive(end) => key > end
    :open => true
  }

  is_past_low and match high {
    :inclusive(end) => key <= end
    :exclusive(end) => key < end
    :open => true
  }
}

// Just the chosen entries have gone. The array is as it would be if they had all left their
// segments first, and it had then been put right.
pub spec fn GappedMap.has_removed(
  self,
  before: GappedMap<K, V>,
  goes: fn(Entry<K, V>) -> Bool,
) -> Bool {
  @is_valid()
    and identical(@entries(), before.entries().filter(entry => not goes(entry)))
    and any thinned: GappedMap<K, V> { thinned.is_thinned(before, goes) and @is_put_right(thinned) }
}

// Each segment has closed up without its chosen entries, and is untouched if it had none.
spec fn GappedMap.is_thinned(self, before: GappedMap<K, V>, goes: fn(Entry<K, V>) -> Bool) -> Bool {
  @is_sound([])
    and @shape == before.shape
    and @spans.size == before.spans.size
    and every segment in 0..@spans.size {
      had = row(before.slots, before.spans[segment], [])
      identical(row(@slots, @spans[segment], []), had.filter(entry => not goes(entry)))
        and (had.any(goes) or @has_segment_of(before, segment))
    }
}

// This has the entries of a map that had just lost some. Unless that one was too empty, all that
// has changed is in the smallest windows around the segments that it had under their lower limit.
spec fn GappedMap.is_put_right(self, thinned: GappedMap<K, V>) -> Bool {
  identical(@entries(), thinned.entries())
    and (thinned.shape.is_too_empty(thinned.size) or @is_local_respread(thinned))
}

spec fn GappedMap.is_local_respread(self, thinned: GappedMap<K, V>) -> Bool {
  @shape == thinned.shape and every other in 0..thinned.spans.size {
    @has_segment_of(thinned, other) or any segment in 0..thinned.spans.size {
      density.is_strained(thinned.spans, @shape, segment, :sparse)
        and density.is_in_smallest(thinned.spans, @shape, segment, 0, :sparse, other)
    }
  }
}

// This has just the wanted entries. If they were already in order, each is in the slot that it had.
pub spec fn GappedMap.has_rekeyed(self, before: GappedMap<K, V>, wanted: [Entry<K, V>]) -> Bool {
  @is_valid()
    and is_permutation(@entries(), wanted)
    and (not is_in_order(wanted)
      or (identical(@entries(), wanted)
        and @spans == before.spans
        and @capacity() == before.capacity()
        and @moves == before.moves))
}

// A segment's span and all of its slots, gaps included, are as they were.
spec fn GappedMap.has_segment_of(self, before: GappedMap<K, V>, segment: Int) -> Bool {
  opaque

  @spans.get(segment) == before.spans.get(segment)
    and @slots.size == before.slots.size
    and every slot in 0..@slots.size {
      not segment * before.shape.width <= slot < (segment + 1) * before.shape.width
        or identical(@slots[slot], before.slots[slot])
    }
}

// The spans, the fences and the signposts agree with the slots. Unlike `is_valid`, this leaves out
// the density limits, and lets the spans count arrivals that aren't in the slots yet. So it also
// holds in the middle of an edit.
spec fn GappedMap.is_sound(self, arrivals: [Arrival<Entry<K, V>>]) -> Bool {
  @has_its_parts()
    and @size == @spans.sum(span => span.size())
    and is_by_segment(arrivals, 0, @spans.size)
    and @is_sound_in(arrivals, 0, @spans.size)
}

spec fn GappedMap.is_sound_in(
  self,
  arrivals: [Arrival<Entry<K, V>>],
  first: Int,
  end: Int,
) -> Bool {
  0 <= first <= end <= @spans.size
    and @fences.is_valid(@spans.size)
    and is_ascending(@fences.keys())
    and every segment in first..end { @is_sound_at(segment, arriving(arrivals, segment)) }
}

spec fn GappedMap.is_dense(self) -> Bool {
  @shape.height == 0 or every span in @spans { span.size() >= @shape.fewest_in_segment() }
}

spec fn GappedMap.has_its_parts(self) -> Bool {
  @has_its_index()
    and if @slots.is_empty() {
      @shape.height == 0
    } else {
      @slots.size == @spans.size * @shape.width
        and @signposts.size == @slots.size / block_slots + 16
    }
}

spec fn GappedMap.has_its_index(self) -> Bool {
  @shape.is_regular()
    and @spans.size == 1 << @shape.height
    and @fences.is_valid(@spans.size)
    and @mover.is_idle()
}

// A segment's span is inside it, its keys are in order and between its fences, and its signposts
// are up to date. `own` is the arrivals that it's waiting for.
spec fn GappedMap.is_sound_at(self, segment: Int, own: [Arrival<Entry<K, V>>]) -> Bool {
  opaque

  span = @spans.get(segment) else return false
  span.fits(@shape.width, segment, own.size)
    and can_merge(@slots, span.start, span.end - own.size, own)
    and is_in_order(row(@slots, span, own))
    and @are_home(row(@slots, span, own), segment, segment + 1)
    and @has_signposts(span.start, span.end - own.size)
}

// Whether all these entries belong in the segments from `first` up to `end`.
spec fn GappedMap.are_home(self, entries: [Entry<K, V>], first: Int, end: Int) -> Bool {
  fences = @fences.keys()
  every entry in entries {
    (not 1 <= first < fences.size or fences[first] <= entry.key)
      and (not 1 <= end < fences.size or entry.key < fences[end])
  }
}

spec fn GappedMap.has_signposts(self, start: Int, end: Int) -> Bool {
  0 <= start
    and end <= @slots.size
    and every block in start.ceil_div(block_slots)..end.ceil_div(block_slots) {
      block < @signposts.size and @signposts[block] == @slots[block * block_slots].key
    }
}

// Whether this is where a key is or would go: in the segment that its fences give it, after just
// the keys that are below it.
spec fn GappedMap.is_place(self, at: Position, key: K) -> Bool {
  span = @spans.get(at.segment) else return false
  is_home(@fences.keys(), at.segment, key) and @is_slot(span, at.slot, key)
}

spec fn GappedMap.is_slot(self, span: Span, slot: Int, key: K) -> Bool {
  span.start <= slot <= span.end <= @slots.size
    and every other in span.start..span.end { (@slots[other].key < key) == (other < slot) }
}

// Whether a key's slot is in the block that starts here, or just after it.
spec fn GappedMap.is_block(self, span: Span, block: Int, key: K) -> Bool {
  block % block_slots == 0
    and span.start - block_slots < block < span.end <= @slots.size
    and (block <= span.start or @slots[block].key <= key)
    and (block + block_slots >= span.end or key < @slots[block + block_slots].key)
}

// The keys in the slots from `start` up to `end` ascend.
spec fn GappedMap.ascends_in(self, start: Int, end: Int) -> Bool {
  0 <= start <= end <= @slots.size and every later in start..end {
    every earlier in start..later { @slots[earlier].key < @slots[later].key }
  }
}

// The entries of the segments from `first` up to `end`, with the arrivals among them.
spec fn GappedMap.stretch(
  self,
  arrivals: [Arrival<Entry<K, V>>],
  first: Int,
  end: Int,
) -> [Entry<K, V>] {
  if 0 <= first <= end <= @spans.size {
    gathered(@slots, first, @spans[first..end], arrivals)
  } else {
    []
  }
}

// No slot, span, signpost or fence has changed, except in the segments from `first` up to `end`.
spec fn GappedMap.differs_only_in(self, before: GappedMap<K, V>, first: Int, end: Int) -> Bool {
  width = @shape.width
  @shape == before.shape
    and is_same_outside(before.slots, @slots, first * width, end * width)
    and is_same_outside(before.spans, @spans, first, end)
    and is_same_outside(
      before.signposts,
      @signposts,
      first * width / block_slots,
      end * width / block_slots,
    )
    and is_same_outside(before.fences.keys(), @fences.keys(), first + 1, end)
}
