// Why an edit changes nothing outside the smallest window that meets its limit.

part of gapped

// A change to one window leaves the other segments as they were in the original.
proof fn GappedMap.spares(
  self,
  before: GappedMap<K, V>,
  original: GappedMap<K, V>,
  first: Int,
  end: Int,
) {
  require @shape == before.shape,
    @shape == original.shape,
    is_same_outside(before.spans, @spans, first, end)
  require is_same_outside(before.slots, @slots, first * @shape.width, end * @shape.width)
  claim every other in 0..@spans.size {
    first <= other < end
      or not before.has_segment_of(original, other)
      or @has_segment_of(original, other)
  }
}

// A segment that neither of two changes has touched is as it was in the original.
proof fn GappedMap.still_has_segment(
  self,
  before: GappedMap<K, V>,
  original: GappedMap<K, V>,
  segment: Int,
) {
  require before.shape == original.shape
  claim if @has_segment_of(before, segment) and before.has_segment_of(original, segment) {
    @has_segment_of(original, segment)
  }
}

proof fn GappedMap.has_one_home(self, segment: Int, key: K) {
  require @is_valid(), 0 <= segment < @spans.size, is_home(@fences.keys(), segment, key)
  claim every other in 0..@spans.size {
    other == segment or not is_home(@fences.keys(), other, key)
  }

  claim @spans.size == 1 << @shape.height
}

proof fn GappedMap.edited_one_segment(self, before: GappedMap<K, V>, segment: Size, key: K) {
  require before.is_valid(),
    segment < before.spans.size,
    is_home(before.fences.keys(), segment, key)
  require @shape == before.shape, is_same_outside(before.spans, @spans, segment, segment + 1)
  require is_same_outside(
    before.slots,
    @slots,
    segment * @shape.width,
    (segment + 1) * @shape.width,
  )
  claim @is_local_edit(before, key)

  before.has_one_home(segment, key)
}

// One removal from this segment has left `thinned`, which has then been put right.
proof fn GappedMap.put_right_around(
  self,
  thinned: GappedMap<K, V>,
  before: GappedMap<K, V>,
  segment: Size,
  key: K,
) {
  require before.is_valid(),
    segment < before.spans.size,
    is_home(before.fences.keys(), segment, key)
  require thinned.differs_only_in(before, segment, segment + 1),
    thinned.spans[segment].size() == before.spans[segment].size() - 1
  require thinned.size == before.size - 1, @size == thinned.size, @is_put_right(thinned)

  claim @is_local_edit(before, key)

  before.has_one_home(segment, key)
  thinned.spares(before, before, segment, segment + 1)
  density.totals_follow(thinned.spans, before.spans, before.shape, segment, -1)
  if before.shape.can_keep(@size) {
    // No other segment can have called for a window.
    prove every other in 0..before.spans.size {
      other == segment or not density.is_strained(thinned.spans, @shape, other, :sparse)
    }

    prove every other in 0..before.spans.size {
      @has_segment_of(thinned, other)
        or density.is_in_smallest(thinned.spans, @shape, segment, 0, :sparse, other)
    }

    prove every other in 0..before.spans.size {
      @has_segment_of(before, other)
        or density.is_in_smallest(before.spans, @shape, segment, -1, :sparse, other)
    } by {
      density.same_smallest(thinned.spans, before.spans, @shape, segment, -1, :sparse, other)
      @still_has_segment(thinned, before, other)
    }
  }
}

proof fn GappedMap.placed_one(
  self,
  counted: GappedMap<K, V>,
  before: GappedMap<K, V>,
  arrival: Arrival<Entry<K, V>>,
) {
  spec segment = arrival.segment

  require before.is_valid(), before.is_in_segment(arrival), @size == before.size + 1
  require counted.shape == before.shape,
    identical(counted.slots, before.slots),
    is_same_outside(before.spans, counted.spans, segment, segment + 1)
  require counted.spans[segment].size() == before.spans[segment].size() + 1,
    @is_local_merge(counted, [arrival])

  claim @is_local_edit(before, arrival.item.key)

  before.has_one_home(segment, arrival.item.key)
  density.totals_follow(counted.spans, before.spans, @shape, segment, 1)
  prove every other in 0..before.spans.size {
    @has_segment_of(before, other)
      or density.is_in_smallest(before.spans, @shape, segment, 1, :crowded, other)
  } by {
    density.same_smallest(counted.spans, before.spans, @shape, segment, 1, :crowded, other)
  }
}

// The arrivals before segment `done` have been placed, and the spans from there on are untouched.
spec fn GappedMap.is_local_so_far(
  self,
  counted: GappedMap<K, V>,
  arrivals: [Arrival<Entry<K, V>>],
  rest: [Arrival<Entry<K, V>>],
  done: Int,
) -> Bool {
  @is_local_merge(counted, arrivals)
    and is_same_outside(counted.spans, @spans, 0, done)
    and rest.size <= arrivals.size
    and identical(rest, arrivals[arrivals.size - rest.size..])
    and is_by_segment(rest, done, @spans.size)
}

// These windows are still to be respread, and hold each segment that the rest overfill.
spec fn GappedMap.awaits(
  self,
  windows: [Window],
  arrivals: [Arrival<Entry<K, V>>],
  rest: [Arrival<Entry<K, V>>],
  done: Int,
) -> Bool {
  density.are_apart(windows)
    and density.covers_crowding(windows, @spans, @shape, rest)
    and every window in windows {
      window.first >= done and density.is_for_a_crowded_one(window, @spans, @shape, arrivals)
    }
}

// The first `count` of the rest have been placed in this window.
proof fn GappedMap.stays_local(
  self,
  before: GappedMap<K, V>,
  counted: GappedMap<K, V>,
  arrivals: [Arrival<Entry<K, V>>],
  rest: [Arrival<Entry<K, V>>],
  done: Int,
  count: Int,
  window: Window,
) {
  require before.is_local_so_far(counted, arrivals, rest, done), done <= window.first
  require is_cut_at(rest, window.end(), count), @differs_only_in(before, window.first, window.end())
  require every other in window.first..window.end() {
    any arrival in arrivals {
      density.is_in_smallest(counted.spans, @shape, arrival.segment, 0, :crowded, other)
    }
  }

  claim @is_local_so_far(counted, arrivals, rest[count..], window.end())

  // Only this window has changed, and it's one that an arrival may change.
  @spares(before, counted, window.first, window.end())
}
