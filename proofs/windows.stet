// Why moving entries, within a segment or across a window, keeps them all and leaves the map sound.

part of gapped

// The signposts of the slots that were written are up to date, and the others are as they were.
spec fn GappedMap.has_marked(self, before: [K], written: Span) -> Bool {
  @signposts.size == before.size and every block in 0..before.size {
    if written.start <= block * block_slots < written.end {
      block * block_slots < @slots.size and @signposts[block] == @slots[block * block_slots].key
    } else {
      @signposts[block] == before[block]
    }
  }
}

// A segment is sound whatever happens to the rest of the map, and to its own gaps.
proof fn GappedMap.keeps_segment(
  self,
  before: GappedMap<K, V>,
  segment: Int,
  own: [Arrival<Entry<K, V>>],
) {
  require 0 <= segment < min(@spans.size, before.spans.size), before.is_sound_at(segment, own)
  require @spans[segment] == before.spans[segment], @shape == before.shape
  require every slot in 0..before.slots.size {
    not segment * @shape.width <= slot < (segment + 1) * @shape.width
      or (slot < @slots.size and identical(@slots[slot], before.slots[slot]))
  }

  require min(before.slots.size, (segment + 1) * @shape.width) <= @slots.size
  require @signposts.size == before.signposts.size
  require every block in 0..@signposts.size {
    not segment * @shape.width <= block * block_slots < (segment + 1) * @shape.width
      or @signposts[block] == before.signposts[block]
  }

  require @fences.keys().size == before.fences.keys().size
  require every other in segment..min(segment + 2, @fences.keys().size) {
    @fences.keys()[other] == before.fences.keys()[other]
  }

  claim @is_sound_at(segment, own)
  claim identical(row(@slots, @spans[segment], own), row(before.slots, @spans[segment], own))

  segments.merge_is_local(
    before.slots,
    @slots,
    @spans[segment].start,
    @spans[segment].end - own.size,
    own,
  )
}

// Nor does it matter how many slots follow the last segment, or what the other fields hold.
proof fn GappedMap.keeps_all(self, before: GappedMap<K, V>, arrivals: [Arrival<Entry<K, V>>]) {
  require before.is_sound_in(arrivals, 0, before.spans.size)
  require @spans == before.spans, @shape == before.shape
  require identical(@signposts, before.signposts), identical(@fences, before.fences)
  require min(before.slots.size, @spans.size * @shape.width) <= @slots.size
  require every slot in 0..min(@slots.size, before.slots.size) {
    identical(@slots[slot], before.slots[slot])
  }

  claim @is_sound_in(arrivals, 0, @spans.size)
  claim identical(
    gathered(@slots, 0, @spans, arrivals),
    gathered(before.slots, 0, @spans, arrivals),
  )

  prove every segment in 0..@spans.size {
    own = arriving(arrivals, segment)
    @is_sound_at(segment, own)
      and identical(row(@slots, @spans[segment], own), row(before.slots, @spans[segment], own))
  } by {
    scaling_keeps_order(segment, @spans.size, @shape.width)
  }
}

// A change to one window leaves the segments on both sides of it sound, and with the same entries.
proof fn GappedMap.keeps_outside(
  self,
  before: GappedMap<K, V>,
  arrivals: [Arrival<Entry<K, V>>],
  rest: [Arrival<Entry<K, V>>],
  first: Int,
  end: Int,
) {
  require before.is_sound(arrivals),
    0 <= first <= end <= before.spans.size,
    @differs_only_in(before, first, end)
  require every segment in 0..@spans.size {
    first <= segment < end or identical(arriving(rest, segment), arriving(arrivals, segment))
  }

  claim every segment in 0..@spans.size {
    first <= segment < end or @is_sound_at(segment, arriving(rest, segment))
  }

  claim identical(
    gathered(before.slots, 0, before.spans, arrivals),
    @stretch(rest, 0, first)
      + before.stretch(arrivals, first, end)
      + @stretch(rest, end, @spans.size),
  )

  prove every segment in 0..@spans.size {
    own = arriving(arrivals, segment)
    if not first <= segment < end {
      @is_sound_at(segment, own)
        and identical(
          row(@slots, @spans[segment], own),
          row(before.slots, before.spans[segment], own),
        )
    }
  } by {
    @keeps_segment(before, segment, arriving(arrivals, segment))
  }

  moves.same_rows(
    end,
    @slots,
    @spans[end..@spans.size],
    rest,
    before.slots,
    before.spans[end..@spans.size],
    arrivals,
  )
  before.around_window(arrivals, first, end)
}

// A window has taken in its arrivals, and has lost nothing. The rest of the map is as it was.
spec fn GappedMap.has_settled(
  self,
  before: GappedMap<K, V>,
  arrivals: [Arrival<Entry<K, V>>],
  first: Int,
  end: Int,
) -> Bool {
  @has_its_index()
    and @size == before.size
    and @differs_only_in(before, first, end)
    and @is_sound_in([], first, end)
    and identical(@stretch([], first, end), before.stretch(arrivals, first, end))
    and (@shape.height == 0
      or every segment in first..end { @spans[segment].size() >= @shape.fewest_in_segment() })
}

// Then the map is only waiting for the later arrivals.
proof fn GappedMap.settled(
  self,
  before: GappedMap<K, V>,
  arrivals: [Arrival<Entry<K, V>>],
  count: Int,
  first: Int,
  end: Int,
) {
  require before.is_sound(arrivals),
    is_cut_at(arrivals, end, count),
    is_by_segment(arrivals, first, before.spans.size)
  require @has_settled(before, arrivals[..count], first, end)
  claim @is_sound(arrivals[count..])
  claim identical(
    gathered(@slots, 0, @spans, arrivals[count..]),
    gathered(before.slots, 0, before.spans, arrivals),
  )

  rest = arrivals[count..]
  prove every segment in 0..@spans.size {
    identical(
      arriving(rest, segment),
      if first <= segment < end { [] } else { arriving(arrivals, segment) },
    )
      and (segment >= end
        or identical(arriving(arrivals[..count], segment), arriving(arrivals, segment)))
  } by {
    moves.cut_arrivals(arrivals, end, count, segment)
  }

  @keeps_outside(before, arrivals, rest, first, end)
  @around_window(rest, first, end)
  moves.same_rows(first, @slots, @spans[first..end], rest, @slots, @spans[first..end], [])
  moves.same_rows(
    first,
    before.slots,
    before.spans[first..end],
    arrivals,
    before.slots,
    before.spans[first..end],
    arrivals[..count],
  )
  @count_window(rest, 0, @spans.size)
  before.count_window(arrivals, 0, @spans.size)
}

// One segment's slots, span and signposts have been edited. It was waiting for this many arrivals.
spec fn GappedMap.has_edited(
  self,
  before: GappedMap<K, V>,
  segment: Int,
  waiting: Int,
  written: Span,
) -> Bool {
  0 <= segment < before.spans.size
    and @shape == before.shape
    and identical(@fences, before.fences)
    and @mover.is_idle()
    and is_same_outside(before.spans, @spans, segment, segment + 1)
    and @spans[segment].fits(@shape.width, segment, 0)
    and segments.wrote_only(
      before.slots,
      @slots,
      before.spans[segment].start,
      before.spans[segment].end - waiting,
      @spans[segment],
      written,
    )
    and @has_marked(before.signposts, written)
}

proof fn GappedMap.edited(
  self,
  before: GappedMap<K, V>,
  segment: Int,
  own: [Arrival<Entry<K, V>>],
  written: Span,
) {
  require before.has_its_parts(),
    before.is_sound_at(segment, own),
    @has_edited(before, segment, own.size, written)
  claim @differs_only_in(before, segment, segment + 1)
  claim @has_signposts(@spans[segment].start, @spans[segment].end)
}

proof fn GappedMap.can_merge_first(self, arrivals: [Arrival<Entry<K, V>>], count: Int) {
  require @is_sound(arrivals), not @slots.is_empty(), not arrivals.is_empty()
  require is_cut_at(arrivals, arrivals[0].segment + 1, count),
    @spans[arrivals[0].segment].size() <= @shape.width
  claim identical(arriving(arrivals, arrivals[0].segment), arrivals[..count])
  claim segments.has_room(@slots, @shape.width, @spans[arrivals[0].segment], arrivals[..count])
  claim count != 1 or identical(arrivals[..count], [arrivals[0]])

  segment = arrivals[0].segment
  moves.arriving_run(arrivals, segment, 0)
}

// The first `count` arrivals have been merged into their segment.
proof fn GappedMap.merged_first(
  self,
  before: GappedMap<K, V>,
  arrivals: [Arrival<Entry<K, V>>],
  count: Int,
  written: Span,
) {
  spec segment = arrivals[0].segment

  require not arrivals.is_empty(),
    before.is_sound(arrivals),
    before.is_dense(),
    is_cut_at(arrivals, segment + 1, count)
  require identical(arriving(arrivals, segment), arrivals[..count])
  require @size == before.size,
    @has_edited(before, segment, count, written),
    @spans[segment].size() == before.spans[segment].size()
  require identical(
    @slots[@spans[segment].start..@spans[segment].end],
    row(before.slots, before.spans[segment], arrivals[..count]),
  )

  claim @is_sound(arrivals[count..])
    and @is_dense()
    and @differs_only_in(before, segment, segment + 1)
  claim identical(
    gathered(@slots, 0, @spans, arrivals[count..]),
    gathered(before.slots, 0, before.spans, arrivals),
  )

  own = arrivals[..count]
  @edited(before, segment, own, written)
  prove identical(row(@slots, @spans[segment], []), row(before.slots, before.spans[segment], own))
  moves.cut_arrivals(arrivals, segment + 1, count, segment)
  @settled(before, arrivals, count, segment, segment + 1)
}

// Whether a plan for this many entries can keep each segment within its limits.
spec fn can_plan(shape: Shape, level: Int, total: Int) -> Bool {
  if shape.height == 0 {
    level == 0 and 0 <= total <= shape.width
  } else {
    shape.can_spread(level, total)
  }
}

spec fn suits(shape: Shape, size: Int) -> Bool {
  shape.is_regular() and shape.can_keep(size) and can_plan(shape, shape.height, size)
}

spec fn GappedMap.can_respread(self, window: Window, arrivals: [Arrival<Entry<K, V>>]) -> Bool {
  @has_its_parts()
    and @shape.height >= 1
    and @is_sound_in(arrivals, window.first, window.end())
    and is_by_segment(arrivals, window.first, window.end())
    and @shape.can_spread(window.level, density.total_in(@spans, window))
}

spec fn GappedMap.can_reshape(self, shape: Shape, arrivals: [Arrival<Entry<K, V>>]) -> Bool {
  @has_its_index()
    and @is_sound_in(arrivals, 0, @spans.size)
    and is_by_segment(arrivals, 0, @spans.size)
    and suits(shape, @spans.sum(span => span.size()))
    and shape.capacity() <= @slots.size
}

proof fn GappedMap.can_respread_crowded(
  self,
  arrivals: [Arrival<Entry<K, V>>],
  count: Int,
  window: Window,
) {
  require @is_sound(arrivals), @is_dense(), @shape.can_keep(@size)
  require window.end() <= @spans.size,
    is_cut_at(arrivals, window.end(), count),
    is_by_segment(arrivals, window.first, @spans.size)
  require 1 <= window.level <= @shape.height, density.relieves(@spans, @shape, window, :crowded)
  claim @can_respread(window, arrivals[..count])

  prove every inside in window.first..window.end() {
    identical(arriving(arrivals[..count], inside), arriving(arrivals, inside))
  } by {
    moves.cut_arrivals(arrivals, window.end(), count, inside)
  }
}

spec fn GappedMap.can_move(self, arrivals: [Arrival<Entry<K, V>>], first: Int, end: Int) -> Bool {
  0 <= first <= end <= @spans.size
    and @mover.is_idle()
    and moves.is_layout(@slots, first, @spans[first..end], arrivals)
    and @stretch(arrivals, first, end).size == @spans[first..end].sum(span => span.size())
}

proof fn GappedMap.is_movable(self, arrivals: [Arrival<Entry<K, V>>], first: Int, end: Int) {
  require @mover.is_idle(), @is_sound_in(arrivals, first, end), is_by_segment(arrivals, first, end)
  claim @can_move(arrivals, first, end)
  claim is_in_order(@stretch(arrivals, first, end))
    and @are_home(@stretch(arrivals, first, end), first, end)

  prove every segment in first..end {
    own = arriving(arrivals, segment)
    @spans[segment].fits(@shape.width, segment, own.size)
      and can_merge(@slots, @spans[segment].start, @spans[segment].end - own.size, own)
  }

  @count_window(arrivals, first, end)
  @window_in_order(arrivals, first, end)
}

// The slots from this segment on hold the entries as the plan says, though the spans don't yet.
spec fn GappedMap.has_moved(self, first: Int, entries: [Entry<K, V>]) -> Bool {
  @plan.sum() == entries.size
    and moves.holds(@slots, first, @plan, @shape.width, entries)
    and every count in @plan {
      0 <= count <= @shape.width and (count >= @shape.fewest_in_segment() or @shape.height == 0)
    }
}

// A segment has the span that the plan gives it, and the signposts and the fence to match.
spec fn GappedMap.has_adopted(self, first: Int, segment: Int) -> Bool {
  opaque

  count = @plan.get(segment - first) else return false
  span = @spans.get(segment) else return false
  span.start == moves.centered_start(@shape.width, segment, count)
    and span.end == span.start + count
    and span.fits(@shape.width, segment, 0)
    and (span.end > @slots.size or @has_signposts(span.start, span.end))
    and (segment == first
      or (segment < @fences.keys().size
        and span.start < @slots.size
        and @fences.keys()[segment] == @slots[span.start].key))
}

// Entries that are in order, and have been laid out by the plan, leave its segments sound.
proof fn GappedMap.laid_out(self, first: Int, entries: [Entry<K, V>]) {
  spec end = first + @plan.size

  require 0 <= first < end <= @spans.size, @has_its_index(), @has_moved(first, entries)
  require every segment in first..end { @has_adopted(first, segment) }
  require is_in_order(entries), @are_home(entries, first, end)
  require every later in 1..@fences.keys().size {
    every earlier in 1..later {
      first < earlier < end
        or first < later < end
        or @fences.keys()[earlier] <= @fences.keys()[later]
    }
  }

  claim @is_sound_in([], first, end) and identical(@stretch([], first, end), entries)
  claim every segment in first..end { @spans[segment].size() == @plan[segment - first] }

  prove every segment in first..end { @is_laid_at(first, segment, entries) } by {
    @laid_at(first, segment, entries)
  }

  prove every later in first..end {
    every earlier in first..later {
      @plan[..earlier - first].sum() + @plan[earlier - first] <= @plan[..later - first].sum()
    }
  }

  prove is_ascending(@fences.keys())
  prove every segment in first..end { @is_sound_at(segment, []) } by {
    unfold @is_sound_at(segment, [])
    prove @is_laid_at(first, segment, entries)
    prove segment + 1 == end or @is_laid_at(first, segment + 1, entries)
    prove identical(
      row(@slots, @spans[segment], []),
      @slots[@spans[segment].start..@spans[segment].end],
    )
  }

  moves.gather_held(@slots, first, @plan, @shape.width, entries, @spans[first..end], @plan.size)
  prove @spans[first..end][..@plan.size] == @spans[first..end]
}

spec fn GappedMap.is_laid_at(self, first: Int, segment: Int, entries: [Entry<K, V>]) -> Bool {
  count = @plan.get(segment - first) else return false
  span = @spans.get(segment) else return false
  rank = @plan[..segment - first].sum()
  span.start == moves.centered_start(@shape.width, segment, count)
    and span.end == span.start + count
    and span.fits(@shape.width, segment, 0)
    and @has_signposts(span.start, span.end)
    and 0 <= rank <= rank + count <= entries.size
    and identical(@slots[span.start..span.end], entries[rank..rank + count])
    and (segment == first
      or (count >= 1
        and segment < @fences.keys().size
        and @fences.keys()[segment] == entries[rank].key))
}

proof fn GappedMap.laid_at(self, first: Int, segment: Int, entries: [Entry<K, V>]) {
  require 0 <= first <= segment < first + @plan.size,
    @has_its_index(),
    @has_moved(first, entries),
    @has_adopted(first, segment)
  claim @is_laid_at(first, segment, entries)
}
