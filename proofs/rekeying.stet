// Why changing a range's keys keeps every value, and leaves the map in good order.

part of gapped

// The entries, with these keys in place of theirs from the rank `first` on.
spec fn rekeyed<K: Plain, V: Plain>(
  entries: [Entry<K, V>],
  first: Int,
  keys: [K],
) -> [Entry<K, V>] {
  opaque

  claim result.size == entries.size
  claim every index, entry in result {
    identical(entry.value, entries[index].value)
      and identical(entry.key, keys.get(index - first) else entries[index].key)
  }

  range_list(0, entries.size).map(index => {
    Entry { ..entries[index], key: keys.get(index - first) else entries[index].key }
  })
}

// There are entries from `first` up to `end`, and a new key for each.
spec fn GappedMap.can_rekey(self, first: Position, end: Position, keys: [K]) -> Bool {
  @is_valid()
    and @has_position(first)
    and @has_position(end)
    and keys.size == @rank(end) - @rank(first)
    and keys.size > 0
}

// The number of entries before a segment.
spec fn GappedMap.first_rank(self, segment: Int) -> Int {
  if 0 <= segment <= @spans.size { @spans[..segment].sum(span => span.size()) } else { 0 }
}

// A segment has its own stretch of these entries, and the signposts to match.
spec fn GappedMap.shows(self, segment: Int, entries: [Entry<K, V>]) -> Bool {
  opaque

  span = @spans.get(segment) else return false
  rank = @first_rank(segment)
  0 <= rank <= rank + span.size() <= entries.size
    and @has_signposts(span.start, span.end)
    and every slot in span.start..span.end {
      identical(@slots[slot], entries[rank + slot - span.start])
    }
}

spec fn GappedMap.shows_between(
  self,
  first: Int,
  end: Int,
  inside: [Entry<K, V>],
  outside: [Entry<K, V>],
) -> Bool {
  every segment in 0..@spans.size {
    if first <= segment < end { @shows(segment, inside) } else { @shows(segment, outside) }
  }
}

proof fn GappedMap.shows_its_entries(self) {
  require @is_valid()
  claim every segment in 0..@spans.size { @shows(segment, @entries()) } by {
    @open_segment(segment)
    @entries_at(Position { segment, slot: @spans[segment].start })
  }
}

// The slots of a segment that are in a range are those whose ranks are.
proof fn GappedMap.part_of_range(self, first: Position, end: Position, segment: Int) {
  spec span = @spans[segment]
  spec start = max(span.start, first.slot)
  spec stop = min(span.end, end.slot)

  require @is_valid(), @has_position(first), @has_position(end), @rank(first) < @rank(end)
  require first.segment <= segment <= end.segment

  claim span.start <= start <= stop <= span.end <= @slots.size
  claim @first_rank(segment) + start - span.start == max(@first_rank(segment), @rank(first))
  claim @first_rank(segment) + stop - span.start == min(@first_rank(segment + 1), @rank(end))
  claim @first_rank(segment + 1) == @first_rank(segment) + span.size()
  claim segment == end.segment or @first_rank(segment + 1) <= @rank(end)

  @open_segment(segment)
  @ranks_ascend(first, Position { segment, slot: span.start })
  @ranks_ascend(Position { segment, slot: span.start }, end)
}

proof fn GappedMap.overwrote_one(
  self,
  before: GappedMap<K, V>,
  original: GappedMap<K, V>,
  first: Position,
  end: Position,
  keys: [K],
  segment: Int,
  written: Span,
) {
  spec had = original.entries()
  spec wanted = rekeyed(had, original.rank(first), keys)
  spec span = @spans[segment]
  spec done = max(original.first_rank(segment) - original.rank(first), 0)

  require original.can_rekey(first, end, keys), first.segment <= segment <= end.segment
  require @spans == original.spans, before.spans == original.spans
  require written.start == max(span.start, first.slot), written.end == min(span.end, end.slot)
  require before.shows_between(first.segment, segment, wanted, had)
  require is_same_outside(before.slots, @slots, written.start, written.end),
    @has_marked(before.signposts, written)
  require written.end <= @slots.size, done + written.size() <= keys.size
  require every slot in written.start..written.end {
    identical(@slots[slot], Entry { ..before.slots[slot], key: keys[done + slot - written.start] })
  }

  claim @shows_between(first.segment, segment + 1, wanted, had)

  original.part_of_range(first, end, segment)
  original.spans_ascend()
  prove @shows(segment, wanted) by {
    prove before.shows(segment, had)
    unfold before.shows(segment, had)
    unfold @shows(segment, wanted)
  }

  prove every other in 0..@spans.size {
    if other != segment and before.shows(other, had) { @shows(other, had) }
  } by {
    @still_shows(before, other, had, written)
  }

  prove every other in 0..@spans.size {
    if other != segment and before.shows(other, wanted) { @shows(other, wanted) }
  } by {
    @still_shows(before, other, wanted, written)
  }
}

proof fn GappedMap.still_shows(
  self,
  before: GappedMap<K, V>,
  segment: Int,
  entries: [Entry<K, V>],
  written: Span,
) {
  require 0 <= segment < @spans.size, @spans == before.spans, before.shows(segment, entries)
  require is_same_outside(before.slots, @slots, written.start, written.end),
    @has_marked(before.signposts, written)
  require @spans[segment].end <= written.start or written.end <= @spans[segment].start
  claim @shows(segment, entries)
}

// The fences from `first` up to `end` are their segments' first keys, and the rest are as they
// were.
spec fn GappedMap.has_reset(self, before: Fences<K>, first: Int, end: Int) -> Bool {
  @fences.is_valid(@spans.size)
    and before.is_valid(@spans.size)
    and every segment in 1..@spans.size {
      if first <= segment < end {
        @spans[segment].start < @slots.size
          and @fences.keys()[segment] == @slots[@spans[segment].start].key
      } else {
        @fences.keys()[segment] == before.keys()[segment]
      }
    }
}

// A segment's fence is above the entry before it, and not above its own first.
spec fn GappedMap.is_fenced(self, segment: Int, entries: [Entry<K, V>]) -> Bool {
  rank = @first_rank(segment)
  0 <= segment < @fences.keys().size
    and 1 <= rank < entries.size
    and entries[rank - 1].key < @fences.keys()[segment] <= entries[rank].key
}

// No segment of a map that has several is empty.
proof fn GappedMap.first_ranks_ascend(self, earlier: Int, later: Int) {
  require @is_valid(), 0 <= earlier < later <= @spans.size, @size > 0
  claim 0 <= @first_rank(earlier) < @first_rank(earlier + 1) <= @first_rank(later) <= @size
  claim @first_rank(earlier + 1) == @first_rank(earlier) + @spans[earlier].size()

  @open_segment(earlier)
  prove every segment in 0..@spans.size { @spans[segment].size() >= 0 } by {
    @open_segment(segment)
  }
}

proof fn GappedMap.fences_its_entries(self, segment: Int) {
  require @is_valid(), 1 <= segment < @spans.size
  claim @is_fenced(segment, @entries())

  @open_segment(segment)
  @open_segment(segment - 1)
  @first_ranks_ascend(segment - 1, segment)
  @entries_at(Position { segment, slot: @spans[segment].start })
  @entry_before(Position { segment, slot: @spans[segment].start })
  unfold @is_sound_at(segment, [])
  unfold @is_sound_at(segment - 1, [])
}

// The first `count` segments have the first of the entries that they show.
proof fn GappedMap.gather_shown(self, entries: [Entry<K, V>], count: Int) {
  require 0 <= count <= @spans.size, every segment in 0..count { @shows(segment, entries) }
  decreases count
  claim 0 <= @first_rank(count) <= entries.size
  claim identical(@stretch([], 0, count), entries[..@first_rank(count)])

  if count > 0 {
    @gather_shown(entries, count - 1)
    span = @spans[count - 1]
    unfold @shows(count - 1, entries)
    prove identical(row(@slots, span, []), entries[@first_rank(count - 1)..@first_rank(count)])
  }
}

// Only the keys and the index differ from a map's that was in good order.
spec fn GappedMap.has_spans_of(self, before: GappedMap<K, V>) -> Bool {
  @spans == before.spans
    and @shape == before.shape
    and @size == before.size
    and @slots.size == before.slots.size
    and @signposts.size == before.signposts.size
    and @mover.is_idle()
}

// Any entries that are in order can take the place of a map's own, if the fences suit them.
proof fn GappedMap.shows_all(self, before: GappedMap<K, V>, entries: [Entry<K, V>]) {
  require before.is_valid(), @has_spans_of(before), @fences.is_valid(@spans.size)
  require is_in_order(entries), entries.size == @size, @size > 0
  require every segment in 0..@spans.size { @shows(segment, entries) }
  require every segment in 1..@spans.size { @is_fenced(segment, entries) }
  claim @is_valid() and identical(@entries(), entries)

  unfold before.is_valid()
  @gather_shown(entries, @spans.size)
  prove every later in 1..@spans.size {
    every earlier in 1..later { @fences.keys()[earlier] <= @fences.keys()[later] }
  } by {
    before.first_ranks_ascend(earlier, later)
  }

  prove every segment in 0..@spans.size { @is_sound_at(segment, []) } by {
    before.open_segment(segment)
    before.first_ranks_ascend(segment, segment + 1)
    unfold @shows(segment, entries)
    unfold @is_sound_at(segment, [])
    prove segment == 0 or @is_fenced(segment, entries)
    prove segment + 1 == @spans.size or @is_fenced(segment + 1, entries)
    prove identical(
      row(@slots, @spans[segment], []),
      entries[@first_rank(segment)..@first_rank(segment + 1)],
    )
  }

  unfold @is_valid()
}

proof fn GappedMap.overwrote_all(
  self,
  overwritten: GappedMap<K, V>,
  original: GappedMap<K, V>,
  first: Position,
  end: Position,
  keys: [K],
) {
  spec had = original.entries()
  spec wanted = rekeyed(had, original.rank(first), keys)

  require original.can_rekey(first, end, keys), is_in_order(wanted), @has_spans_of(original)
  require overwritten.shows_between(first.segment, end.segment + 1, wanted, had)
  require identical(self, GappedMap { ..overwritten, fences: @fences })
  require @has_reset(original.fences, first.segment, end.segment + 2)

  claim @is_valid() and identical(@entries(), wanted)

  original.entries_at(first)
  original.entries_at(end)
  prove every segment in 0..@spans.size { @shows(segment, wanted) } by {
    original.open_segment(segment)
    original.ranks_ascend(Position { segment, slot: @spans[segment].start }, first)
    original.ranks_ascend(end, Position { segment, slot: @spans[segment].start })
    unfold overwritten.shows(segment, had)
    unfold overwritten.shows(segment, wanted)
    unfold @shows(segment, wanted)
  }

  prove every segment in 1..@spans.size { @is_fenced(segment, wanted) } by {
    original.open_segment(segment)
    original.fences_its_entries(segment)
    unfold @shows(segment, wanted)
    if segment < first.segment { original.first_ranks_ascend(segment, first.segment) }
    if segment > end.segment + 1 {
      original.first_ranks_ascend(end.segment, segment)
      original.first_ranks_ascend(end.segment + 1, segment)
    }
  }

  @shows_all(original, wanted)
}
