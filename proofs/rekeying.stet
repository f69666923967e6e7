// Why changing a range's keys keeps every value, and leaves the map in good order.

part of gapped

// The entries, with these keys in place of theirs from the rank `first` on.
spec fn rekeyed<K: Plain, V: Plain>(
  entries: [Entry<K, V>],
  first: Int,
  keys: [K],
) -> [Entry<K, V>] {
  opaque

  claim result.size == entries.size
  claim every index, entry in result {
    identical(entry.value, entries[index].value)
      and identical(entry.key, keys.get(index - first) else entries[index].key)
  }

  range_list(0, entries.size).map(index => {
    Entry { ..entries[index], key: keys.get(index - first) else entries[index].key }
  })
}

// There are entries from `first` up to `end`, and a new key for each.
spec fn GappedMap.can_rekey(self, first: Position, end: Position, keys: [K]) -> Bool {
  @is_valid()
    and @has_position(first)
    and @has_position(end)
    and keys.size == @rank(end) - @rank(first)
    and keys.size > 0
}

// A segment has its own stretch of these entries, and the signposts to match.
spec fn GappedMap.shows(self, segment: Int, entries: [Entry<K, V>]) -> Bool {
  opaque

  span = @spans.get(segment) else return false
  rank = @first_rank(segment)
  0 <= rank <= rank + span.size() <= entries.size
    and @has_signposts(span.start, span.end)
    and every slot in span.start..span.end {
      identical(@slots[slot], entries[rank + slot - span.start])
    }
}

spec fn GappedMap.shows_between(
  self,
  first: Int,
  end: Int,
  inside: [Entry<K, V>],
  outside: [Entry<K, V>],
) -> Bool {
  every segment in 0..@spans.size {
    if first <= segment < end { @shows(segment, inside) } else { @shows(segment, outside) }
  }
}

proof fn GappedMap.shows_its_entries(self) {
  require @is_valid()
  claim every segment in 0..@spans.size { @shows(segment, @entries()) } by {
    @entries_at(Position { segment, slot: @spans[segment].start })
  }
}

// The slots of a segment that are in a range are those whose ranks are.
proof fn GappedMap.part_of_range(self, first: Position, end: Position, segment: Int) {
  spec span = @spans[segment]
  spec start = max(span.start, first.slot)
  spec stop = min(span.end, end.slot)

  require @is_valid(), @has_position(first), @has_position(end), @rank(first) < @rank(end)
  require first.segment <= segment <= end.segment

  claim span.start <= start <= stop <= span.end <= @slots.size
  claim @first_rank(segment) + start - span.start == max(@first_rank(segment), @rank(first))
  claim @first_rank(segment) + stop - span.start == min(@first_rank(segment + 1), @rank(end))
  claim @first_rank(segment + 1) == @first_rank(segment) + span.size()
  claim segment == end.segment or @first_rank(segment + 1) <= @rank(end)

  @ranks_ascend(first, Position { segment, slot: span.start })
  @ranks_ascend(Position { segment, slot: span.start }, end)
}

proof fn GappedMap.overwrote_one(
  self,
  before: GappedMap<K, V>,
  original: GappedMap<K, V>,
  first: Position,
  end: Position,
  keys: [K],
  segment: Int,
  written: Span,
) {
  spec had = original.entries()
  spec wanted = rekeyed(had, original.rank(first), keys)
  spec span = @spans[segment]
  spec done = max(original.first_rank(segment) - original.rank(first), 0)

  require original.can_rekey(first, end, keys), first.segment <= segment <= end.segment
  require @spans == original.spans, before.spans == original.spans
  require written.start == max(span.start, first.slot), written.end == min(span.end, end.slot)
  require before.shows_between(first.segment, segment, wanted, had)
  require is_same_outside(before.slots, @slots, written.start, written.end),
    @has_marked(before.signposts, written)
  require written.end <= @slots.size, done + written.size() <= keys.size
  require every slot in written.start..written.end {
    identical(@slots[slot], Entry { ..before.slots[slot], key: keys[done + slot - written.start] })
  }

  claim @shows_between(first.segment, segment + 1, wanted, had)

  original.spans_ascend()
  prove @shows(segment, wanted) by { prove before.shows(segment, had) }

  prove every other in 0..@spans.size {
    if other != segment and before.shows(other, had) { @shows(other, had) }
  } by {
    @still_shows(before, other, had, written)
  }
}

proof fn GappedMap.still_shows(
  self,
  before: GappedMap<K, V>,
  segment: Int,
  entries: [Entry<K, V>],
  written: Span,
) {
  require 0 <= segment < @spans.size, @spans == before.spans, before.shows(segment, entries)
  require is_same_outside(before.slots, @slots, written.start, written.end),
    @has_marked(before.signposts, written)
  require @spans[segment].end <= written.start or written.end <= @spans[segment].start
  claim @shows(segment, entries)
}

// The fences from `first` up to `end` are their segments' first keys, and the rest are as they
// were.
spec fn GappedMap.has_reset(self, before: Fences<K>, first: Int, end: Int) -> Bool {
  @fences.is_valid(@spans.size)
    and before.is_valid(@spans.size)
    and every segment in 1..@spans.size {
      if first <= segment < end {
        @spans[segment].start < @slots.size
          and @fences.keys()[segment] == @slots[@spans[segment].start].key
      } else {
        @fences.keys()[segment] == before.keys()[segment]
      }
    }
}

// A segment's fence is above the entry before it, and not above its own first.
spec fn GappedMap.is_fenced(self, segment: Int, entries: [Entry<K, V>]) -> Bool {
  rank = @first_rank(segment)
  0 <= segment < @fences.keys().size
    and 1 <= rank < entries.size
    and entries[rank - 1].key < @fences.keys()[segment] <= entries[rank].key
}

// No segment of a map that has several is empty.
proof fn GappedMap.first_ranks_ascend(self, earlier: Int, later: Int) {
  require @is_valid(), 0 <= earlier < later <= @spans.size, @size > 0
  claim 0 <= @first_rank(earlier) < @first_rank(earlier + 1) <= @first_rank(later) <= @size
  claim @first_rank(earlier + 1) == @first_rank(earlier) + @spans[earlier].size()
}

proof fn GappedMap.fences_its_entries(self, segment: Int) {
  require @is_valid(), 1 <= segment < @spans.size
  claim @is_fenced(segment, @entries())

  @open_segment(segment)
  @open_segment(segment - 1)
  @entries_at(Position { segment, slot: @spans[segment].start })
  @entry_before(Position { segment, slot: @spans[segment].start })
  unfold @is_sound_at(segment, [])
  unfold @is_sound_at(segment - 1, [])
}

// The first `count` segments have the first of the entries that they show.
proof fn GappedMap.gather_shown(self, entries: [Entry<K, V>], count: Int) {
  require 0 <= count <= @spans.size, every segment in 0..count { @shows(segment, entries) }
  decreases count
  claim 0 <= @first_rank(count) <= entries.size
  claim identical(@stretch([], 0, count), entries[..@first_rank(count)])

  if count > 0 { @gather_shown(entries, count - 1) }
}

// Only the keys and the index differ from a map's that was in good order.
spec fn GappedMap.has_spans_of(self, before: GappedMap<K, V>) -> Bool {
  @spans == before.spans
    and @shape == before.shape
    and @size == before.size
    and @slots.size == before.slots.size
    and @signposts.size == before.signposts.size
    and @mover.is_idle()
}

// Any entries that are in order can take the place of a map's own, if the fences suit them.
proof fn GappedMap.shows_all(self, before: GappedMap<K, V>, entries: [Entry<K, V>]) {
  require before.is_valid(), @has_spans_of(before), @fences.is_valid(@spans.size)
  require is_in_order(entries), entries.size == @size, @size > 0
  require every segment in 0..@spans.size { @shows(segment, entries) }
  require every segment in 1..@spans.size { @is_fenced(segment, entries) }
  claim @is_valid() and identical(@entries(), entries)

  unfold before.is_valid()
  @gather_shown(entries, @spans.size)
  prove every later in 1..@spans.size {
    every earlier in 1..later { @fences.keys()[earlier] <= @fences.keys()[later] }
  } by {
    before.first_ranks_ascend(earlier, later)
  }

  prove every segment in 0..@spans.size { @is_sound_at(segment, []) } by {
    before.open_segment(segment)
    before.first_ranks_ascend(segment, segment + 1)
    unfold @shows(segment, entries)
    unfold @is_sound_at(segment, [])
    prove segment == 0 or @is_fenced(segment, entries)
    prove segment + 1 == @spans.size or @is_fenced(segment + 1, entries)
    prove identical(
      row(@slots, @spans[segment], []),
      entries[@first_rank(segment)..@first_rank(segment + 1)],
    )
  }

  unfold @is_valid()
}

proof fn GappedMap.overwrote_all(
  self,
  overwritten: GappedMap<K, V>,
  original: GappedMap<K, V>,
  first: Position,
  end: Position,
  keys: [K],
) {
  spec had = original.entries()
  spec wanted = rekeyed(had, original.rank(first), keys)

  require original.can_rekey(first, end, keys), is_in_order(wanted), @has_spans_of(original)
  require overwritten.shows_between(first.segment, end.segment + 1, wanted, had)
  require identical(self, GappedMap { ..overwritten, fences: @fences })
  require @has_reset(original.fences, first.segment, end.segment + 2)

  claim @is_valid() and identical(@entries(), wanted)

  original.entries_at(first)
  original.entries_at(end)
  prove every segment in 0..@spans.size { @shows(segment, wanted) } by {
    original.open_segment(segment)
    original.ranks_ascend(Position { segment, slot: @spans[segment].start }, first)
    original.ranks_ascend(end, Position { segment, slot: @spans[segment].start })
    unfold overwritten.shows(segment, had)
  }

  prove every segment in 1..@spans.size { @is_fenced(segment, wanted) } by {
    original.open_segment(segment)
    original.fences_its_entries(segment)

    // A fence on either side of the range lies between two keys that haven't changed.
    if segment < first.segment { original.first_ranks_ascend(segment, first.segment) }
    if segment > end.segment + 1 { original.first_ranks_ascend(end.segment + 1, segment) }
  }

  @shows_all(original, wanted)
}

spec fn GappedMap.are_neighbors(
  self,
  neighbors: Neighbors<K>,
  first: Position,
  end: Position,
) -> Bool {
  identical(neighbors.below, @entries().get(@rank(first) - 1)?.key)
    and identical(neighbors.above, @entries().get(@rank(end))?.key)
}

spec fn is_between<K: Plain + Ordered>(key: K, neighbors: Neighbors<K>) -> Bool {
  (if neighbors.below is some(below) { below < key } else { true })
    and if neighbors.above is some(above) { key < above } else { true }
}

spec fn are_between<K: Plain + Ordered>(keys: [K], neighbors: Neighbors<K>) -> Bool {
  every later in 0..keys.size {
    is_between(keys[later], neighbors) and every earlier in 0..later { keys[earlier] < keys[later] }
  }
}

proof fn GappedMap.stays_in_order(
  self,
  first: Position,
  end: Position,
  keys: [K],
  neighbors: Neighbors<K>,
) {
  spec wanted = rekeyed(@entries(), @rank(first), keys)

  require @can_rekey(first, end, keys), @are_neighbors(neighbors, first, end)

  claim are_between(keys, neighbors) == is_in_order(wanted)

  @entries_at(first)
  @entries_at(end)
}

// The entries ascend, and none has the key of one that's beyond the neighbors.
spec fn GappedMap.can_take(self, moved: [Entry<K, V>], neighbors: Neighbors<K>) -> Bool {
  is_in_order(moved) and every entry in moved {
    is_between(entry.key, neighbors) or value_in(@entries(), entry.key) is none
  }
}

// Sorting a range's new entries shows any clash that the whole map would have.
proof fn GappedMap.clashes_alike(
  self,
  first: Position,
  end: Position,
  keys: [K],
  neighbors: Neighbors<K>,
  unsorted: [Entry<K, V>],
  sorted: [Entry<K, V>],
) {
  spec had = @entries()
  spec wanted = rekeyed(had, @rank(first), keys)

  require @can_rekey(first, end, keys), @are_neighbors(neighbors, first, end)
  require identical(unsorted, rekeyed(@between(@rank(first), @rank(end)), 0, keys))
  require is_by_key(sorted), is_permutation(sorted, unsorted)

  claim @can_take(sorted, neighbors) == has_no_clash(wanted)

  @entries_at(first)
  @entries_at(end)
  prove is_in_order(sorted) == has_no_clash(unsorted)
  prove every index, entry in had {
    is_between(entry.key, neighbors) == (@rank(first) <= index < @rank(end))
  }

  prove every index, entry in unsorted { wanted[@rank(first) + index].key == entry.key }
  prove every index in @rank(first)..@rank(end) {
    wanted[index].key == unsorted[index - @rank(first)].key
  }

  prove every entry in unsorted {
    (value_in(had, entry.key) is none) == every other in had { other.key != entry.key }
  }

  permutation_has_same_items(sorted, unsorted)
  prove if @can_take(sorted, neighbors) { has_no_clash(wanted) }
}

proof fn value_of_each<K: Plain + Key, V: Plain>(entries: [Entry<K, V>]) {
  require has_no_clash(entries)
  claim every index, entry in entries {
    value_in(entries, entry.key) is some(value) and identical(value, entry.value)
  } by {
    value_is_at(entries, index)
  }
}

// Without a clash, entries that give each key the same value are the same but for their order.
proof fn same_but_for_order<K: Plain + Key, V: Plain>(a: [Entry<K, V>], b: [Entry<K, V>]) {
  require has_no_clash(a), has_no_clash(b)
  require every key: K { identical(value_in(a, key), value_in(b, key)) }
  claim is_permutation(a, b)

  prove every entry in a + b { a.count_of(entry) == b.count_of(entry) } by {
    count_by_value(a, entry)
  }
}

proof fn count_by_value<K: Plain + Key, V: Plain>(entries: [Entry<K, V>], entry: Entry<K, V>) {
  require has_no_clash(entries)
  decreases entries.size
  claim entries.count_of(entry)
    == Int(value_in(entries, entry.key) is some(value) and identical(value, entry.value))

  if entries.last() is some(last) {
    earlier = entries[..entries.size - 1]
    count_by_value(earlier, entry)
  }
}

// The range has been removed, which left `thinned`, and then put back with its new keys.
proof fn GappedMap.put_back(
  self,
  thinned: GappedMap<K, V>,
  original: GappedMap<K, V>,
  first: Position,
  end: Position,
  keys: [K],
  moved: [Entry<K, V>],
) {
  spec wanted = rekeyed(original.entries(), original.rank(first), keys)

  require original.can_rekey(first, end, keys), @is_valid(), has_no_clash(wanted)
  require identical(
    moved,
    rekeyed(original.between(original.rank(first), original.rank(end)), 0, keys),
  )
  require identical(thinned.entries(), original.outside(first, end))
  require every key: K {
    identical(value_in(@entries(), key), value_in(moved, key) else value_in(thinned.entries(), key))
  }

  claim is_permutation(@entries(), wanted)

  original.entries_at(first)
  original.entries_at(end)
  @entries_ascend()
  below = original.entries()[..original.rank(first)]
  above = original.entries()[original.rank(end)..]
  prove identical(wanted, below + moved + above)
  prove every key: K { identical(value_in(@entries(), key), value_in(wanted, key)) } by {
    value_of_joined(below, above, key)
    value_of_joined(below, moved, key)
  }

  same_but_for_order(@entries(), wanted)
}

// A lookup finds each of the wanted entries.
proof fn GappedMap.finds_each(self, wanted: [Entry<K, V>]) {
  require @is_valid(), is_permutation(@entries(), wanted)
  claim @size == wanted.size
  claim every entry in wanted {
    value_in(@entries(), entry.key) is some(value) and identical(value, entry.value)
  }

  @entries_ascend()
}
