// How a position in the array corresponds to a rank among the entries.

part of gapped

spec fn GappedMap.has_position(self, at: Position) -> Bool {
  @spans.get(at.segment) is some(span) and span.start <= at.slot <= span.end <= @slots.size
}

// The number of entries before a segment.
spec fn GappedMap.first_rank(self, segment: Int) -> Int {
  if 0 <= segment <= @spans.size { @spans[..segment].sum(span => span.size()) } else { 0 }
}

// The number of entries before a position.
spec fn GappedMap.rank(self, at: Position) -> Int {
  span = @spans.get(at.segment) else return 0
  @first_rank(at.segment) + at.slot - span.start
}

spec fn GappedMap.between(self, first: Int, end: Int) -> [Entry<K, V>] {
  if 0 <= first <= end <= @entries().size { @entries()[first..end] } else { [] }
}

proof fn GappedMap.count_window(self, arrivals: [Arrival<Entry<K, V>>], first: Int, end: Int) {
  require @is_sound_in(arrivals, first, end)
  claim gathered(@slots, first, @spans[first..end], arrivals).size
    == @spans[first..end].sum(span => span.size())
}

// The slots of a position's segment are a stretch of the entries.
proof fn GappedMap.entries_at(self, at: Position) {
  require @is_valid(), @has_position(at)
  claim @entries().size == @size and is_in_order(@entries())
  claim 0 <= @rank(at) - (at.slot - @spans[at.segment].start)
    and @rank(at) + @spans[at.segment].end - at.slot <= @size
  claim every slot in @spans[at.segment].start..@spans[at.segment].end {
    identical(@slots[slot], @entries()[@rank(at) + slot - at.slot])
  }

  @around_window([], at.segment, at.segment + 1)
  @count_window([], 0, at.segment)
  @count_window([], 0, @spans.size)
  @window_in_order([], 0, @spans.size)
}

proof fn GappedMap.entry_before(self, at: Position) {
  require @is_valid(), @has_position(at), @rank(at) > 0
  claim @rank(at) <= @entries().size
  claim if at.slot > @spans[at.segment].start {
    identical(@slots[at.slot - 1], @entries()[@rank(at) - 1])
  } else {
    at.segment > 0
      and 0 < @spans[at.segment - 1].end <= @slots.size
      and identical(@slots[@spans[at.segment - 1].end - 1], @entries()[@rank(at) - 1])
  }

  @entries_at(at)
  if at.segment > 0 {
    @open_segment(at.segment - 1)
    @entries_at(Position { segment: at.segment - 1, slot: @spans[at.segment - 1].end })
  }
}

proof fn GappedMap.rank_of_ends(self) {
  spec last = @spans.size - 1

  require @is_valid()

  claim last >= 0
    and @spans[0].start <= @spans[0].end <= @slots.size
    and @spans[last].start <= @spans[last].end <= @slots.size
  claim @entries().size == @first_rank(last) + @spans[last].size()

  @count_window([], 0, @spans.size)
}

// A later segment has later slots and later ranks.
proof fn GappedMap.ranks_ascend(self, a: Position, b: Position) {
  require @is_valid(), @has_position(a), @has_position(b)
  claim if a.segment < b.segment {
    @spans[a.segment].end <= @spans[b.segment].start
      and @rank(a) + @spans[a.segment].end - a.slot <= @rank(b) - (b.slot - @spans[b.segment].start)
  }
}

// The entries before a key's place are just those with lower keys.
proof fn GappedMap.rank_of_place(self, at: Position, key: K) {
  require @is_valid(), @is_place(at, key)
  claim every index, entry in @entries() { (entry.key < key) == (index < @rank(at)) }
  claim every index, entry in @entries() {
    entry.key != key or (index == @rank(at) and at.slot < @spans[at.segment].end)
  }

  @open_segment(at.segment)
  @around_window([], at.segment, at.segment + 1)
  @count_window([], 0, at.segment)
  @window_in_order([], 0, at.segment)
  @window_in_order([], at.segment + 1, @spans.size)
  span = @spans[at.segment]
  prove identical(
    gathered(@slots, at.segment, @spans[at.segment..at.segment + 1], []),
    @slots[span.start..span.end],
  )
}

// A filter that keeps just the entries from one rank up to another.
proof fn filter_to_stretch<K: Plain, V: Plain>(
  entries: [Entry<K, V>],
  first: Int,
  end: Int,
  keeps: fn(Entry<K, V>) -> Bool,
) {
  require 0 <= first <= end <= entries.size
  require every index, entry in entries { keeps(entry) == (first <= index < end) }
  decreases entries.size
  claim identical(entries.filter(keeps), entries[first..end])

  if not entries.is_empty() {
    last = entries.size - 1
    filter_to_stretch(entries[..last], min(first, last), min(end, last), keeps)
  }
}

proof fn Scan.keep_from(self, at: Position, keeps: fn(Entry<K, V>) -> Bool) {
  require @is_valid(), @map.has_position(at)
  require every index, entry in @map.entries() { keeps(entry) == (index >= @map.rank(at)) }
  claim identical(
    @remaining().filter(keeps),
    @map.between(@map.rank(max(@start(), at)), @map.rank(@end)),
  )

  @map.entries_at(@start())
  @map.ranks_ascend(@start(), at)
  size = @remaining().size
  filter_to_stretch(
    @remaining(),
    min(max(@map.rank(at) - @map.rank(@start()), 0), size),
    size,
    keeps,
  )
}

proof fn Scan.keep_until(self, at: Position, keeps: fn(Entry<K, V>) -> Bool) {
  require @is_valid(), @map.has_position(at)
  require every index, entry in @map.entries() { keeps(entry) == (index < @map.rank(at)) }
  claim identical(
    @remaining().filter(keeps),
    @map.between(@map.rank(@start()), @map.rank(min(@end, at))),
  )

  @map.entries_at(@end)
  @map.ranks_ascend(@end, at)
  filter_to_stretch(
    @remaining(),
    0,
    min(max(@map.rank(at) - @map.rank(@start()), 0), @remaining().size),
    keeps,
  )
}

// The entries that are ready come first.
proof fn Scan.take_ready(self, after: Scan<K, V>, count: Int) {
  require @is_valid(), 1 <= count <= @ready.size
  require identical(after.map, @map),
    after.rest == @rest,
    after.end == @end,
    identical(after.ready, @ready[count..])
  claim after.is_valid() and identical(@remaining(), @ready[..count] + after.remaining())

  @map.entries_at(@rest)
  @map.entries_at(@end)
}
