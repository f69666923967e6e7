// How a range of keys corresponds to a stretch of the entries.

part of gapped

spec fn RangeEnd.key(self) -> K? {
  match self {
    :inclusive(key) | :exclusive(key) => key
    :open => none
  }
}

// A range has just the entries from `first` up to `end`.
spec fn GappedMap.are_ends(
  self,
  first: Position,
  end: Position,
  low: RangeEnd<K>,
  high: RangeEnd<K>,
) -> Bool {
  @has_position(first) and @has_position(end) and every index, entry in @entries() {
    is_within(entry.key, low, high) == (@rank(first) <= index < @rank(end))
  }
}

// The entries before `first`, and those from `end` on.
spec fn GappedMap.outside(self, first: Position, end: Position) -> [Entry<K, V>] {
  @between(0, @rank(first)) + @between(@rank(end), @entries().size)
}

proof fn GappedMap.range_of_ends(
  self,
  first: Position,
  end: Position,
  low: RangeEnd<K>,
  high: RangeEnd<K>,
) {
  require @is_valid(), @are_ends(first, end, low, high)
  claim is_in_order(@entries()) and @entries().size == @size
  claim 0 <= @rank(first) <= @size and 0 <= @rank(end) <= @size
  claim identical(
    @entries().filter(entry => is_within(entry.key, low, high)),
    @between(@rank(first), @rank(end)),
  )

  claim if @rank(first) <= @rank(end) {
    identical(@entries().filter(entry => not is_within(entry.key, low, high)), @outside(first, end))
  } by {
    filter_out_stretch(
      @entries(),
      @rank(first),
      @rank(end),
      entry => not is_within(entry.key, low, high),
    )
  }

  @entries_at(first)
  filter_to_stretch(
    @entries(),
    min(@rank(first), @rank(end)),
    @rank(end),
    entry => is_within(entry.key, low, high),
  )
}

// A filter that keeps all but the entries from one rank up to another.
proof fn filter_out_stretch<K: Plain, V: Plain>(
  entries: [Entry<K, V>],
  first: Int,
  end: Int,
  keeps: fn(Entry<K, V>) -> Bool,
) {
  require 0 <= first <= end <= entries.size
  require every index, entry in entries { keeps(entry) != (first <= index < end) }
  claim identical(entries.filter(keeps), entries[..first] + entries[end..])
}
