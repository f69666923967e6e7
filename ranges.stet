// Ranges of keys, as the calls that remove entries or change their keys take them.

part of gapped

// One end of a range of keys.
pub type RangeEnd<K: Plain> = inclusive(K) | exclusive(K) | open

// Where a range's entries start, and where they stop. If it has none, the start may be the later.
inline fn GappedMap.ends_of(self, low: RangeEnd<K>, high: RangeEnd<K>) -> (Position, Position) {
  claim if @is_valid() { @are_ends(result.0, result.1, low, high) }

  first = match low {
    :inclusive(key) => @locate(key)
    :exclusive(key) => @after(@locate(key), key)
    :open => @scan().rest
  }

  last = match high {
    :inclusive(key) => @after(@locate(key), key)
    :exclusive(key) => @locate(key)
    :open => @scan().end
  }

  proof if @is_valid() {
    @rank_of_ends()
    if low.key() is some(key) and @locate(key) returns at { @rank_of_place(at, key) }
    if high.key() is some(key) and @locate(key) returns at { @rank_of_place(at, key) }
  }

  (first, last)
}
