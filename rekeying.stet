// Changing the keys of a range.
//
// The new keys are all worked out and checked before the map is touched, so a failure changes
// nothing.

part of gapped

// Two entries would have had this key.
pub data KeyClash<K: Plain> { key: K }

// Gives each entry of a range the key that `mapping` returns for it, and returns how many entries
// the range had. The mapping is shown each key in the range once, in ascending order. The new keys
// may be in any order, and anywhere in the map. If the mapping fails, or two entries would have the
// same key, the call fails and nothing changes.
pub fn GappedMap.change_keys<K: Plain + Key + Ordered, V: Plain, E>(
  edit self,
  low: RangeEnd<K>,
  high: RangeEnd<K>,
  mapping: fn(K) -> K fails E,
) -> ignorable Size fails E | KeyClash<K> {
  (first, end) = @ends_of(low, high)
  keys = mapped_keys(@scan_between(first, end), mapping)
  if keys.is_empty() { return 0 }

  var moved = with_keys(@scan_between(first, end), keys)
  sort_by_key(edit moved)
  if @first_clash(moved, @neighbors(first, end)) is some(key) { fail KeyClash<K> { key } }
  @remove_range(low, high)
  @put_all(moved)
  keys.size
}

fn GappedMap.scan_between(self, first: Position, end: Position) -> Scan<K, V> {
  Scan { map: self, rest: first, end }
}

fn mapped_keys<K: Plain + Key + Ordered, V: Plain, E>(
  range: Scan<K, V>,
  mapping: fn(K) -> K fails E,
) -> List<K> fails E {
  var keys = List<K>()
  keys.reserve_exact(range.count())
  for entry in range { keys.push(mapping(entry.key)) }
  keys
}

// The range's values, each under its new key.
fn with_keys<K: Plain + Key + Ordered, V: Plain>(
  range: Scan<K, V>,
  keys: [K],
) -> List<Entry<K, V>> {
  var moved = List<Entry<K, V>>()
  moved.reserve_exact(keys.size)
  for entry in range { moved.push(Entry { ..entry, key: keys[moved.size] }) }
  moved
}

// The keys of the entries just outside a range. All the keys between them are the range's own.
data Neighbors<K: Plain + Ordered> { below: K?, above: K? }

fn GappedMap.neighbors(self, first: Position, end: Position) -> Neighbors<K> {
  all = @scan()
  Neighbors {
    below: @scan_between(all.rest, first).last()?.key,
    above: @scan_between(end, all.end).first()?.key,
  }
}

fn Neighbors.enclose(self, key: K) -> Bool {
  if @below is some(below) and key <= below { return false }
  not (@above is some(above) and above <= key)
}

// The lowest key that's repeated among a range's new entries, which are sorted, or that belongs to
// an entry outside the range.
fn GappedMap.first_clash(self, moved: [Entry<K, V>], neighbors: Neighbors<K>) -> K? {
  for index, entry in moved {
    if index > 0 and moved[index - 1].key == entry.key { return entry.key }
    if not neighbors.enclose(entry.key) and @has(entry.key) { return entry.key }
  }

  none
}
