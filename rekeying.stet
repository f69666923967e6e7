// Changing the keys of a range.
//
// The new keys are all worked out and checked before the map is touched, so a failure changes
// nothing. If the entries stay in the same order, each key is then overwritten in its slot.
// Otherwise the range is removed and put back.

part of gapped

// Two entries would have had this key.
pub data KeyClash<K: Plain> { key: K }

// Gives each entry of a range the key that `mapping` returns for it, and returns how many entries
// the range had. The mapping is shown each key in the range once, in ascending order. The new keys
// may be in any order, and anywhere in the map. If the mapping fails, or two entries would have the
// same key, the call fails and nothing changes.
pub fn GappedMap.change_keys<K: Plain + Key + Ordered, V: Plain, E>(
  edit self,
  low: RangeEnd<K>,
  high: RangeEnd<K>,
  mapping: fn(K) -> K fails E,
) -> ignorable Size fails E | KeyClash<K> {
  (first, end) = @ends_of(low, high)
  keys = mapped_keys(@scan_between(first, end), mapping)
  if keys.is_empty() { return 0 }

  neighbors = @neighbors(first, end)
  if ascend_between(keys, neighbors) {
    @overwrite_keys(first, end, keys)
  } else {
    var moved = with_keys(@scan_between(first, end), keys)
    sort_by_key(edit moved)
    if @first_clash(moved, neighbors) is some(key) { fail KeyClash<K> { key } }
    @remove_range(low, high)
    @put_all(moved)
  }

  keys.size
}

fn GappedMap.scan_between(self, first: Position, end: Position) -> Scan<K, V> {
  Scan { map: self, rest: first, end }
}

fn mapped_keys<K: Plain + Key + Ordered, V: Plain, E>(
  range: Scan<K, V>,
  mapping: fn(K) -> K fails E,
) -> List<K> fails E {
  var keys = List<K>()
  keys.reserve_exact(range.count())
  for entry in range { keys.push(mapping(entry.key)) }
  keys
}

// The range's values, each under its new key.
fn with_keys<K: Plain + Key + Ordered, V: Plain>(
  range: Scan<K, V>,
  keys: [K],
) -> List<Entry<K, V>> {
  var moved = List<Entry<K, V>>()
  moved.reserve_exact(keys.size)
  for entry in range { moved.push(Entry { ..entry, key: keys[moved.size] }) }
  moved
}

// The keys of the entries just outside a range. All the keys between them are the range's own.
data Neighbors<K: Plain + Ordered> { below: K?, above: K? }

fn GappedMap.neighbors(self, first: Position, end: Position) -> Neighbors<K> {
  all = @scan()
  Neighbors {
    below: @scan_between(all.rest, first).last()?.key,
    above: @scan_between(end, all.end).first()?.key,
  }
}

fn Neighbors.enclose(self, key: K) -> Bool {
  if @below is some(below) and key <= below { return false }
  not (@above is some(above) and above <= key)
}

// Whether a range's new keys leave all of the map's entries in the same order.
fn ascend_between<K: Plain + Ordered>(keys: [K], neighbors: Neighbors<K>) -> Bool {
  if not (neighbors.enclose(keys[0]) and neighbors.enclose(keys[keys.size - 1])) { return false }
  for index in 1..keys.size {
    if keys[index] <= keys[index - 1] { return false }
  }

  true
}

// Gives a range new keys that leave all the entries in order.
fn GappedMap.overwrite_keys(edit self, first: Position, end: Position, keys: [K]) {
  spec had = (old self).entries()
  spec wanted = rekeyed(had, (old self).rank(first), keys)
  spec was_ready = (old self).can_rekey(first, end, keys) and is_in_order(wanted)
  claim identical(self, GappedMap {
    ..old self,
    slots: @slots,
    signposts: @signposts,
    fences: @fences,
  })

  claim @slots.size == old @slots.size
  claim if was_ready { @is_valid() and identical(@entries(), wanted) }

  proof if was_ready {
    @shows_its_entries()
    @ranks_ascend(end, first)
  }

  var done = 0
  for segment in first.segment..end.segment + 1 {
    invariant @slots.size == old @slots.size and @signposts.size == old @signposts.size
    invariant if was_ready and segment <= end.segment {
      done == max(@first_rank(segment) - @rank(first), 0)
    }

    invariant if was_ready { @shows_between(first.segment, segment, wanted, had) }

    spec before = self
    span = @spans[segment]
    written = Span { start: max(span.start, first.slot), end: min(span.end, end.slot) }
    proof if was_ready { (old self).part_of_range(first, end, segment) }
    write_keys(edit @slots[written.start..written.end], keys[done..])
    @set_signposts(written)
    proof if was_ready {
      @overwrote_one(before, old self, first, end, keys, segment, written)
    }

    done += written.size()
  }

  spec overwritten = self
  @reset_fences(first.segment, end.segment + 1)
  proof if was_ready { @overwrote_all(overwritten, old self, first, end, keys) }
}

inline fn write_keys<K: Plain, V: Plain>(edit entries: [Entry<K, V>], keys: [K]) {
  claim every index, entry in entries {
    index < keys.size and identical(entry, Entry { ..(old entries)[index], key: keys[index] })
  }

  for index in 0..entries.size { entries[index].key = keys[index] }
}

// Call this for segments whose keys have changed. The next one's fence is reset too, since their
// keys may have passed it.
fn GappedMap.reset_fences(edit self, first: Size, end: Size) {
  spec was_ready = (old @fences).is_valid(old @spans.size)
  claim identical(self, GappedMap { ..old self, fences: @fences })
  claim if was_ready { @has_reset(old @fences, first, end + 1) }

  for segment in max(first, 1)..min(end + 1, @spans.size) {
    invariant if was_ready { @has_reset(old @fences, first, segment) }

    @fences.set(segment, @slots[@spans[segment].start].key)
  }
}

// The lowest key that's repeated among a range's new entries, which are sorted, or that belongs to
// an entry outside the range.
fn GappedMap.first_clash(self, moved: [Entry<K, V>], neighbors: Neighbors<K>) -> K? {
  for index, entry in moved {
    if index > 0 and moved[index - 1].key == entry.key { return entry.key }
    if not neighbors.enclose(entry.key) and @has(entry.key) { return entry.key }
  }

  none
}
