// Changing the keys of a range.
//
// The new keys are all worked out and checked before the map is touched, so a failure changes
// nothing. If the entries stay in the same order, each key is then overwritten in its slot.
// Otherwise the range is removed and put back.

part of gapped

// Two entries would have had this key.
pub data KeyClash<K: Plain> { key: K }

// Gives each entry of a range the key that `mapping` returns for it, and returns how many entries
// the range had. The mapping is shown each key in the range once, in ascending order. The new keys
// may be in any order, and anywhere in the map. If the mapping fails, or two entries would have the
// same key, the call fails and nothing changes.
pub fn GappedMap.change_keys<K: Plain + Key + Ordered, V: Plain, E>(
  edit self,
  low: RangeEnd<K>,
  high: RangeEnd<K>,
  mapping: fn(K) -> K fails E,
) -> ignorable Size fails E | KeyClash<K> {
  spec was_valid = (old self).is_valid()
  spec had = (old self).entries()
  spec inside = had.filter(entry => is_within(entry.key, low, high))
  spec wanted = had.map(entry => {
    if is_within(entry.key, low, high) and mapping(entry.key) returns key {
      Entry { ..entry, key }
    } else {
      entry
    }
  })

  claim if was_valid { @size == old @size }
  claim if was_valid and succeeds { result == inside.size }
  claim if fails or result == 0 { identical(self, old self) }
  claim if was_valid and succeeds { @has_rekeyed(old self, wanted) }
  claim if was_valid {
    succeeds == ((every entry in inside { mapping(entry.key) returns _ }) and has_no_clash(wanted))
  }

  // Whatever the mapping does, no value is lost or doubled, and no entry outside the range changes.
  claim if was_valid { has_same_values(@entries(), had) }
  claim if was_valid {
    every entry in had {
      is_within(entry.key, low, high)
        or (value_in(@entries(), entry.key) is some(value) and identical(value, entry.value))
    }
  }

  (first, end) = @ends_of(low, high)
  proof if was_valid {
    @range_of_ends(first, end, low, high)
    value_of_each(had)
  }

  keys = @mapped_keys(first, end, mapping)
  spec changed = rekeyed(had, @rank(first), keys)

  // From here on, the proof needs only the list of keys, and not the mapping.
  prove if was_valid { identical(wanted, changed) } by {
    // Without this step for each entry, the proof needs the longer search.
    prove every index in 0..had.size { identical(wanted[index], changed[index]) } by {
      if is_within(had[index].key, low, high) {
        prove mapping(had[index].key) returns key and key == keys[index - @rank(first)]
        prove wanted[index].key == keys[index - @rank(first)]
      } else {
        prove identical(wanted[index], had[index])
      }
    }
  }

  if keys.is_empty() { return 0 }

  @assign_keys(low, high, first, end, keys)
  proof if was_valid { @finds_each(changed) }

  keys.size
}

fn GappedMap.mapped_keys<K: Plain + Key + Ordered, V: Plain, E>(
  self,
  first: Position,
  end: Position,
  mapping: fn(K) -> K fails E,
) -> List<K> fails E {
  spec is_sound = @is_valid() and @has_position(first) and @has_position(end)
  spec start = @rank(first)
  claim if is_sound and succeeds { result.size == max(@rank(end) - start, 0) }
  claim if is_sound and succeeds {
    every index in start..start + result.size {
      mapping(@entries()[index].key) returns key and key == result[index - start]
    }
  }

  claim if is_sound and fails {
    any index in start..@rank(end) { not (mapping(@entries()[index].key) returns _) }
  }

  proof if is_sound {
    @entries_at(first)
    @entries_at(end)
  }

  range = @scan_between(first, end)
  var keys = List<K>()
  keys.reserve_exact(range.count())
  for entry in range {
    invariant if is_sound {
      _rest.is_valid()
        and keys.size <= range.remaining().size
        and identical(_rest.remaining(), range.remaining()[keys.size..])
    }

    keys.push(mapping(entry.key))
  }

  keys
}

// Gives the entries of a range these keys, in turn. `first` and `end` are the range's ends.
fn GappedMap.assign_keys(
  edit self,
  low: RangeEnd<K>,
  high: RangeEnd<K>,
  first: Position,
  end: Position,
  keys: [K],
) fails KeyClash<K> {
  spec was_ready =
    (old self).can_rekey(first, end, keys) and (old self).are_ends(first, end, low, high)
  spec wanted = rekeyed((old self).entries(), (old self).rank(first), keys)
  claim if (old self).is_compact() { @is_compact() }
  claim if fails { identical(self, old self) }
  claim if was_ready { succeeds == has_no_clash(wanted) }
  claim if was_ready and succeeds { @has_rekeyed(old self, wanted) }

  neighbors = @neighbors(first, end)
  proof if was_ready { @stays_in_order(first, end, keys, neighbors) }
  if ascend_between(keys, neighbors) {
    @overwrite_keys(first, end, keys)
    return
  }

  var moved = with_keys(@scan_between(first, end), keys)
  spec unsorted = moved
  sort_by_key(edit moved)
  proof if was_ready { @clashes_alike(first, end, keys, neighbors, unsorted, moved) }
  if @first_clash(moved, neighbors) is some(key) { fail KeyClash<K> { key } }
  @remove_range(low, high)
  spec thinned = self
  @put_all(moved)
  proof if was_ready {
    (old self).range_of_ends(first, end, low, high)
    @put_back(thinned, old self, first, end, keys, unsorted)
  }
}

// The range's values, each under its new key.
fn with_keys<K: Plain + Key + Ordered, V: Plain>(
  range: Scan<K, V>,
  keys: [K],
) -> List<Entry<K, V>> {
  spec wanted = rekeyed(range.remaining(), 0, keys)
  claim if range.is_valid() { identical(result, wanted) }

  var moved = List<Entry<K, V>>()
  moved.reserve_exact(keys.size)
  for entry in range {
    invariant if range.is_valid() {
      _rest.is_valid()
        and moved.size <= wanted.size
        and identical(_rest.remaining(), range.remaining()[moved.size..])
        and identical(moved, wanted[..moved.size])
    }

    moved.push(Entry { ..entry, key: keys[moved.size] })
  }

  moved
}

// The keys of the entries just outside a range. All the keys between them are the range's own.
data Neighbors<K: Plain + Ordered> { below: K?, above: K? }

fn GappedMap.neighbors(self, first: Position, end: Position) -> Neighbors<K> {
  claim if @is_valid() and @has_position(first) and @has_position(end) {
    @are_neighbors(result, first, end)
  }

  all = @scan()
  proof if @is_valid() and @has_position(first) and @has_position(end) {
    @rank_of_ends()
    @entries_at(first)
    @entries_at(end)
  }

  Neighbors {
    below: @scan_between(all.rest, first).last()?.key,
    above: @scan_between(end, all.end).first()?.key,
  }
}

fn Neighbors.enclose(self, key: K) -> Bool {
  if @below is some(below) and key <= below { return false }
  not (@above is some(above) and above <= key)
}

// Whether a range's new keys leave all of the map's entries in the same order.
fn ascend_between<K: Plain + Ordered>(keys: [K], neighbors: Neighbors<K>) -> Bool {
  claim result == are_between(keys, neighbors)

  if not (neighbors.enclose(keys[0]) and neighbors.enclose(keys[keys.size - 1])) { return false }
  for index in 1..keys.size {
    if keys[index] <= keys[index - 1] { return false }
  }

  true
}

// Gives a range new keys that leave all the entries in order.
fn GappedMap.overwrite_keys(edit self, first: Position, end: Position, keys: [K]) {
  spec had = (old self).entries()
  spec wanted = rekeyed(had, (old self).rank(first), keys)
  spec was_ready = (old self).can_rekey(first, end, keys) and is_in_order(wanted)
  claim identical(self, GappedMap {
    ..old self,
    slots: @slots,
    signposts: @signposts,
    fences: @fences,
  })

  claim @slots.size == old @slots.size
  claim if was_ready { @is_valid() and identical(@entries(), wanted) }

  proof if was_ready { @shows_its_entries() }

  var done = 0
  for segment in first.segment..end.segment + 1 {
    invariant if was_ready and segment <= end.segment {
      done == max(@first_rank(segment) - @rank(first), 0)
    }

    // The segments that it has passed have their new keys, and the others their old ones.
    invariant if was_ready { @shows_between(first.segment, segment, wanted, had) }

    spec before = self
    span = @spans[segment]
    written = Span { start: max(span.start, first.slot), end: min(span.end, end.slot) }
    proof if was_ready { (old self).part_of_range(first, end, segment) }
    write_keys(edit @slots[written.start..written.end], keys[done..])
    @set_signposts(written)
    proof if was_ready {
      @overwrote_one(before, old self, first, end, keys, segment, written)
    }

    done += written.size()
  }

  spec overwritten = self
  @reset_fences(first.segment, end.segment + 1)
  proof if was_ready { @overwrote_all(overwritten, old self, first, end, keys) }
}

inline fn write_keys<K: Plain, V: Plain>(edit entries: [Entry<K, V>], keys: [K]) {
  claim every index, entry in entries {
    index < keys.size and identical(entry, Entry { ..(old entries)[index], key: keys[index] })
  }

  for index in 0..entries.size { entries[index].key = keys[index] }
}

// Call this for segments whose keys have changed. The next one's fence is reset too, since their
// keys may have passed it.
fn GappedMap.reset_fences(edit self, first: Size, end: Size) {
  spec was_ready = (old @fences).is_valid(old @spans.size)
  claim identical(self, GappedMap { ..old self, fences: @fences })
  claim if was_ready { @has_reset(old @fences, first, end + 1) }

  for segment in max(first, 1)..min(end + 1, @spans.size) {
    @fences.set(segment, @slots[@spans[segment].start].key)
  }
}

// The lowest key that's repeated among a range's new entries, which are sorted, or that belongs to
// an entry outside the range.
simd fn GappedMap.first_clash(self, moved: [Entry<K, V>], neighbors: Neighbors<K>) -> K? {
  spec is_sound = @is_valid() and is_by_key(moved)
  claim if is_sound { (result is none) == @can_take(moved, neighbors) }

  var segment: Size = 0
  for index, entry in moved {
    // None of the entries that it has passed clashes.
    invariant if is_sound { @can_take(moved[..index], neighbors) }

    if index > 0 and moved[index - 1].key == entry.key { return entry.key }
    if neighbors.enclose(entry.key) { continue }
    at = @locate_from_guess(segment, entry.key)
    proof if is_sound { @value_at_place(at, entry.key) }
    if @is_at(at, entry.key) { return entry.key }
    segment = at.segment
  }

  none
}
