// Rules that take several calls to state. Each function makes those calls as a user would, and
// exists only to be proved.

part of gapped

// Editing a value through `get` changes just that key's value, and leaves the map in good order.
internal fn overwrite<K: Plain + Key + Ordered, V: Plain>(
  edit map: GappedMap<K, V>,
  key: K,
  value: V,
) {
  spec was_valid = (old map).is_valid()
  spec before = (old map).entries()
  claim if was_valid {
    map.is_valid() and map.is_compact() == (old map).is_compact()
  }

  claim if was_valid {
    is_update(map.entries(), before, key, if value_in(before, key) is none { none } else { value })
  }

  at = map.locate(key)
  proof if was_valid { map.value_at_place(at, key) }
  if edit map.get(key) is some(stored) { stored = value }
  proof if was_valid and (old map).has_key_at(at, key) { map.replaced(old map, at, key, value) }
}

// A loop over a range gets just the entries whose keys are in it, each once and in order.
internal fn read_range<K: Plain + Key + Ordered, V: Plain>(
  map: GappedMap<K, V>,
  low: K,
  high: K,
) -> List<Entry<K, V>> {
  spec wanted = map.entries().filter(entry => entry.key >= low).filter(entry => entry.key < high)
  claim if map.is_valid() { identical(result, wanted) and is_in_order(result) }

  proof if map.is_valid() { map.entries_ascend() }
  var read = List<Entry<K, V>>()
  for entry in map.scan().at_least(low).less_than(high) {
    invariant if map.is_valid() {
      _rest.is_valid() and identical(read + _rest.remaining(), wanted)
    }

    read.push(entry)
  }

  read
}

// A batch leaves the same entries as putting them one at a time does.
internal fn put_both_ways<K: Plain + Key + Ordered, V: Plain>(
  edit together: GappedMap<K, V>,
  edit singly: GappedMap<K, V>,
  batch: [Entry<K, V>],
) {
  spec before = (old together).entries()
  spec were_same = (old together).is_valid()
    and (old singly).is_valid()
    and identical((old singly).entries(), before)
  claim if were_same { identical(together.entries(), singly.entries()) }

  together.put_all(batch.list())
  for index, entry in batch {
    invariant if were_same { singly.is_valid() }
    invariant if were_same {
      every key: K {
        identical(
          value_in(singly.entries(), key),
          value_in(batch[..index], key) else value_in(before, key),
        )
      }
    }

    proof value_after_one_more(batch, index)
    singly.put(entry.key, entry.value)
  }

  proof if were_same {
    together.entries_ascend()
    same_values(together.entries(), singly.entries())
  }
}

// Removing a batch leaves the same entries as removing its keys one at a time does. The other two
// ways to remove many claim the same `has_removed`, so they match that too.
internal fn remove_both_ways<K: Plain + Key + Ordered, V: Plain>(
  edit together: GappedMap<K, V>,
  edit singly: GappedMap<K, V>,
  keys: [K],
) {
  spec before = (old together).entries()
  spec were_same = (old together).is_valid()
    and (old singly).is_valid()
    and identical((old singly).entries(), before)
  claim if were_same { identical(together.entries(), singly.entries()) }

  together.remove_all(keys.list())
  for index, key in keys {
    invariant if were_same { singly.is_valid() }
    invariant if were_same {
      every other: K {
        identical(
          value_in(singly.entries(), other),
          if keys[..index].has(other) { none } else { value_in(before, other) },
        )
      }
    }

    singly.remove(key)
  }

  proof if were_same {
    together.entries_ascend()
    prove every key: K {
      identical(value_in(together.entries(), key), value_in(singly.entries(), key))
    } by {
      value_without(before, keys, key)
    }

    same_values(together.entries(), singly.entries())
  }
}
