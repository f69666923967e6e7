// Storing many entries in one call.
//
// The batch is sorted and searched, and its new keys are then placed together (insertion.stet).

part of gapped

// How many keys ahead a batch fetches.
const batch_lookahead = 8

// Stores entries that may be in any order, and returns how many of their keys were new. If a key is
// repeated, its last value wins. New entries are merged in together, so a stretch that gets many of
// them isn't shifted and respread again for each.
pub fn GappedMap.put_all(edit self, take batch: List<Entry<K, V>>) -> ignorable Size {
  spec was_valid = (old self).is_valid()
  claim if was_valid { result == @size - old @size }
  claim if was_valid {
    every key: K {
      identical(
        value_in(@entries(), key),
        value_in(batch, key) else value_in((old self).entries(), key),
      )
    }
  }

  sort_by_key(edit batch)
  var arrivals = @find_blocks(batch)
  if @size > 0 { @find_slots(edit arrivals) }
  @insert(arrivals)
  arrivals.size
}

// The sort is stable, so each key's last value is still its last.
inline fn sort_by_key<K: Plain + Key + Ordered, V: Plain>(edit batch: [Entry<K, V>]) {
  claim is_by_key(batch) and is_permutation(batch, old batch)
  claim every key: K { identical(value_in(batch, key), value_in(old batch, key)) }

  if batch.is_sorted_by(entry => entry.key) { return }
  batch.sort_by(entry => entry.key)
  prove every key: K { identical(value_in(batch, key), value_in(old batch, key)) } by {
    last_stays_last(batch, old batch, key)
  }
}

// A batch is searched a step at a time, so that many keys wait for memory together. This is the
// first step. It keeps each key's last entry, and gives it the first slot of its block.
simd fn GappedMap.find_blocks(self, batch: [Entry<K, V>]) -> List<Arrival<Entry<K, V>>> {
  spec is_sound = @is_valid() and is_by_key(batch)

  claim if is_sound {
    every key: K { identical(new_value(result, key), value_in(batch, key)) }
  }

  claim if is_sound {
    if @size == 0 { @can_add(result) } else { @are_in_blocks(result) }
  }

  simd512.enable()
  proof if is_sound { @open_segment(0) }

  var arrivals = List<Arrival<Entry<K, V>>>(), segment: Size = 0
  arrivals.reserve_exact(batch.size)
  for index, entry in batch {
    invariant if is_sound { keys_ascend(arrivals) }
    invariant if is_sound {
      every arrival in arrivals {
        @is_in_segment(arrival)
          and arrival.slot == @spans[0].start
          and (index == batch.size or arrival.item.key < batch[index].key)
      }
    }

    invariant if is_sound {
      every key: K {
        (index < batch.size and key == batch[index].key)
          or identical(new_value(arrivals, key), value_in(batch[..index], key))
      }
    }

    // The sort is stable, so a key's last value comes last.
    if index + 1 < batch.size and batch[index + 1].key == entry.key { continue }
    if not @fences.encloses(segment, entry.key) { segment = @fences.segment_of(entry.key) }
    arrivals.push(Arrival { segment, slot: @spans[0].start, item: entry })
  }

  if @size == 0 { return arrivals }
  spec placed = arrivals
  for index in 0..arrivals.size {
    invariant if is_sound {
      every done in 0..index { @is_in_block(arrivals[done]) }
    }

    if arrivals.get(index + 2 * batch_lookahead) is some(later) { @fetch_signposts(later.segment) }
    edit arrival = arrivals[index]
    arrival.slot = @block_in(arrival.segment, arrival.item.key)
  }

  prove every key: K { identical(new_value(arrivals, key), new_value(placed, key)) }

  arrivals
}

// Gives each arrival its own slot. If its key is already there, it's stored and dropped instead.
simd fn GappedMap.find_slots(edit self, edit arrivals: List<Arrival<Entry<K, V>>>) {
  spec was_ready = (old self).is_valid() and (old self).are_in_blocks(old arrivals)
  claim @size == old @size and @shape == old @shape and @slots.size == old @slots.size
  claim if was_ready { @is_valid() and @can_add(arrivals) }
  claim if was_ready { @will_match(arrivals, old self, old arrivals) }

  var kept = 0
  for index in 0..arrivals.size {
    invariant identical(arrivals[index..], (old arrivals)[index..])
    invariant if was_ready { @is_valid() and (old self).can_add(arrivals[..kept]) }
    invariant if was_ready and index < arrivals.size {
      every arrival in arrivals[..kept] { arrival.item.key < arrivals[index].item.key }
    }

    invariant if was_ready {
      @will_match(arrivals[..kept], old self, (old arrivals)[..index])
    }

    if arrivals.get(index + batch_lookahead) is some(later) {
      fetch(@slots, later.slot, block_slots)
    }

    spec before = self
    arrival = arrivals[index]
    proof if was_ready {
      prove (old self).is_in_block(arrival)
      @open_segment(arrival.segment)
    }

    slot = @slot_in(@spans[arrival.segment], arrival.slot, arrival.item.key)
    if @is_at(Position { segment: arrival.segment, slot }, arrival.item.key) {
      @slots[slot].value = arrival.item.value
      proof if was_ready {
        @replaced(
          before,
          Position { segment: arrival.segment, slot },
          arrival.item.key,
          arrival.item.value,
        )
      }
    } else {
      arrivals[kept] = Arrival { ..arrival, slot }
      kept += 1
    }
  }

  arrivals.truncate(kept)
}

// Adds entries whose keys are new, and in order.
fn GappedMap.insert(edit self, arrivals: [Arrival<Entry<K, V>>]) {
  spec was_ready = (old self).is_valid() and (old self).can_add(arrivals)
  claim if (old self).is_compact() { @is_compact() }
  claim @size == old @size + arrivals.size
  claim if was_ready { @is_valid() and @will_match([], old self, arrivals) }

  if arrivals.is_empty() { return }
  proof if was_ready { @in_segment_order(arrivals) }
  @size += arrivals.size
  @clusters.advance(arrivals.size)
  var rest = arrivals
  while not rest.is_empty() {
    spec done = arrivals.size - rest.size

    // The spans have counted just the arrivals that it has passed.
    invariant if was_ready { @has_counted(old self, arrivals[..done]) }

    spec before = self
    count = count_before(rest, rest[0].segment + 1)
    @count_in(rest[count - 1], count, arrivals.size)
    proof if was_ready { @counted_more(before, old self, arrivals, done, count) }
    rest = rest[count..]
  }

  proof if was_ready { @counted(old self, arrivals) }
  @place(arrivals)
}
