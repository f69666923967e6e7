// A sorted map that's kept in one array with gaps, which is known as a packed memory array.
//
// The array is cut into segments of 64 to 512 slots, and each keeps its entries side by side. Most
// edits only shift entries within a segment (layout/segments.stet). When a segment gets too full or
// too empty, the smallest window around it that has an acceptable density is respread
// (layout/density.stet), with extra room where insertions have clustered (layout/clusters.stet and
// layout/spread.stet).
//
// The claims use the terms in model.stet, and their lemmas are in proofs/. Each starts from a map
// that `is_valid`, as every map is. That's a condition of the claims, and not a `proved require` or
// a claim on every value of the type, so that a program which imports this has nothing to prove.

pub module

part scan
part search
part removal
part rekeying
part respreading
part resizing
part model
part laws
part proofs/search
part proofs/scan
part proofs/windows
part proofs/edits
part proofs/batches
part proofs/locality
part proofs/removal
part proofs/rekeying

import masks
import cpu/simd512
import ./layout/clusters { Clusters }
import ./layout/density { Shape, Strain, Window, block_slots }
import ./layout/fences { Fences, is_ascending, is_home }
import ./layout/moves { Mover, arriving, gathered, is_by_segment, is_cut_at, row }
import ./layout/segments {
  Arrival, Departure, Slot, Span, can_merge, is_leaving, is_same_outside, merged, staying,
}
import ./layout/spread

// How many keys ahead a batch fetches.
const batch_lookahead = 8

pub data Entry<K: Plain, V: Plain> { key: K, value: V }

pub type GappedMap<K: Plain + Key + Ordered, V: Plain> {
  // A gap holds a stale copy of some entry, which no answer depends on. There are no slots until
  // the first insertion, since there's nothing to fill them with.
  slots: List<Entry<K, V>>,
  // How many slots the list has memory for. That's more than its size after some removals of many.
  reserved: Size = 0,
  shape: Shape,
  // Where each segment's entries are. During an insertion a span's size includes the entries that
  // are about to arrive, so for that moment it can be more than the segment holds.
  spans: List<Span>,
  fences: Fences<K>,
  // The key in the first slot of each block, unless that's a gap. There are 16 more at the end, so
  // that 16 can be read from any segment's first.
  signposts: List<K> = [],
  clusters: Clusters,
  mover: Mover,
  // Scratch space for the layout that a respread is moving to.
  plan: List<Int> = [],
  // The segments of the latest put and the latest removal. The next of each is often there too.
  put_hint: Size = 0,
  removal_hint: Size = 0,
  // The number of entries.
  pub readonly size: Size = 0,
  // How many times respreads and resizes have moved an entry, as a measure of their cost.
  pub readonly moves: Int = 0,
}
  claim every pub method except [get] {
    if (old self).is_compact() { @is_compact() }
  }
  claim every pub method except [get] {
    if (old self).is_valid() { @is_valid() }
  }

// Beyond a minimum of 64 slots, there are at most four for each entry. And there are none that the
// shape doesn't know of, since it's the shape that says when to shrink.
pub spec fn GappedMap.is_compact(self) -> Bool {
  @capacity() <= max(64, 4 * @size) and @capacity() <= @shape.capacity()
}

pub fn GappedMap.new() -> GappedMap<K, V> {
  claim result.size == 0 and result.is_compact()
  claim result.is_valid() and result.entries().is_empty()

  GappedMap {
    slots: [],
    shape: Shape.for_size(0),
    spans: [Span { start: 0, end: 0 }],
    fences: Fences.new(),
    clusters: Clusters.new(),
    mover: Mover.new(),
  }
}

pub fn GappedMap.is_empty(self) -> Bool { @size == 0 }

// The number of slots, counting the gaps. It's at most 64, or four times the size if that's more.
pub fn GappedMap.capacity(self) -> Size { @slots.size }

// Returns the value itself and not a copy, so "if edit map.get(key) is some(value)" can change it.
pub fn GappedMap.get(self, key: K) -> edit V? {
  at = @locate(key)
  if @is_at(at, key) { @slots[at.slot].value } else { none }
}

// This is `get`'s claim, since a function that lends a place can't have one.
pub proof fn GappedMap.get_finds_value(self, key: K) {
  require @is_valid()
  claim if @get(key) returns found { identical(found, value_in(@entries(), key)) }

  if @locate(key) returns at { @value_at_place(at, key) }
}

pub fn GappedMap.has(self, key: K) -> Bool {
  claim if @is_valid() { result == (value_in(@entries(), key) is not none) }

  at = @locate(key)
  proof if @is_valid() { @value_at_place(at, key) }
  @is_at(at, key)
}

// Stores a value under a key. Returns the value that it replaces, or none if the key is new.
pub fn GappedMap.put(edit self, key: K, value: V) -> ignorable V? {
  spec was_valid = (old self).is_valid()
  claim if was_valid {
    @is_valid() and identical(result, value_in((old self).entries(), key))
  }

  claim if was_valid { is_update(@entries(), (old self).entries(), key, value) }
  claim if was_valid { @is_local_edit(old self, key) }

  at = @locate_to_edit(@put_hint, key)
  proof if was_valid { @value_at_place(at, key) }
  @put_hint = at.segment
  if @is_at(at, key) {
    replaced = replace(edit @slots[at.slot].value, value)
    proof if was_valid {
      @replaced(old self, at, key, value)
      @edited_one_segment(old self, at.segment, key)
    }

    return replaced
  }

  arrival = Arrival { segment: at.segment, slot: at.slot, item: Entry { key, value } }
  @size += 1
  @clusters.advance(1)
  @count_in(arrival, 1, 1)
  spec counted = self
  proof if was_valid { @counted(old self, [arrival]) }
  if @is_too_full() or @spans[at.segment].size() > @shape.width {
    @place([arrival])
    proof if was_valid and not counted.is_too_full() { @placed_one(counted, old self, arrival) }
  } else {
    proof if was_valid { @can_merge_first([arrival], 1) }
    written = segments.insert(edit @slots, @shape.width, edit @spans[at.segment], arrival)
    @set_signposts(written)
    proof if was_valid {
      @merged_first(counted, [arrival], 1, written)
      @edited_one_segment(old self, at.segment, key)
      unfold @is_valid()
    }
  }

  none
}

// Stores entries that may be in any order, and returns how many of their keys were new. If a key is
// repeated, its last value wins. New entries are merged in together, so a stretch that gets many of
// them isn't shifted and respread again for each.
pub fn GappedMap.put_all(edit self, take batch: List<Entry<K, V>>) -> ignorable Size {
  spec was_valid = (old self).is_valid()
  claim if was_valid { result == @size - old @size }
  claim if was_valid {
    every key: K {
      identical(
        value_in(@entries(), key),
        value_in(batch, key) else value_in((old self).entries(), key),
      )
    }
  }

  sort_by_key(edit batch)
  var arrivals = @find_blocks(batch)
  if @size > 0 { @find_slots(edit arrivals) }
  @insert(arrivals)
  arrivals.size
}

// Removes a key and returns its value, or returns none if the key isn't there.
pub fn GappedMap.remove(edit self, key: K) -> ignorable V? {
  spec was_valid = (old self).is_valid()
  claim if was_valid {
    @is_valid() and identical(result, value_in((old self).entries(), key))
  }

  claim if was_valid { is_update(@entries(), (old self).entries(), key, none) }
  claim if was_valid { @is_local_edit(old self, key) }

  at = @locate_to_edit(@removal_hint, key)
  proof if was_valid { @value_at_place(at, key) }
  @removal_hint = at.segment
  proof if was_valid { @edited_one_segment(old self, at.segment, key) }
  if not @is_at(at, key) { return none }
  value = @slots[at.slot].value
  departure = Departure { segment: at.segment, start: at.slot, end: at.slot + 1 }
  @clusters.follow_departures(@spans[at.segment], [departure])
  written = segments.remove(edit @slots, edit @spans[at.segment], at.slot)
  @set_signposts(written)
  @size -= 1
  @limit_memory()
  spec thinned = self
  proof if was_valid { @removed(old self, at, key, written) }

  if @shape.is_too_empty(@size) {
    @resize(Shape.for_size(@size), [])
    @free_spare_memory()
  } else if @spans[at.segment].size() < @shape.fewest_in_segment() and @shape.height > 0 {
    window = density.smallest_window(@spans, @shape, at.segment, :sparse)
    proof if was_valid { @can_respread_sparse(window) }
    @respread(window, [])
    proof if was_valid {
      @settled(thinned, [], 0, window.first, window.end())
      density.found_smallest(thinned.spans, @shape, at.segment, :sparse, window)
      @respread_one_window(thinned, old self, at.segment, key, window)
    }
  }

  value
}

// The sort is stable, so each key's last value is still its last.
inline fn sort_by_key<K: Plain + Key + Ordered, V: Plain>(edit batch: [Entry<K, V>]) {
  claim is_by_key(batch) and is_permutation(batch, old batch)
  claim every key: K { identical(value_in(batch, key), value_in(old batch, key)) }

  if batch.is_sorted_by(entry => entry.key) { return }
  batch.sort_by(entry => entry.key)
  prove every key: K { identical(value_in(batch, key), value_in(old batch, key)) } by {
    last_stays_last(batch, old batch, key)
  }
}

// A batch is searched a step at a time, so that many keys wait for memory together. This is the
// first step. It keeps each key's last entry, and gives it the first slot of its block.
simd fn GappedMap.find_blocks(self, batch: [Entry<K, V>]) -> List<Arrival<Entry<K, V>>> {
  spec is_sound = @is_valid() and is_by_key(batch)

  claim if is_sound {
    every key: K { identical(new_value(result, key), value_in(batch, key)) }
  }

  claim if is_sound {
    if @size == 0 { @can_add(result) } else { @are_in_blocks(result) }
  }

  simd512.enable()
  proof if is_sound { @open_segment(0) }

  var arrivals = List<Arrival<Entry<K, V>>>(), segment: Size = 0
  arrivals.reserve_exact(batch.size)
  for index, entry in batch {
    invariant if is_sound { keys_ascend(arrivals) }
    invariant if is_sound {
      every arrival in arrivals {
        @is_in_segment(arrival)
          and arrival.slot == @spans[0].start
          and (index == batch.size or arrival.item.key < batch[index].key)
      }
    }

    invariant if is_sound {
      every key: K {
        (index < batch.size and key == batch[index].key)
          or identical(new_value(arrivals, key), value_in(batch[..index], key))
      }
    }

    // The sort is stable, so a key's last value comes last.
    if index + 1 < batch.size and batch[index + 1].key == entry.key { continue }
    if not @fences.encloses(segment, entry.key) { segment = @fences.segment_of(entry.key) }
    arrivals.push(Arrival { segment, slot: @spans[0].start, item: entry })
  }

  if @size == 0 { return arrivals }
  spec placed = arrivals
  for index in 0..arrivals.size {
    invariant if is_sound {
      every done in 0..index { @is_in_block(arrivals[done]) }
    }

    if arrivals.get(index + 2 * batch_lookahead) is some(later) { @fetch_signposts(later.segment) }
    edit arrival = arrivals[index]
    arrival.slot = @block_in(arrival.segment, arrival.item.key)
  }

  prove every key: K { identical(new_value(arrivals, key), new_value(placed, key)) }

  arrivals
}

// Gives each arrival its own slot. If its key is already there, it's stored and dropped instead.
simd fn GappedMap.find_slots(edit self, edit arrivals: List<Arrival<Entry<K, V>>>) {
  spec was_ready = (old self).is_valid() and (old self).are_in_blocks(old arrivals)
  claim @size == old @size and @shape == old @shape and @slots.size == old @slots.size
  claim if was_ready { @is_valid() and @can_add(arrivals) }
  claim if was_ready { @will_match(arrivals, old self, old arrivals) }

  var kept = 0
  for index in 0..arrivals.size {
    invariant identical(arrivals[index..], (old arrivals)[index..])
    invariant if was_ready { @is_valid() and (old self).can_add(arrivals[..kept]) }
    invariant if was_ready and index < arrivals.size {
      every arrival in arrivals[..kept] { arrival.item.key < arrivals[index].item.key }
    }

    invariant if was_ready {
      @will_match(arrivals[..kept], old self, (old arrivals)[..index])
    }

    if arrivals.get(index + batch_lookahead) is some(later) {
      fetch(@slots, later.slot, block_slots)
    }

    spec before = self
    arrival = arrivals[index]
    proof if was_ready {
      prove (old self).is_in_block(arrival)
      @open_segment(arrival.segment)
    }

    slot = @slot_in(@spans[arrival.segment], arrival.slot, arrival.item.key)
    if @is_at(Position { segment: arrival.segment, slot }, arrival.item.key) {
      @slots[slot].value = arrival.item.value
      proof if was_ready {
        @replaced(
          before,
          Position { segment: arrival.segment, slot },
          arrival.item.key,
          arrival.item.value,
        )
      }
    } else {
      arrivals[kept] = Arrival { ..arrival, slot }
      kept += 1
    }
  }

  arrivals.truncate(kept)
}

// Adds entries whose keys are new, and in order.
fn GappedMap.insert(edit self, arrivals: [Arrival<Entry<K, V>>]) {
  spec was_ready = (old self).is_valid() and (old self).can_add(arrivals)
  claim if (old self).is_compact() { @is_compact() }
  claim @size == old @size + arrivals.size
  claim if was_ready { @is_valid() and @will_match([], old self, arrivals) }

  if arrivals.is_empty() { return }
  proof if was_ready { @in_segment_order(arrivals) }
  @size += arrivals.size
  @clusters.advance(arrivals.size)
  var rest = arrivals
  while not rest.is_empty() {
    spec done = arrivals.size - rest.size

    // The spans have counted just the arrivals that it has passed.
    invariant if was_ready { @has_counted(old self, arrivals[..done]) }

    spec before = self
    count = count_before(rest, rest[0].segment + 1)
    @count_in(rest[count - 1], count, arrivals.size)
    proof if was_ready { @counted_more(before, old self, arrivals, done, count) }
    rest = rest[count..]
  }

  proof if was_ready { @counted(old self, arrivals) }
  @place(arrivals)
}

// Counts some of a batch's arrivals as if they were already in their segment.
inline fn GappedMap.count_in(edit self, last: Arrival<Entry<K, V>>, count: Size, batch_size: Size) {
  edit span = @spans[last.segment]
  span.end += count
  @clusters.record(last.segment, count, last.slot - span.start + count - 1, batch_size)
}

fn GappedMap.is_too_full(self) -> Bool { @slots.is_empty() or @shape.is_too_full(@size) }

// Makes room for arrivals that have been counted, and puts them there.
fn GappedMap.place(edit self, arrivals: [Arrival<Entry<K, V>>]) {
  spec was_ready = (old self).is_sound(arrivals)
    and (old self).is_dense()
    and not (old @shape).is_too_empty(old @size)
  claim if (old self).is_compact() { @is_compact() }
  claim @size == old @size
  claim if was_ready {
    @is_valid() and identical(@entries(), gathered(old @slots, 0, old @spans, arrivals))
  }

  claim if was_ready and not (old self).is_too_full() { @is_local_merge(old self, arrivals) }

  if @is_too_full() {
    @resize(Shape.for_size(@size), arrivals)
    return
  }

  crowded = density.crowded_windows(@spans, @shape, arrivals)
  var rest = arrivals, windows = crowded[..]
  spec var done = 0
  while not rest.is_empty() {
    invariant if was_ready { @is_local_so_far(old self, arrivals, rest, done) }
    invariant if was_ready { (old self).awaits(windows, arrivals, rest, done) }
    invariant if was_ready { @is_sound(rest) and @is_dense() }
    invariant if was_ready {
      identical(gathered(@slots, 0, @spans, rest), gathered(old @slots, 0, old @spans, arrivals))
    }

    spec before = self
    segment = rest[0].segment
    if windows.first() is some(window) and window.first <= segment {
      count = count_before(rest, window.end())
      proof if was_ready { @can_respread_crowded(rest, count, window) }

      @respread(window, rest[..count])
      proof if was_ready {
        @settled(before, rest, count, window.first, window.end())
        @stays_local(before, old self, arrivals, rest, done, count, window)
      }

      spec done = window.end()
      rest = rest[count..]
      windows = windows[1..]
    } else {
      count = count_before(rest, segment + 1)
      if rest.get(batch_lookahead / 2) is some(later) {
        @fetch_shorter_side(@spans[later.segment], later.slot & ~(block_slots - 1))
      }

      proof if was_ready { @can_merge_first(rest, count) }
      written = if count == 1 {
        segments.insert(edit @slots, @shape.width, edit @spans[segment], rest[0])
      } else {
        segments.merge(edit @slots, @shape.width, edit @spans[segment], rest[..count])
      }

      @set_signposts(written)
      proof if was_ready {
        @merged_first(before, rest, count, written)
        own = Window { first: segment, level: 0 }
        @stays_local(before, old self, arrivals, rest, done, count, own)
      }

      spec done = segment + 1
      rest = rest[count..]
    }
  }
}

// The number of arrivals that belong before this segment.
fn count_before<T: Plain>(arrivals: [Arrival<T>], segment: Int) -> Size {
  claim result <= arrivals.size and every index in 0..result { arrivals[index].segment < segment }
  claim result == arrivals.size or arrivals[result].segment >= segment

  arrivals.find_where(arrival => arrival.segment >= segment) else arrivals.size
}
