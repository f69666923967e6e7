// A sorted map that's kept in one array with gaps, which is known as a packed memory array.
//
// The array is cut into segments of 64 to 512 slots, and each keeps its entries side by side. Most
// edits only shift entries within a segment (layout/segments.stet). When a segment gets too full or
// too empty, the smallest window around it that has an acceptable density is respread
// (layout/density.stet), with extra room where insertions have clustered (layout/clusters.stet and
// layout/spread.stet).
//
// This file has the map and its lookups, and each of its other jobs is in a part.
//
// The claims use the terms in model.stet, and their lemmas are in proofs/. Each starts from a map
// that `is_valid`, as every map is. That's a condition of the claims, and not a `proved require` or
// a claim on every value of the type, so that a program which imports this has nothing to prove.

pub module

part search
part scan
part ranges
part insertion
part batches
part removal
part rekeying
part respreading
part resizing
part model
part laws
part proofs/search
part proofs/scan
part proofs/ranges
part proofs/windows
part proofs/edits
part proofs/batches
part proofs/locality
part proofs/removal
part proofs/rekeying

import masks
import cpu/simd512
import ./layout/clusters { Clusters }
import ./layout/density { Shape, Strain, Window, block_slots }
import ./layout/fences { Fences, is_ascending, is_home }
import ./layout/moves { Mover, arriving, gathered, is_by_segment, is_cut_at, row }
import ./layout/segments {
  Arrival, Departure, Slot, Span, can_merge, is_leaving, is_same_outside, merged, staying,
}
import ./layout/spread

pub data Entry<K: Plain, V: Plain> { key: K, value: V }

pub type GappedMap<K: Plain + Key + Ordered, V: Plain> {
  // A gap holds a stale copy of some entry, which no answer depends on. There are no slots until
  // the first insertion, since there's nothing to fill them with.
  slots: List<Entry<K, V>>,
  // How many slots the list has memory for. That's more than its size after some removals of many.
  reserved: Size = 0,
  shape: Shape,
  // Where each segment's entries are. During an insertion a span's size includes the entries that
  // are about to arrive, so for that moment it can be more than the segment holds.
  spans: List<Span>,
  fences: Fences<K>,
  // The key in the first slot of each block, unless that's a gap. There are 16 more at the end, so
  // that 16 can be read from any segment's first.
  signposts: List<K> = [],
  clusters: Clusters,
  mover: Mover,
  // Scratch space for the layout that a respread is moving to.
  plan: List<Int> = [],
  // The segments of the latest put and the latest removal. The next of each is often there too.
  put_hint: Size = 0,
  removal_hint: Size = 0,
  // The number of entries.
  pub readonly size: Size = 0,
  // How many times respreads and resizes have moved an entry, as a measure of their cost.
  pub readonly moves: Int = 0,
}
  claim every pub method except [get] {
    if (old self).is_compact() { @is_compact() }
  }
  claim every pub method except [get] {
    if (old self).is_valid() { @is_valid() }
  }

// Beyond a minimum of 64 slots, there are at most four for each entry. And there are none that the
// shape doesn't know of, since it's the shape that says when to shrink.
pub spec fn GappedMap.is_compact(self) -> Bool {
  @capacity() <= max(64, 4 * @size) and @capacity() <= @shape.capacity()
}

pub fn GappedMap.new() -> GappedMap<K, V> {
  claim result.size == 0 and result.is_compact()
  claim result.is_valid() and result.entries().is_empty()

  GappedMap {
    slots: [],
    shape: Shape.for_size(0),
    spans: [Span { start: 0, end: 0 }],
    fences: Fences.new(),
    clusters: Clusters.new(),
    mover: Mover.new(),
  }
}

pub fn GappedMap.is_empty(self) -> Bool { @size == 0 }

// The number of slots, counting the gaps. It's at most 64, or four times the size if that's more.
pub fn GappedMap.capacity(self) -> Size { @slots.size }

// Returns the value itself and not a copy, so "if edit map.get(key) is some(value)" can change it.
pub fn GappedMap.get(self, key: K) -> edit V? {
  at = @locate(key)
  if @is_at(at, key) { @slots[at.slot].value } else { none }
}

// This is `get`'s claim, since a function that lends a place can't have one.
pub proof fn GappedMap.get_finds_value(self, key: K) {
  require @is_valid()
  claim if @get(key) returns found { identical(found, value_in(@entries(), key)) }

  if @locate(key) returns at { @value_at_place(at, key) }
}

pub fn GappedMap.has(self, key: K) -> Bool {
  claim if @is_valid() { result == (value_in(@entries(), key) is not none) }

  at = @locate(key)
  proof if @is_valid() { @value_at_place(at, key) }
  @is_at(at, key)
}
