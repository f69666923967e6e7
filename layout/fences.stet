// The index that says which segment a key belongs in.
//
// Each segment but the first has a fence: a key that's above every key in the segments before it,
// and not above any of its own. That stays true when the segment gains or loses an entry, so only a
// respread has to move a fence.

// The fences form a perfect binary search tree, stored level by level. The top levels stay in the
// cache, and the nodes a few levels below any node are side by side, so they can be fetched early.
pub type Fences<K: Plain + Ordered> { nodes: List<K> }

// The fences of an array that has one segment, which needs none.
pub fn Fences.new() -> Fences<K> { Fences { nodes: [] } }

// Each fence is `filler` until it's set.
pub fn Fences.for_segments(segments: Size, filler: K) -> Fences<K> {
  require segments.is_power_of_two()

  Fences { nodes: List.filled(segments - 1, filler) }
}

pub fn Fences.set(edit self, segment: Size, key: K) {
  require 1 <= segment <= @nodes.size

  // The fence of an odd segment is a leaf, and each factor of two puts it one level higher.
  @nodes[((@nodes.size + 1 + segment) >> (u64(segment).trailing_zeros() + 1)) - 1] = key
}

pub fn Fences.segment_of(self, key: K) -> Size {
  var node = 0
  while node < @nodes.size {
    @nodes.prefetch(8 * node + 7)
    node = 2 * node + 1 + Int(@nodes[node] <= key)
  }

  node - @nodes.size
}
