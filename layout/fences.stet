// The index that says which segment a key belongs in.
//
// Each segment but the first has a fence: a key that's above every key in the segments before it,
// and not above any of its own. That stays true when the segment gains or loses an entry, so only a
// respread has to move a fence.

// The fences form a perfect binary search tree, stored level by level. The top levels stay in the
// cache, and the nodes a few levels below any node are side by side, so they can be fetched early.
pub type Fences<K: Plain + Ordered> { nodes: List<K> }

// The fences of an array that has one segment, which needs none.
pub fn Fences.new() -> Fences<K> { Fences { nodes: [] } }

// Each fence is `filler` until it's set.
pub fn Fences.for_segments(segments: Size, filler: K) -> Fences<K> {
  require segments.is_power_of_two()

  Fences { nodes: List.filled(segments - 1, filler) }
}

fn Fences.node_of(self, segment: Size) -> Int {
  require 1 <= segment <= @nodes.size

  // The fence of an odd segment is a leaf, and each factor of two puts it one level higher.
  ((@nodes.size + 1 + segment) >> (u64(segment).trailing_zeros() + 1)) - 1
}

pub fn Fences.set(edit self, segment: Size, key: K) { @nodes[@node_of(segment)] = key }

// Whether a key belongs in this segment, which needn't exist. It's much cheaper than a search.
pub fn Fences.encloses(self, segment: Size, key: K) -> Bool {
  if segment > @nodes.size { return false }
  is_past_start = segment == 0 or @nodes[@node_of(segment)] <= key
  is_before_end = segment == @nodes.size or key < @nodes[@node_of(segment + 1)]
  is_past_start & is_before_end  // For a random key, a branch on each half would be a coin toss.
}

pub fn Fences.segment_of(self, key: K) -> Size {
  var node = 0
  while node < @nodes.size {
    @nodes.prefetch(8 * node + 7)
    node = 2 * node + 1 + Int(@nodes[node] <= key)
  }

  node - @nodes.size
}
