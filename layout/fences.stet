// The index that says which segment a key belongs in.
//
// Each segment but the first has a fence: a key that's above every key in the segments before it,
// and not above any of its own. That stays true when the segment gains or loses an entry, so only a
// respread has to move a fence.

import masks

// A node's keys are compared all at once, with vector instructions if the keys are numbers.
const fanout = 16

// The fences form a search tree, stored level by level. The leaves have every segment's fence in
// order, and a node above them has the first fence of each of its children.
pub type Fences<K: Plain + Ordered> {
  nodes: List<[K; fanout]>,
  first_leaf: Size,
  segments: Size,
  // Only the root may have fewer children than `fanout`.
  root_children: Int where 1 <= it <= fanout,
}

// The fences of an array that has one segment, which needs none.
pub fn Fences.new() -> Fences<K> {
  Fences { nodes: [], first_leaf: 0, segments: 1, root_children: 1 }
}

// Each fence is `filler` until it's set.
pub fn Fences.for_segments(segments: Size, filler: K) -> Fences<K> {
  require segments.is_power_of_two()

  var nodes = 1, on_level = segments
  while on_level > fanout {
    on_level /= fanout
    nodes += on_level
  }

  first_leaf = nodes - segments.ceil_div(fanout)
  Fences {
    nodes: List.filled(nodes, [filler; fanout]),
    first_leaf,
    segments,
    root_children: on_level,
  }
}

fn Fences.get(self, segment: Size) -> K { @nodes[@first_leaf + segment / fanout][segment % fanout] }

pub fn Fences.set(edit self, segment: Size, key: K) {
  require 1 <= segment < @segments

  var level_start: Int = @first_leaf, on_level = @segments.ceil_div(fanout), index = segment
  loop {
    @nodes[level_start + index / fanout][index % fanout] = key
    if index % fanout != 0 { return }
    index /= fanout
    on_level = on_level.ceil_div(fanout)
    level_start -= on_level
  }
}

// Whether a key belongs in this segment, which needn't exist. It's much cheaper than a search.
pub inline fn Fences.encloses(self, segment: Size, key: K) -> Bool {
  if segment >= @segments { return false }
  is_past_start = segment == 0 or @get(segment) <= key
  is_before_end = segment + 1 == @segments or key < @get(segment + 1)
  is_past_start & is_before_end  // For a random key, a branch on each half would be a coin toss.
}

pub inline fn Fences.segment_of(self, key: K) -> Size {
  if @nodes.is_empty() { return 0 }
  var node = 1 + child_for(@nodes[0], @root_children, key)
  while node < @nodes.size {
    node = 1 + @root_children + (node - 1) * fanout + child_for(@nodes[node], fanout, key)
  }

  node - @nodes.size
}

// The first fence is skipped, since the key wouldn't have come to this node if it were below that.
inline fn child_for<K: Plain + Ordered>(fences: [K; fanout], children: Int, key: K) -> Int {
  passed = masks.bitmask_x16(child => fences[child] <= key)
  (u64(passed) & ((u64(1) << children) - 2)).count_ones()
}
