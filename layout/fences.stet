// The index that says which segment a key belongs in.
//
// Each segment but the first has a fence: a key that's above every key in the segments before it,
// and not above any of its own. That stays true when the segment gains or loses an entry. So fences
// only have to be set when entries are respread or resized, or when their keys are overwritten.

part proofs/fences

import masks

// A node's keys are compared all at once, with vector instructions if the keys are numbers.
const fanout = 16

// The fences form a search tree, stored level by level. The leaves have every segment's fence in
// order, and a node above them has the first fence of each of its children.
pub type Fences<K: Plain + Ordered> {
  nodes: List<[K; fanout]>,
  first_leaf: Size,
  segments: Size,
  // Only the root may have fewer children than `fanout`.
  root_children: Int where 1 <= it <= fanout,
}

// The tree has the levels for this many segments, and each node's first fence is its parent's too.
pub spec fn Fences.is_valid(self, segments: Int) -> Bool {
  opaque

  claim if result and segments != 1 { @keys().size == segments }
  claim if result { @keys().size <= segments }

  @segments == segments
    and if @nodes.is_empty() { segments == 1 } else { @has_levels() and @agrees_except(0) }
}

// Each segment's fence. The first one's means nothing.
pub spec fn Fences.keys(self) -> [K] {
  opaque

  if not @has_levels() { return [] }
  range_list(0, @segments).map(segment => @above(@nodes.size + segment))
}

pub spec fn is_ascending<K: Plain + Ordered>(fences: [K]) -> Bool {
  every later in 1..fences.size {
    every earlier in 1..later { fences[earlier] <= fences[later] }
  }
}

// Whether a key is between a segment's fence and the next one.
pub spec fn is_home<K: Plain + Ordered>(fences: [K], segment: Int, key: K) -> Bool {
  (not 1 <= segment < fences.size or fences[segment] <= key)
    and (not 1 <= segment + 1 < fences.size or key < fences[segment + 1])
}

// The fences of an array that has one segment, which needs none.
pub fn Fences.new() -> Fences<K> {
  claim result.is_valid(1)

  Fences { nodes: [], first_leaf: 0, segments: 1, root_children: 1 }
}

// Each fence is `filler` until it's set.
pub fn Fences.for_segments(segments: Size, filler: K) -> Fences<K> {
  require segments.is_power_of_two()
  claim result.is_valid(segments)

  var nodes = 1, on_level = segments
  while on_level > fanout {
    invariant 15 * (nodes - 1) + on_level == segments and is_level(on_level, segments)

    proof {
      halves_evenly(on_level)
      if on_level % fanout == 0 { add_top_level(on_level, segments) }
    }

    on_level /= fanout
    nodes += on_level
  }

  first_leaf = nodes - segments.ceil_div(fanout)
  Fences {
    nodes: List.filled(nodes, [filler; fanout]),
    first_leaf,
    segments,
    root_children: on_level,
  }
}

fn Fences.get(self, segment: Size) -> K { @nodes[@first_leaf + segment / fanout][segment % fanout] }

pub fn Fences.set(edit self, segment: Size, key: K) {
  require 1 <= segment < @segments
  spec was_valid = (old self).is_valid(old @segments)
  claim every segments: Int {
    if (old self).is_valid(segments) { @is_valid(segments) }
  }

  claim if was_valid { @keys() == (old self).keys().with_item_at(segment, key) }

  var level_start: Int = @first_leaf, on_level = @segments.ceil_div(fanout), index = segment
  loop {
    spec child = @first_child(level_start) + index

    invariant if was_valid { @is_level_at(level_start, on_level) }
    invariant if was_valid { index >= 1 and child < @first_child(level_start + on_level) }
    invariant if was_valid and level_start == @first_leaf {
      index == segment and identical(@nodes, old @nodes)
    }

    invariant if was_valid and level_start < @first_leaf {
      child < @nodes.size and @nodes[child][0] == key and @agrees_except(child)
    }

    // The first pass sets the segment's fence, and the later ones only copy it up the tree.
    invariant if was_valid and level_start < @first_leaf {
      every other in 0..@segments {
        @above(@nodes.size + other)
          == if other == segment { key } else { (old self).above(@nodes.size + other) }
      }
    }

    @nodes[level_start + index / fanout][index % fanout] = key
    if index % fanout != 0 { return }
    index /= fanout
    on_level = on_level.ceil_div(fanout)
    level_start -= on_level
  }
}

// Whether a key belongs in this segment, which needn't exist. It's much cheaper than a search.
pub inline fn Fences.encloses(self, segment: Size, key: K) -> Bool {
  claim every segments: Int {
    if @is_valid(segments) {
      result == (segment < segments and is_home(@keys(), segment, key))
    }
  }

  if segment >= @segments { return false }
  is_past_start = segment == 0 or @get(segment) <= key
  is_before_end = segment + 1 == @segments or key < @get(segment + 1)
  is_past_start & is_before_end  // For a random key, a branch on each half would be a coin toss.
}

pub inline fn Fences.segment_of(self, key: K) -> Size {
  spec is_sound = @is_valid(@segments) and is_ascending(@keys())
  claim every segments: Int {
    if @is_valid(segments) and is_ascending(@keys()) {
      result < segments and is_home(@keys(), result, key)
    }
  }

  if @nodes.is_empty() { return 0 }
  proof if is_sound { @level_ascends(1) }
  var node = 1 + child_for(@nodes[0], @root_children, key)
  spec var start = 1
  while node < @nodes.size {
    invariant if is_sound { @starts_level(start) and @is_on_way(start, node, key) }

    proof if is_sound { @step_down(start, node) }
    node = 1 + @root_children + (node - 1) * fanout + child_for(@nodes[node], fanout, key)
    spec start = @first_child(start)
  }

  proof if is_sound { @level_ends(start) }
  node - @nodes.size
}

// The first fence is skipped, since the key wouldn't have come to this node if it were below that.
inline fn child_for<K: Plain + Ordered>(fences: [K; fanout], children: Int, key: K) -> Int {
  claim if 1 <= children <= fanout and is_ascending(fences[..children]) {
    0 <= result < children and is_home(fences[..children], result, key)
  }

  passed = masks.bitmask_x16(child => fences[child] <= key)
  count_after_first(passed, children)
}

inline fn count_after_first(bits: u16, end: Int) -> Int {
  claim if 1 <= end <= 16 { 0 <= result < end }
  claim if 1 <= end <= 16
      and (every k in 2..16 { k >= end or has_bit(bits, k - 1) or not has_bit(bits, k) }) {
    every k in 1..16 { k >= end or has_bit(bits, k) == (k <= result) }
  } by bits

  (u64(bits) & ((u64(1) << end) - 2)).count_ones()
}
