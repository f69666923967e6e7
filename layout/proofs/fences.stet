// Why the search tree of fences works. The nodes are numbered level by level, and the numbers just
// past the last node stand for the segments.

part of fences

// Whether a tree whose root has this many children has a level of `count` nodes.
spec fn is_level(root_children: Int, count: Int) -> Bool {
  decreases max(count, 0)

  count >= 1
    and (count == root_children
      or (count % fanout == 0 and is_level(root_children, count / fanout)))
}

// Whether a level starts at this node. It has 15 times as many nodes as lie between it and the
// root, and the root's children.
spec fn Fences.starts_level(self, node: Int) -> Bool {
  1 <= node <= @nodes.size and is_level(@root_children, @first_child(node) - node)
}

// Whether these nodes are the root, or a whole level below it.
spec fn Fences.is_level_at(self, start: Int, count: Int) -> Bool {
  (start == @first_leaf or start + count <= @first_leaf)
    and if start == 0 {
      count == 1
    } else {
      @starts_level(start) and @first_child(start) == start + count
    }
}

spec fn Fences.has_levels(self) -> Bool {
  @starts_level(@nodes.size)
    and @first_child(@nodes.size) == @nodes.size + @segments
    and @first_leaf == @nodes.size - @segments.ceil_div(fanout)
}

spec fn Fences.first_child(self, node: Int) -> Int {
  if node == 0 { 1 } else { 1 + @root_children + (node - 1) * fanout }
}

// The fence that a node's parent has for it.
spec fn Fences.above(self, node: Int) -> K {
  require @nodes.size >= 1, 1 <= node < @first_child(@nodes.size)

  if node <= @root_children { return @nodes[0][node - 1] }
  @nodes[1 + (node - 1 - @root_children) / fanout][(node - 1 - @root_children) % fanout]
}

spec fn Fences.agrees_except(self, skipped: Int) -> Bool {
  every node in 1..@nodes.size { node == skipped or @above(node) == @nodes[node][0] }
}

// Whether the key belongs under this node, of the level that begins at `start`.
spec fn Fences.is_on_way(self, start: Int, node: Int, key: K) -> Bool {
  require 1 <= start <= @nodes.size

  start <= node < @first_child(start)
    and (node == start or @above(node) <= key)
    and (node + 1 == @first_child(start) or key < @above(node + 1))
}

proof fn halves_evenly(count: Size) {
  require count.is_power_of_two(), count > fanout
  claim count % fanout == 0 and (count / fanout).is_power_of_two()
}

proof fn add_top_level(top: Int, count: Int) {
  require top % fanout == 0, top >= fanout, is_level(top, count)
  decreases count
  claim is_level(top / fanout, count)

  if count != top { add_top_level(top, count / fanout) }
}

proof fn levels_differ(root_children: Int, upper: Int, lower: Int) {
  require 1 <= root_children <= fanout
  require is_level(root_children, upper), is_level(root_children, lower), upper < lower
  decreases lower
  claim fanout * upper <= lower

  if upper != root_children { levels_differ(root_children, upper / fanout, lower / fanout) }
}

// A level is the segments, or else it ends before them.
proof fn Fences.level_ends(self, start: Int) {
  require @has_levels(), @starts_level(start)
  claim start == @nodes.size or @starts_level(@first_child(start))

  if start < @nodes.size {
    levels_differ(@root_children, @first_child(start) - start, @segments)
  }
}

// If the segments' fences are in order, so are those of each level above them.
proof fn Fences.level_ascends(self, start: Int) {
  require @has_levels(), @agrees_except(0), is_ascending(@keys()), @starts_level(start)
  decreases @nodes.size - start
  claim every later in start + 1..@first_child(start) {
    every earlier in start + 1..later { @above(earlier) <= @above(later) }
  }

  @level_ends(start)
  if start < @nodes.size {
    @level_ascends(@first_child(start))
    prove every node in 1..@nodes.size { @above(node) == @above(@first_child(node)) }
  } else {
    prove every node in start..@first_child(start) { @above(node) == @keys()[node - start] }
  }
}

proof fn Fences.step_down(self, start: Int, node: Int) {
  require @has_levels(), @agrees_except(0), is_ascending(@keys()), @starts_level(start)
  require start <= node < min(@first_child(start), @nodes.size)
  claim @starts_level(@first_child(start)) and is_ascending(@nodes[node])
  claim every child in 0..fanout { @nodes[node][child] == @above(@first_child(node) + child) }
  claim node + 1 == @first_child(start) or @above(node + 1) == @above(@first_child(node + 1))

  @level_ends(start)
  @level_ascends(@first_child(start))
  prove every child in 0..fanout { @nodes[node][child] == @above(@first_child(node) + child) }
}
