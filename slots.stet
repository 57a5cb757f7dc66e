// Numbers the slots, each of which stands for one node in one forest. In nested forests, a node
// with d edges can only appear in the first d, so it only has a slot in those. That keeps memory
// linear in the graph's size, even when parallel edges call for many forests.

import ./multigraph { Graph, degree, max_count }

// A node's slots run from its entry to the next one's.
pub type Slots { first: List<u32> }
  claim @first.size > 0
  claim every later in 0..@first.size {
    every earlier in 0..later { @first[earlier] <= @first[later] }
  }
  claim every start in @first { start <= 2 * max_count }

pub fn Slots.new(graph: Graph, forest_count: Size) -> Slots {
  claim result.suits(graph, forest_count)
  claim never panics

  var first: List<u32> = [0], slot_count = 0
  degrees = graph.degrees()
  for node, degree in degrees {
    invariant first.size == node + 1 and first[node] == slot_count
    invariant 0 <= slot_count <= degrees[..node].sum()

    invariant every done in 0..node {
      Int(first[done + 1]) - first[done] == min(degrees[done], forest_count)
    }

    slot_count += min(degree, forest_count)
    first.push(u32(slot_count))
  }

  Slots { first }
}

pub fn Slots.size(self) -> Size {
  claim result == @total()

  @first[@first.size - 1]
}

// The number of forests that a node can appear in.
pub fn Slots.count_for(self, node: Size) -> Size {
  require node < @first.size - 1
  claim result == @width(node)
  claim never panics

  Int(@first[node + 1]) - @first[node]
}

pub fn Slots.of(self, forest: Size, node: Size) -> Size {
  require node < @first.size - 1, forest < @count_for(node)
  claim result == @index(forest, node)
  claim never panics

  @first[node] + forest
}

pub spec fn Slots.suits(self, graph: Graph, forest_count: Int) -> Bool {
  @node_count() == graph.node_count and every node in 0..graph.node_count {
    @width(node) == min(degree(graph.edges, node), forest_count)
  }
}

pub spec fn Slots.node_count(self) -> Int { @first.size - 1 }

pub spec fn Slots.total(self) -> Int {
  opaque

  claim 0 <= result <= 2 * max_count

  @first[@first.size - 1]
}

pub spec fn Slots.width(self, node: Int) -> Int {
  opaque

  claim result >= 0
  claim if result > 0 { 0 <= node < @node_count() }

  if 0 <= node < @node_count() { Int(@first[node + 1]) - @first[node] } else { 0 }
}

pub spec fn Slots.has(self, forest: Int, node: Int) -> Bool { 0 <= forest < @width(node) }

// A slot's number tells which node and forest it's for, so no two slots share one.
pub spec fn Slots.index(self, forest: Int, node: Int) -> Int {
  opaque

  claim if @has(forest, node) {
    0 <= result < @total() and @node_at(result) == node and @forest_at(result) == forest
  }

  (@first.get(node) else 0) + forest
}

pub spec fn Slots.node_at(self, slot: Int) -> Int {
  opaque

  (@first.find_where(start => start > slot) else 0) - 1
}

pub spec fn Slots.forest_at(self, slot: Int) -> Int {
  opaque

  slot - (@first.get(@node_at(slot)) else 0)
}

pub proof fn lower_nodes_come_first(slots: Slots, forest: Int, a: Int, b: Int) {
  require slots.has(forest, a), slots.has(forest, b)
  claim (slots.index(forest, a) < slots.index(forest, b)) == (a < b)
}
