// What a `Forests` stands for, and the rules that it keeps. Looking up a set rearranges a
// union-find, so the rules are about this value, which a lookup leaves alone.

import ../multigraph { Edge, Graph, max_count }
import ../nested { Link }
import ../slots { Slots }
import ./pieces { without }

pub spec data State {
  graph: Graph,
  count: Int,
  slots: Slots,
  forest_of: List<u32?>,
  links: List<Link?>,

  // The lowest slot in each slot's tree, and the lowest node in each node's clump.
  tree_of: List<Int>,
  clump_of: List<Int>,
}

// Stands for no edge, or no forest.
pub const nothing = -1

pub spec fn State.is_valid(self) -> Bool {
  @is_sound() and @is_nested() and @trees_agree() and @links_agree(nothing)
}

// Each edge that's left out is inside a clump, where no swap could make room for it.
pub spec fn State.is_full(self) -> Bool {
  @is_valid() and every edge in 0..@graph.edges.size { @is_settled(edge) }
}

pub spec fn State.is_settled(self, edge: Int) -> Bool { @is_held(edge) or @is_inner(edge) }

// The rules that also hold while the links are being moved.
pub spec fn State.is_sound(self) -> Bool { @is_laid_out() and @has_no_loops() and @clumps_agree() }

pub spec fn State.is_laid_out(self) -> Bool {
  @count > 0
    and @count <= max_count
    and @slots.suits(@graph, @count)
    and @forest_of.size == @graph.edges.size
    and @links.size == @slots.total()
    and @tree_of.size == @slots.total()
    and @clump_of.size == @graph.node_count
    and (every edge in 0..@graph.edges.size { @holder(edge) < @count })
    and every node in 0..@graph.node_count { @is_clump(@clump(node)) }
}

pub spec fn State.has_no_loops(self) -> Bool {
  opaque

  every forest in 0..@count { pieces.is_loop_free(@held(forest)) }
}

// Two nodes that one forest connects are connected in every earlier forest too.
pub spec fn State.is_nested(self) -> Bool {
  opaque

  every forest in 0..@count {
    every earlier in 0..forest {
      every a in 0..@graph.node_count {
        every b in 0..@graph.node_count {
          if @connects(forest, a, b) { @connects(earlier, a, b) }
        }
      }
    }
  }
}

// The union-find of trees is true to the edges.
pub spec fn State.trees_agree(self) -> Bool {
  opaque

  every forest in 0..@count {
    every node in 0..@graph.node_count {
      if @slots.has(forest, node) {
        @tree_of.get(@slots.index(forest, node)) == @slots.index(forest, @piece(forest, node))
      }
    }
  }
}

// Every forest connects each clump by edges inside it.
pub spec fn State.clumps_agree(self) -> Bool {
  opaque

  every forest in 0..@count {
    every node in 0..@graph.node_count { pieces.piece(@inner(forest), node) == @clump(node) }
  }
}

// The links and the forests' edges between clumps match one to one, except for a `loose` edge,
// which no link has. That leaves each tree a root, and no climb can go around in a circle.
pub spec fn State.links_agree(self, loose: Int) -> Bool {
  opaque

  (every forest in 0..@count {
    every node in 0..@graph.node_count {
      if @is_clump(node) and not @is_root(forest, node) {
        @has_true_link(forest, node) and @edge_up(forest, node) != loose
      }
    }
  })
    and every edge in 0..@graph.edges.size {
      if @is_branch(edge) and edge != loose { @is_linked(edge) }
    }
}

pub spec fn State.has_true_link(self, forest: Int, node: Int) -> Bool {
  edge = @edge_up(forest, node)
  parent = @parent(forest, node)
  @holder(edge) == forest
    and @joins(edge, node, parent)
    and parent != node
    and @slots.has(forest, parent)
    and @edge_up(forest, parent) != edge
}

pub spec fn State.is_linked(self, edge: Int) -> Bool {
  (a, b) = @ends(edge)
  @edge_up(@holder(edge), a) == edge or @edge_up(@holder(edge), b) == edge
}

// Clumps

pub spec fn State.clump(self, node: Int) -> Int { @clump_of.get(node) else nothing }

// Only the forests' edges can differ between the two.
pub spec fn State.has_same_clumps(self, other: State) -> Bool {
  @graph == other.graph
    and @count == other.count
    and @slots == other.slots
    and @clump_of == other.clump_of
}

// Nothing has changed inside the clumps that there were.
pub spec fn State.keeps_insides_of(self, before: State) -> Bool {
  @graph == before.graph and @count == before.count and every edge in 0..@graph.edges.size {
    if before.is_inner(edge) { @is_inner(edge) and @is_held(edge) == before.is_held(edge) }
  }
}

// Whether a node stands for its clump.
pub spec fn State.is_clump(self, node: Int) -> Bool {
  0 <= node < @graph.node_count and @clump(node) == node
}

// The clumps that an edge joins.
pub spec fn State.ends(self, edge: Int) -> (Int, Int) {
  (a, b) = @graph.edges.get(edge) else (nothing, nothing)
  (@clump(a), @clump(b))
}

pub spec fn State.joins(self, edge: Int, a: Int, b: Int) -> Bool {
  0 <= edge < @graph.edges.size and (@ends(edge) == (a, b) or @ends(edge) == (b, a))
}

pub spec fn State.is_inner(self, edge: Int) -> Bool { @ends(edge).0 == @ends(edge).1 }

// Forests

pub spec fn State.holder(self, edge: Int) -> Int {
  if @forest_of.get(edge) is some(some(forest)) { forest } else { nothing }
}

pub spec fn State.is_held(self, edge: Int) -> Bool { @holder(edge) != nothing }

// Whether an edge is in a forest, and inside a clump, where it will stay.
pub spec fn State.is_shut_in(self, edge: Int) -> Bool { @is_held(edge) and @is_inner(edge) }

// Whether an edge is in a forest, and between two clumps.
pub spec fn State.is_branch(self, edge: Int) -> Bool {
  @holder(edge) != nothing and not @is_inner(edge)
}

pub spec fn State.held(self, forest: Int) -> [Edge?] { held_by(@graph, @forest_of, forest) }

spec fn held_by(graph: Graph, forest_of: [u32?], forest: Int) -> [Edge?] {
  opaque

  claim result.size == graph.edges.size
  claim every at in 0..result.size {
    result[at]
      == if forest_of.get(at) is some(some(holder)) and holder == forest {
        some(graph.edges[at])
      } else {
        none
      }
  }

  range_list(0, graph.edges.size)
    .map(at => if forest_of.get(at) is some(some(holder)) and holder == forest {
      some(graph.edges[at])
    } else {
      none
    })
}

// A forest's edges that are inside clumps.
pub spec fn State.inner(self, forest: Int) -> [Edge?] { inner_of(@held(forest), @clump_of) }

spec fn inner_of(edges: [Edge?], clump_of: [Int]) -> [Edge?] {
  opaque

  claim result.size == edges.size
  claim every at in 0..result.size {
    result[at]
      == if edges[at] is some((a, b)) and clump_of.get(a) == clump_of.get(b) {
        edges[at]
      } else {
        none
      }
  }

  edges.map(edge => if edge is some((a, b)) and clump_of.get(a) == clump_of.get(b) {
    edge
  } else {
    none
  })
}

pub spec fn State.piece(self, forest: Int, node: Int) -> Int { pieces.piece(@held(forest), node) }

pub spec fn State.connects(self, forest: Int, a: Int, b: Int) -> Bool {
  @piece(forest, a) == @piece(forest, b)
}

// The piece that a node would be in, if an edge were cut from its forest.
pub spec fn State.side(self, edge: Int, node: Int) -> Int {
  pieces.piece(without(@held(@holder(edge)), edge), node)
}

pub spec fn State.has_room(self, a: Int, b: Int) -> Bool { not @connects(@count - 1, a, b) }

// Whether every forest connects an edge's ends.
pub spec fn State.is_blocked(self, edge: Int) -> Bool {
  not @has_room(@ends(edge).0, @ends(edge).1)
}

// Whether an edge runs between a branch's two sides. If their forest connects the edge's ends, the
// branch is then on the loop that the edge would close.
pub spec fn State.crosses(self, edge: Int, branch: Int) -> Bool {
  @side(branch, @ends(edge).0) != @side(branch, @ends(edge).1)
}

pub spec fn State.can_swap(self, leaving: Int, entering: Int) -> Bool {
  @is_branch(leaving)
    and 0 <= entering < @graph.edges.size
    and not @is_held(entering)
    and @is_blocked(entering)
    and @crosses(entering, leaving)
}

// Whether this is `before`, with one edge in the place of another.
pub spec fn State.is_swap_of(self, before: State, leaving: Int, entering: Int) -> Bool {
  @has_same_clumps(before)
    and @forest_of.size == before.forest_of.size
    and @holder(leaving) == nothing
    and @holder(entering) == before.holder(leaving)
    and every edge in 0..@graph.edges.size {
      edge == leaving or edge == entering or @holder(edge) == before.holder(edge)
    }
}

// Links

pub spec fn State.link(self, forest: Int, node: Int) -> Link? {
  if @slots.has(forest, node) { @links.get(@slots.index(forest, node)) else none } else { none }
}

pub spec fn State.is_root(self, forest: Int, node: Int) -> Bool { @link(forest, node) is none }

pub spec fn State.edge_up(self, forest: Int, node: Int) -> Int {
  if @link(forest, node) is some(link) { link.edge } else { nothing }
}

pub spec fn State.parent(self, forest: Int, node: Int) -> Int {
  if @link(forest, node) is some(link) { @clump(link.parent) } else { nothing }
}

// Marks

// Whether a node's slot is among those that are flagged.
pub spec fn State.is_marked(self, flags: [Bool], forest: Int, node: Int) -> Bool {
  @slots.has(forest, node) and flags.get(@slots.index(forest, node)) == true
}
