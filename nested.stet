// A fixed number of forests that share no edge, and that are nested: two nodes that one forest
// connects are connected in every earlier forest too.
//
// Nesting has two uses. The first forest with room for an edge can be found by binary search. And a
// node only needs a slot in as many forests as it has edges (slots.stet).
//
// A clump is a set of nodes that every forest connects by edges inside the set. No swap can make
// room there, so its edges stay where they are, and from then on the whole clump is treated as one
// node. The methods that take a node expect one that stands for its clump, as `clump_of` returns.

import graph { UnionFind }
import ./multigraph { Graph, max_count }
import ./proofs/changes
import ./proofs/lists { is_among }
import ./proofs/merging
import ./proofs/shape
import ./proofs/state { State, nothing }
import ./proofs/tallies
import ./slots { Slots }

// The way from a node toward the root of its tree.
pub data Link { edge: u32, parent: u32 }

pub type Forests {
  graph: read Graph,
  pub readonly count: Size,

  // The forest that holds each edge, if any does.
  pub readonly forest_of: List<u32?>,

  pub readonly slots: Slots,

  // Each slot's link, or none at a root.
  links: List<Link?>,

  // Two slots are in the same set if they're in the same tree.
  trees: UnionFind,

  // Every node starts as a clump of its own.
  clumps: UnionFind,
}

pub spec fn Forests.state(self) -> State {
  State {
    graph: @graph,
    count: @count,
    slots: @slots,
    forest_of: @forest_of,
    links: @links,
    tree_of: lowest_members(@trees, @slots.total()),
    clump_of: lowest_members(@clumps, @graph.node_count),
  }
}

spec fn lowest_members(sets: UnionFind, size: Int) -> [Int] {
  opaque

  require size >= 0
  claim result.size == size and every at in 0..size { result[at] == sets.smallest_in_set(at) }

  range_list(0, size).map(at => sets.smallest_in_set(at))
}

pub fn Forests.new(graph: Graph, count: Size) -> Forests {
  require 0 < count <= max_count
  claim result.state().is_valid() and result.state().graph == graph and result.count == count
  claim every holder in result.forest_of { holder is none }
  claim never panics

  slots = Slots(graph, count)
  forests = Forests {
    graph,
    count,
    forest_of: List<u32?>.filled(graph.edges.size, none),
    links: List<Link?>.filled(slots.size(), none),
    slots,
    trees: UnionFind(),
    clumps: UnionFind(),
  }

  proof changes.empty_forests_are_valid(forests.state())
  forests
}

// The node that stands for a node's clump, which is its lowest.
pub fn Forests.clump_of(edit self, node: Size) -> Size {
  proved require node < @graph.node_count
  claim @state() == (old self).state() and result == @state().clump(node)
  claim never panics

  @clumps.find(node)
}

// The clump of every node.
pub fn Forests.clump_list(self) -> List<Size> {
  claim result == @state().clump_of
  claim never panics

  @clumps.labels(@graph.node_count)
}

// The clumps that an edge joins.
pub fn Forests.ends(edit self, edge: Size) -> (Size, Size) {
  proved require edge < @graph.edges.size
  claim @state() == (old self).state() and result == @state().ends(edge)
  claim never panics

  (a, b) = @graph.edges[edge]
  (@clump_of(a), @clump_of(b))
}

// The link from a node, or none if it's the root of its tree.
pub fn Forests.link(edit self, forest: Size, node: Size) -> Link? {
  spec state = (old self).state()

  proved require @slots.has(forest, node), @state().is_laid_out()
  proved require @state().is_root(forest, node) or @state().parent(forest, node) != nothing
  claim @state() == state and (result is none) == state.is_root(forest, node)
  claim if result is some(link) {
    link.edge == state.edge_up(forest, node) and link.parent == state.parent(forest, node)
  }

  claim never panics

  link = try @links[@slots.of(forest, node)]
  Link { edge: link.edge, parent: u32(@clump_of(link.parent)) }
}

fn Forests.connects(edit self, forest: Size, a: Size, b: Size) -> Bool {
  proved require @state().is_valid(), forest < @count, a < @graph.node_count, b < @graph.node_count
  claim @state() == (old self).state() and result == @state().connects(forest, a, b)
  claim never panics

  if a == b { return true }
  proof changes.trees_tell_connections(@state(), forest, a, b)
  if forest >= min(@slots.count_for(a), @slots.count_for(b)) { return false }
  @tree_of(forest, a) == @tree_of(forest, b)
}

fn Forests.tree_of(edit self, forest: Size, node: Size) -> Size {
  proved require @slots.has(forest, node)
  claim @state() == (old self).state() and result == @state().tree_of[@slots.index(forest, node)]
  claim never panics

  @trees.find(@slots.of(forest, node))
}

// Whether some forest could take an edge between two nodes without closing a loop.
pub fn Forests.has_room(edit self, a: Size, b: Size) -> Bool {
  proved require @state().is_valid(), a < @graph.node_count, b < @graph.node_count
  claim @state() == (old self).state() and result == @state().has_room(a, b)
  claim never panics

  not @connects(@count - 1, a, b)
}

// Adds an edge to the first forest that has room for it, which keeps the forests nested.
pub fn Forests.add(edit self, edge: Size) {
  spec before = (old self).state()

  proved require @state().is_valid(), edge < @graph.edges.size, @state().holder(edge) == nothing
  proved require @state().has_room(@state().ends(edge).0, @state().ends(edge).1)
  claim @state().is_valid() and @state().has_same_clumps(before)
  claim every other in 0..@graph.edges.size {
    @state().is_held(other) == (other == edge or before.is_held(other))
  }

  claim never panics
  claim terminates

  (a, b) = @ends(edge)
  forest = @first_with_room(a, b)
  _ = @trees.union(@slots.of(forest, a), @slots.of(forest, b))
  @forest_of[edge] = u32(forest)
  proof changes.adding_keeps_rules(before, @state(), forest, edge, a, b)
  @join(forest, edge)
}

fn Forests.first_with_room(edit self, a: Size, b: Size) -> Size {
  spec state = (old self).state()

  proved require @state().is_valid(), @state().has_room(a, b)
  proved require any edge in 0..@graph.edges.size {
    @state().joins(edge, a, b) and @state().holder(edge) == nothing
  }

  claim @state() == state and @slots.has(result, a) and @slots.has(result, b) and result < @count
  claim not state.connects(result, a, b) and (result == 0 or state.connects(result - 1, a, b))
  claim never panics
  claim terminates

  var low = 0, high = min(@slots.count_for(a), @slots.count_for(b)) - 1
  proof shape.room_comes_before_the_slots_end(state, a, b)
  while low < high {
    invariant @state() == state
      and 0 <= low <= high < min(state.slots.width(a), state.slots.width(b))
    invariant not state.connects(high, a, b) and (low == 0 or state.connects(low - 1, a, b))
    decreases high - low

    middle = (low + high) / 2
    if @connects(middle, a, b) { low = middle + 1 } else { high = middle }
  }

  low
}

// Puts an edge in place of one that's on the loop that it would close. Each tree keeps the same
// nodes, so the forests stay nested. The caller finds the displaced edge another forest.
pub fn Forests.exchange(edit self, leaving: Size, entering: Size) {
  spec before = (old self).state()

  proved require @state().is_valid(), @state().can_swap(leaving, entering)
  claim @state().is_valid() and @state().is_swap_of(before, leaving, entering)
  claim never panics
  claim terminates

  forest = @forest_of[leaving] else never
  (a, b) = @ends(leaving)
  proof {
    shape.ends_have_slots(before, leaving)
    shape.a_branch_has_a_child(before, leaving)
  }

  child = if @links[@slots.of(forest, a)]?.edge == u32(leaving) { a } else { b }
  @links[@slots.of(forest, child)] = none
  @forest_of[leaving] = none
  @forest_of[entering] = forest
  proof changes.swapping_keeps_rules(before, @state(), leaving, entering, child)
  @join(forest, entering)
}

// Links the two trees that a forest's new edge joins. The end that's nearer to its root becomes a
// child of the other end, and the links between it and that root are reversed.
fn Forests.join(edit self, forest: Size, edge: Size) {
  spec before = (old self).state()

  proved require @state().is_sound(), @state().is_nested(), @state().trees_agree()
  proved require @state().links_agree(edge),
    @state().is_branch(edge),
    @state().holder(edge) == forest
  claim @state().is_valid() and @state() == State { ..before, links: @links }
  claim never panics
  claim terminates

  (a, b) = @ends(edge)
  proof shape.ends_have_slots(before, edge)
  (child, parent) = if @is_no_deeper(forest, a, b, proof_only(edge)) { (a, b) } else { (b, a) }

  var node = child, link = Link { edge: u32(edge), parent: u32(parent) }
  loop {
    invariant @state() == State { ..before, links: @links } and @links.size == before.links.size
    invariant @state().links_agree(link.edge) and before.is_branch(link.edge)
    invariant before.holder(link.edge) == forest and before.joins(link.edge, node, link.parent)
    decreases shape.side_size(before, link.edge, node)

    proof {
      shape.ends_have_slots(before, link.edge)
      changes.links_change_nothing_else(before, @state())
      changes.relinking_keeps_rules(@state(), forest, node, link)
    }

    spec current = @state()
    displaced = replace(edit @links[@slots.of(forest, node)], link)
    prove @state() == changes.with_link(current, forest, node, link)
    proof changes.links_change_nothing_else(before, @state())
    reversed = displaced else return

    prove current.has_true_link(forest, node) and reversed.edge != link.edge
    above = @clump_of(reversed.parent)
    proof shape.sides_shrink(before, link.edge, reversed.edge, link.parent, node, above)
    link = Link { edge: reversed.edge, parent: u32(node) }
    node = above
  }
}

// Compares two nodes' depths, in only as many steps as the lesser of them.
fn Forests.is_no_deeper(edit self, forest: Size, a: Size, b: Size, loose: ProofOnly<Int>) -> Bool {
  spec state = (old self).state()

  proved require @state().is_sound(), @state().links_agree(loose), forest < @count
  proved require @state().is_clump(a),
    @state().is_clump(b),
    @slots.has(forest, a),
    @slots.has(forest, b)
  claim @state() == state
  claim never panics
  claim terminates

  var above_a = a, above_b = b
  loop {
    invariant @state() == state and state.is_clump(above_a) and state.is_clump(above_b)
    invariant state.slots.has(forest, above_a) and state.slots.has(forest, above_b)
    decreases shape.depth(state, forest, above_a)

    proof if not state.is_root(forest, above_a) {
      shape.links_lead_up(state, forest, above_a, loose)
    }

    proof if not state.is_root(forest, above_b) {
      shape.links_lead_up(state, forest, above_b, loose)
    }

    above_a = @link(forest, above_a)?.parent else return true
    above_b = @link(forest, above_b)?.parent else return false
  }
}

// Makes one clump of some nodes that form a subtree in every forest, given the top of each subtree.
pub fn Forests.merge(edit self, nodes: [u32], tops: [u32]) {
  spec before = (old self).state()

  proved require @state().is_valid(), merging.can_merge(@state(), nodes, tops)
  claim @state().is_valid()
    and merging.has_merged(before, @state(), nodes, @state().clump(nodes[0]))
  claim never panics
  claim terminates

  prove nodes.size > 0 and (every node in nodes { before.is_clump(node) }) by {
    prove shape.is_subtree(before, 0, tops[0], x => is_among(nodes, x))
  }

  for at in 1..nodes.size {
    invariant @links == before.links
    invariant merging.has_merged(before, @state(), nodes[..at], @state().clump(nodes[0]))

    spec earlier = @state()
    _ = @clumps.union(nodes[0], nodes[at])
    proof merging.one_more_node(before, earlier, @state(), nodes, at)
  }

  clump = @clump_of(nodes[0])
  spec merged = @state()
  for forest, top in tops {
    invariant @state() == State { ..merged, links: @links } and @links.size == before.links.size
    invariant every other, its_top in tops {
      every node in 0..@graph.node_count {
        @state().link(other, node)
          == before.link(other, if node == clump and other < forest { its_top } else { node })
      }
    }

    prove shape.is_subtree(before, forest, top, x => is_among(nodes, x))
    prove @slots.has(forest, top) and @slots.has(forest, clump)
    prove @state().link(forest, top) == before.link(forest, top)
    @links[@slots.of(forest, clump)] = @links[@slots.of(forest, top)]
  }

  proof merging.merging_keeps_rules(before, @state(), nodes, tops, clump)
}

// The numbers of each forest's edges, in increasing order.
pub fn Forests.edge_lists(self) -> List<List<Size>> {
  spec state = @state()

  proved require state.is_valid()
  claim tallies.are_lists_of(state, result)
  claim never panics

  var lists = List.filled(@count, List<Size>())
  for edge, holder in @forest_of {
    invariant every forest, list in lists { list == tallies.numbers_in(state, forest, edge) }

    if holder is some(forest) { lists[forest].push(edge) }
  }

  lists
}
