// Finds the path through a tree from a subtree to another node.

import ./marks { Marks }
import ./multigraph { max_count }
import ./nested { Forests }
import ./proofs/climbs { end_of, is_climb, passes }
import ./proofs/shape
import ./proofs/state { nothing }

// One link of a climb toward a root.
pub data Rung { edge: u32, child: u32, parent: u32 }

pub type Path {
  // The two halves of a path, which climb from a subtree's top and from a node until they meet.
  pub readonly from_top: List<Rung> = [],
  pub readonly from_node: List<Rung> = [],

  climbed: Marks,
}

pub spec fn Path.slot_count(self) -> Int { @climbed.flags().size }

pub fn Path.new(slot_count: Size) -> Path {
  proved require slot_count <= 2 * max_count
  claim result.slot_count() == slot_count
  claim never panics

  Path { climbed: Marks(slot_count) }
}

// Finds the path from the subtree that's marked as visited to another node of the same tree. The
// two climbs take turns, so the cost follows the path's length, however deep the tree is.
pub fn Path.find(
  edit self,
  edit forests: Forests,
  forest: Size,
  visited: Marks,
  top: u32,
  node: u32,
) {
  spec state = (old forests).state()

  proved require forests.state().is_valid(), forest < forests.count
  proved require @slot_count() == forests.slots.total(),
    visited.flags().size == forests.slots.total()
  proved require forests.state().is_clump(top), forests.state().is_clump(node)
  proved require forests.state().connects(forest, top, node), forests.slots.has(forest, node)
  proved require forests.state().is_marked(visited.flags(), forest, top)
  proved require not forests.state().is_marked(visited.flags(), forest, node)
  claim forests.state() == state and @slot_count() == state.slots.total()
  claim climbs.is_path(state, forest, visited.flags(), top, node, @from_top, @from_node)
  claim never panics
  claim terminates

  var top_side = top, node_side = node
  @from_top.clear()
  @from_node.clear()
  @climbed.clear()
  _ = @climbed.add(forests.slots.of(forest, node))

  loop {
    invariant forests.state() == state and @slot_count() == state.slots.total()

    // Each side is at the end of its climb, in the same tree, and the climbs haven't met.
    invariant top_side == end_of(top, @from_top) and node_side == end_of(node, @from_node)
    invariant climbs.are_apart(
      state,
      forest,
      visited.flags(),
      @climbed.flags(),
      top,
      node,
      @from_top,
      @from_node,
    )
    decreases shape.depth(state, forest, top_side) + shape.depth(state, forest, node_side)

    // They can't both be at a root, so one of them climbs.
    prove passes(top, @from_top, top_side) and passes(node, @from_node, node_side)
    proof shape.a_tree_has_one_root(state, forest, top_side, node_side)

    if climb(edit forests, forest, proof_only(node), edit node_side, edit @from_node) {
      slot = forests.slots.of(forest, node_side)
      if visited.has(slot) { return @from_top.clear() }
      if not @climbed.add(slot) {
        proof climbs.a_climb_can_stop(state, forest, top, @from_top, node_side)
        return cut_at(edit @from_top, node_side)
      }
    }

    prove climbs.are_apart(
      state,
      forest,
      visited.flags(),
      @climbed.flags(),
      top,
      node,
      @from_top,
      @from_node,
    )

    if climb(edit forests, forest, proof_only(top), edit top_side, edit @from_top) {
      slot = forests.slots.of(forest, top_side)
      if not @climbed.add(slot) {
        proof climbs.a_climb_can_stop(state, forest, node, @from_node, top_side)
        return cut_at(edit @from_node, top_side)
      }
    }
  }
}

// Moves up by one link and records it. Returns false at a root.
fn climb(
  edit forests: Forests,
  forest: Size,
  start: ProofOnly<Int>,
  edit node: u32,
  edit rungs: List<Rung>,
) -> Bool {
  spec state = (old forests).state()

  proved require forests.state().is_valid(), forest < forests.count
  proved require is_climb(forests.state(), forest, start, rungs), node == end_of(start, rungs)
  proved require forests.state().is_clump(node), forests.slots.has(forest, node)
  claim forests.state() == state and result == not state.is_root(forest, old node)
  claim is_climb(state, forest, start, rungs) and node == end_of(start, rungs)
  claim state.is_clump(node)
    and state.slots.has(forest, node)
    and state.connects(forest, node, old node)
  claim if result {
    shape.depth(state, forest, node) < shape.depth(state, forest, old node)
      and not passes(start, old rungs, node)
      and (every rung in rungs { passes(start, old rungs, rung.child) })
      and every x in 0..state.graph.node_count {
        passes(start, rungs, x) == (x == node or passes(start, old rungs, x))
      }
  } else {
    node == old node and rungs == old rungs
  }

  claim never panics

  proof if not state.is_root(forest, node) { shape.links_lead_up(state, forest, node, nothing) }
  link = forests.link(forest, node) else return false
  proof shape.ends_are_connected(state, link.edge, node, link.parent)
  rungs.push(Rung { edge: link.edge, child: node, parent: link.parent })
  node = link.parent
  proof climbs.a_climb_never_returns(state, forest, start, rungs)
  true
}

// Drops the part of a climb that went past a node.
fn cut_at(edit rungs: List<Rung>, node: u32) {
  claim rungs == climbs.up_to(old rungs, node)
  claim never panics

  if rungs.find_where(rung => rung.child == node) is some(at) { rungs.truncate(at) }
}
