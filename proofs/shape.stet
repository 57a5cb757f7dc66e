// What follows from the rules in state.stet, about the shape of the trees.

import ../multigraph { leads_from }
import ./pieces { piece, without }
import ./state { State, nothing }

// A piece is named by one of its nodes.
pub proof fn piece_is_a_node(state: State, forest: Int, node: Int) {
  require 0 <= node < state.graph.node_count
  claim 0 <= state.piece(forest, node) <= node
  claim state.connects(forest, state.piece(forest, node), node)

  pieces.piece_shares_a_label(state.held(forest), x => Int(x >= 0), node)
  pieces.more_edges_join_more(state.held(forest), state.held(forest), node)
}

pub proof fn clump_is_connected(state: State, forest: Int, node: Int) {
  require state.is_sound(), 0 <= forest < state.count, 0 <= node < state.graph.node_count
  claim state.connects(forest, state.clump(node), node)

  pieces.more_edges_join_more(state.inner(forest), state.held(forest), node)
}

pub proof fn clump_is_on_one_side(state: State, branch: Int, node: Int) {
  require state.is_sound(), state.is_branch(branch), 0 <= node < state.graph.node_count
  claim state.side(branch, state.clump(node)) == state.side(branch, node)

  forest = state.holder(branch)
  pieces.more_edges_join_more(state.inner(forest), without(state.held(forest), branch), node)
}

pub proof fn ends_are_connected(state: State, edge: Int, a: Int, b: Int) {
  require state.is_sound(), state.holder(edge) != nothing, state.joins(edge, a, b)
  claim state.connects(state.holder(edge), a, b)

  forest = state.holder(edge)
  (from, to) = state.graph.edges[edge]
  pieces.ends_share_a_piece(state.held(forest))
  clump_is_connected(state, forest, from)
  clump_is_connected(state, forest, to)
}

// Of a forest's edges, only a branch itself runs between its two sides.
pub proof fn only_a_branch_crosses(state: State, branch: Int, edge: Int, a: Int, b: Int) {
  require state.is_sound(), state.is_branch(branch)
  require state.holder(edge) == state.holder(branch), state.joins(edge, a, b)
  claim (state.side(branch, a) != state.side(branch, b)) == (edge == branch)

  held = state.held(state.holder(branch))
  (from, to) = state.graph.edges[edge]
  if edge != branch { pieces.ends_share_a_piece(without(held, branch)) }

  clump_is_on_one_side(state, branch, from)
}

// Slots

// The number of a node's edges that the forests before `limit` hold.
spec fn held_degree(state: State, node: Int, limit: Int) -> Int {
  range_list(0, state.graph.edges.size)
    .count(edge => 0 <= state.holder(edge) < limit and leads_from(state.graph.edges[edge], node))
}

// A node that a forest connects to another has an edge there, and in each forest before.
proof fn connections_take_edges(state: State, limit: Int, node: Int, other: Int) {
  require state.is_laid_out(), state.is_nested(), 0 <= limit <= state.count
  require 0 <= node < state.graph.node_count, 0 <= other < state.graph.node_count, node != other
  require limit == 0 or state.connects(limit - 1, node, other)
  decreases limit
  claim held_degree(state, node, limit) >= limit

  if limit == 0 { return }

  connections_take_edges(state, limit - 1, node, other)

  held = state.held(limit - 1)
  if held.find_where(edge => edge is some(ends) and leads_from(ends, node)) is none {
    pieces.a_lone_node_stays_alone(held, node, other)
  }
}

pub proof fn connected_nodes_have_slots(state: State, forest: Int, node: Int, other: Int) {
  require state.is_laid_out(), state.is_nested(), 0 <= forest < state.count
  require 0 <= node < state.graph.node_count, 0 <= other < state.graph.node_count
  claim if node != other and state.connects(forest, node, other) { state.slots.has(forest, node) }

  if node == other or not state.connects(forest, node, other) { return }
  connections_take_edges(state, forest + 1, node, other)
}

pub proof fn ends_have_slots(state: State, branch: Int) {
  spec forest = state.holder(branch)

  require state.is_sound(), state.is_nested(), state.is_branch(branch)

  claim state.slots.has(forest, state.ends(branch).0)
    and state.slots.has(forest, state.ends(branch).1)

  (a, b) = state.ends(branch)
  ends_are_connected(state, branch, a, b)
  connected_nodes_have_slots(state, forest, b, a)
}

// An edge that no forest holds yet leaves its ends a slot in the first forest that has room.
proof fn a_new_edge_has_slots(state: State, forest: Int, edge: Int, node: Int, other: Int) {
  require state.is_sound(), state.is_nested(), 0 <= forest < state.count
  require state.holder(edge) == nothing, state.joins(edge, node, other), node != other
  require forest == 0 or state.connects(forest - 1, node, other)
  claim state.slots.has(forest, node)

  (a, b) = state.graph.edges[edge]
  end = if state.clump(a) == node { a } else { b }
  if end == node {
    connections_take_edges(state, forest, node, other)
  } else {
    clump_is_connected(state, forest, end)
    connected_nodes_have_slots(state, forest, node, end)
  }
}

pub proof fn room_comes_before_the_slots_end(state: State, a: Int, b: Int) {
  spec width = min(state.slots.width(a), state.slots.width(b))

  require state.is_sound(), state.is_nested(), state.has_room(a, b)
  require any edge in 0..state.graph.edges.size {
    state.joins(edge, a, b) and not state.is_held(edge)
  }

  claim 0 < width <= state.count and not state.connects(width - 1, a, b)

  edge = range_list(0, state.graph.edges.size)
      .first_where(at => state.joins(at, a, b) and not state.is_held(at))
    else return
  if width < state.count and (width == 0 or state.connects(width - 1, a, b)) {
    a_new_edge_has_slots(state, width, edge, a, b)
    a_new_edge_has_slots(state, width, edge, b, a)
  }
}

// Climbs

// The number of nodes on a node's side of an edge. It falls along any path that doesn't turn back.
pub spec fn side_size(state: State, edge: Int, node: Int) -> Int {
  opaque

  claim result >= 0

  range_list(0, state.graph.node_count).count(x => state.side(edge, x) == state.side(edge, node))
}

pub proof fn sides_shrink(state: State, first: Int, second: Int, from: Int, via: Int, to: Int) {
  require state.is_sound(), state.is_branch(first), state.is_branch(second), first != second
  require state.holder(first) == state.holder(second)
  require state.joins(first, from, via), state.joins(second, via, to)
  claim side_size(state, second, to) < side_size(state, first, via)

  only_a_branch_crosses(state, first, second, via, to)
  prove every x in 0..state.graph.node_count {
    if state.side(second, x) == state.side(second, to) {
      state.side(first, x) == state.side(first, via)
    }
  } by {
    far_side_is_beyond(state, first, second, from, via, to, x)
  }

  prove range_list(0, state.graph.node_count)[via] == via
}

proof fn far_side_is_beyond(
  state: State,
  first: Int,
  second: Int,
  from: Int,
  via: Int,
  to: Int,
  node: Int,
) {
  require state.is_sound(), state.is_branch(first), state.is_branch(second), first != second
  require state.holder(first) == state.holder(second)
  require state.joins(first, from, via), state.joins(second, via, to)
  require state.side(second, node) == state.side(second, to)
  claim state.side(first, node) == state.side(first, to)

  held = state.held(state.holder(first))
  (a, b) = state.graph.edges[first]
  only_a_branch_crosses(state, second, first, from, via)
  only_a_branch_crosses(state, second, second, via, to)
  clump_is_on_one_side(state, second, a)

  // The first edge isn't on that side, so cutting it too leaves the side in one piece.
  rest = without(without(held, second), first)
  pieces.an_edge_merges(without(held, second), first, a, b, node)
  pieces.an_edge_merges(without(held, second), first, a, b, to)
  pieces.an_edge_merges(without(held, second), first, a, b, a)
  pieces.more_edges_join_more(rest, without(held, first), node)
}

// A number that falls with each link of a climb.
pub spec fn depth(state: State, forest: Int, node: Int) -> Int {
  opaque

  claim result >= 0

  if state.is_root(forest, node) { return 0 }
  1 + side_size(state, state.edge_up(forest, node), state.parent(forest, node))
}

pub proof fn links_lead_up(state: State, forest: Int, node: Int, loose: Int) {
  spec parent = state.parent(forest, node)

  require state.is_sound(), state.links_agree(loose), 0 <= forest < state.count
  require state.is_clump(node), not state.is_root(forest, node)

  claim state.has_true_link(forest, node) and state.is_clump(parent)
  claim depth(state, forest, parent) < depth(state, forest, node)

  if state.is_root(forest, parent) { return }
  sides_shrink(
    state,
    state.edge_up(forest, node),
    state.edge_up(forest, parent),
    node,
    parent,
    state.parent(forest, parent),
  )
}

// A node is on the same side as its parent, of any other node's link.
pub proof fn a_link_keeps_its_side(state: State, forest: Int, node: Int, other: Int) {
  spec branch = state.edge_up(forest, other)

  require state.is_valid(), 0 <= forest < state.count, node != other
  require state.is_clump(node), not state.is_root(forest, node)
  require state.is_clump(other), not state.is_root(forest, other)

  claim state.side(branch, node) == state.side(branch, state.parent(forest, node))

  only_a_branch_crosses(
    state,
    branch,
    state.edge_up(forest, node),
    node,
    state.parent(forest, node),
  )
}

// A branch is the link from one of its ends.
pub proof fn a_branch_has_a_child(state: State, branch: Int) {
  require state.is_valid(), state.is_branch(branch)
  claim state.is_linked(branch)
}

spec fn root_above(state: State, forest: Int, node: Int) -> Int {
  decreases depth(state, forest, node)

  parent = state.parent(forest, node)
  if state.is_root(forest, node) or depth(state, forest, parent) >= depth(state, forest, node) {
    return node
  }

  root_above(state, forest, parent)
}

pub proof fn a_tree_has_one_root(state: State, forest: Int, a: Int, b: Int) {
  require state.is_sound(), state.links_agree(nothing), 0 <= forest < state.count
  require state.is_clump(a), state.is_clump(b), state.connects(forest, a, b)
  claim if state.is_root(forest, a) and state.is_root(forest, b) { a == b }

  prove every edge in 0..state.graph.edges.size {
    if state.holder(edge) == forest {
      root_above(state, forest, state.ends(edge).0) == root_above(state, forest, state.ends(edge).1)
    }
  } by {
    ends_share_a_root(state, edge)
  }

  pieces.piece_shares_a_label(state.held(forest), x => root_above(state, forest, state.clump(x)), a)
  pieces.piece_shares_a_label(state.held(forest), x => root_above(state, forest, state.clump(x)), b)
}

proof fn ends_share_a_root(state: State, edge: Int) {
  spec forest = state.holder(edge)

  require state.is_sound(), state.links_agree(nothing), forest != nothing

  claim root_above(state, forest, state.ends(edge).0)
    == root_above(state, forest, state.ends(edge).1)

  if state.is_inner(edge) { return }
  (a, b) = state.ends(edge)
  links_lead_up(state, forest, if state.edge_up(forest, a) == edge { a } else { b }, nothing)
}

// Subtrees

// From each member, the links lead through other members to `top`.
pub spec fn is_subtree(state: State, forest: Int, top: Int, has: fn(Int) -> Bool) -> Bool {
  0 <= top < state.graph.node_count and has(top) and every node in 0..state.graph.node_count {
    if has(node) {
      state.is_clump(node)
        and state.slots.has(forest, node)
        and (node == top or (not state.is_root(forest, node) and has(state.parent(forest, node))))
    }
  }
}

pub proof fn a_subtree_shares_a_label(
  state: State,
  forest: Int,
  top: Int,
  has: fn(Int) -> Bool,
  label: fn(Int) -> Int,
  node: Int,
) {
  require state.is_valid(), 0 <= forest < state.count, is_subtree(state, forest, top, has)
  require 0 <= node < state.graph.node_count, has(node)
  require every x in 0..state.graph.node_count {
    if has(x) and x != top { label(x) == label(state.parent(forest, x)) }
  }

  decreases depth(state, forest, node)
  claim label(node) == label(top) and depth(state, forest, top) <= depth(state, forest, node)

  if node == top { return }
  links_lead_up(state, forest, node, nothing)
  a_subtree_shares_a_label(state, forest, top, has, label, state.parent(forest, node))
}

pub proof fn the_top_leads_out(state: State, forest: Int, top: Int, has: fn(Int) -> Bool) {
  require state.is_valid(), 0 <= forest < state.count, is_subtree(state, forest, top, has)
  claim state.is_root(forest, top) or not has(state.parent(forest, top))

  if state.is_root(forest, top) or not has(state.parent(forest, top)) { return }
  links_lead_up(state, forest, top, nothing)
  a_subtree_shares_a_label(state, forest, top, has, _ => 0, state.parent(forest, top))
}
