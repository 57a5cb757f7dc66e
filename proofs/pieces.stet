// The pieces that some edges join the nodes into. An edge that's left out is `none`, so that the
// others keep their numbers.

import ../multigraph { Edge }

// The name that a piece has once the pieces `first` and `second` are one.
pub spec fn merged(name: Int, first: Int, second: Int) -> Int {
  if name == first or name == second { min(first, second) } else { name }
}

// The lowest node in a node's piece.
pub spec fn piece(edges: [Edge?], node: Int) -> Int {
  opaque

  claim result <= node

  if edges.is_empty() { return node }
  earlier = edges[..edges.size - 1]
  (a, b) = edges[edges.size - 1] else return piece(earlier, node)
  merged(piece(earlier, node), piece(earlier, a), piece(earlier, b))
}

pub spec fn without(edges: [Edge?], at: Int) -> [Edge?] {
  opaque

  claim result.size == edges.size
  claim every other in 0..edges.size {
    result[other] == if other == at { none } else { edges[other] }
  }

  if 0 <= at < edges.size { edges.with_item_at(at, none) } else { edges }
}

// Without any one edge, its ends are in different pieces.
pub spec fn is_loop_free(edges: [Edge?]) -> Bool {
  opaque

  every at, edge in edges {
    if edge is some((a, b)) { piece(without(edges, at), a) != piece(without(edges, at), b) }
  }
}

// Each edge has the same label at both ends.
pub spec fn respects(edges: [Edge?], label: fn(Int) -> Int) -> Bool {
  every edge in edges {
    if edge is some((a, b)) { label(a) == label(b) }
  }
}

// The next two lemmas say all that there is to know of `piece`, and the rest follow from them.
pub proof fn ends_share_a_piece(edges: [Edge?]) {
  claim respects(edges, node => piece(edges, node))

  if edges.is_empty() { return }
  ends_share_a_piece(edges[..edges.size - 1])
}

pub proof fn piece_shares_a_label(edges: [Edge?], label: fn(Int) -> Int, node: Int) {
  require respects(edges, label)
  claim label(piece(edges, node)) == label(node)

  if edges.is_empty() { return }
  earlier = edges[..edges.size - 1]
  piece_shares_a_label(earlier, label, node)
  (a, b) = edges[edges.size - 1] else return
  piece_shares_a_label(earlier, label, a)
  piece_shares_a_label(earlier, label, b)
}

// `smaller` has only edges that `larger` has.
pub spec fn is_within(smaller: [Edge?], larger: [Edge?]) -> Bool {
  smaller.size == larger.size and every at, edge in smaller { edge is none or edge == larger[at] }
}

pub proof fn more_edges_join_more(smaller: [Edge?], larger: [Edge?], node: Int) {
  require is_within(smaller, larger)
  claim piece(larger, piece(smaller, node)) == piece(larger, node)
}

// An edge merges the pieces at its ends, wherever it is in the list.
pub proof fn an_edge_merges(edges: [Edge?], at: Int, a: Int, b: Int, node: Int) {
  spec rest = without(edges, at)

  require 0 <= at < edges.size, edges[at] == (a, b)

  claim piece(edges, node) == merged(piece(rest, node), piece(rest, a), piece(rest, b))

  ends_share_a_piece(rest)
  piece_shares_a_label(edges, x => merged(piece(rest, x), piece(rest, a), piece(rest, b)), node)
  more_edges_join_more(rest, edges, node)
}

pub proof fn fewer_edges_stay_loop_free(smaller: [Edge?], larger: [Edge?]) {
  require is_within(smaller, larger), is_loop_free(larger)
  claim is_loop_free(smaller)

  prove every at, edge in smaller {
    if edge is some((a, b)) {
      piece(without(smaller, at), a) != piece(without(smaller, at), b)
    }
  } by {
    if edge is some((a, b)) {
      more_edges_join_more(without(smaller, at), without(larger, at), a)
    }
  }
}

// An edge between two pieces closes no loop.
pub proof fn a_bridge_stays_loop_free(edges: [Edge?], bridge: Int, from: Int, to: Int) {
  spec rest = without(edges, bridge)

  require 0 <= bridge < edges.size, edges[bridge] == (from, to)
  require is_loop_free(rest), piece(rest, from) != piece(rest, to)

  claim is_loop_free(edges)

  prove every at, edge in edges {
    if edge is some((a, b)) { piece(without(edges, at), a) != piece(without(edges, at), b) }
  } by {
    if at != bridge and edge is some((a, b)) {
      prove without(without(edges, at), bridge) == without(rest, at)
      an_edge_merges(without(edges, at), bridge, from, to, a)
      an_edge_merges(without(edges, at), bridge, from, to, b)
      an_edge_merges(rest, at, a, b, from)
      an_edge_merges(rest, at, a, b, to)
    }
  }
}

// The pieces stay the same if an edge takes the place of one on the loop that it would close.
pub proof fn a_swap_keeps_pieces(
  before: [Edge?],
  after: [Edge?],
  leaving: Int,
  entering: Int,
  node: Int,
) {
  spec rest = without(before, leaving)

  require 0 <= leaving < before.size, 0 <= entering < after.size, without(after, entering) == rest
  require before[leaving] is not none
  require after[entering] is some((a, b))
    and piece(before, a) == piece(before, b)
    and piece(rest, a) != piece(rest, b)

  claim piece(after, node) == piece(before, node)

  (a, b) = after[entering] else return
  (c, d) = before[leaving] else return
  an_edge_merges(before, leaving, c, d, a)
  an_edge_merges(before, leaving, c, d, b)
  an_edge_merges(before, leaving, c, d, node)
  an_edge_merges(after, entering, a, b, node)
}

// A node that no edge leads away from is a piece by itself.
pub proof fn a_lone_node_stays_alone(edges: [Edge?], lone: Int, node: Int) {
  require every edge in edges {
    if edge is some((a, b)) { (a == lone) == (b == lone) }
  }

  claim (piece(edges, node) == piece(edges, lone)) == (node == lone)
}
