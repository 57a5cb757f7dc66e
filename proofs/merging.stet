// Making one clump of some nodes keeps the rules in state.stet.

import ./lists { is_among }
import ./pieces { piece }
import ./shape
import ./state { State, nothing }

// The nodes form a subtree in every forest, and `tops` has the top of each.
pub spec fn can_merge(state: State, nodes: [u32], tops: [u32]) -> Bool {
  tops.size == state.count
    and (every node in nodes { node < state.graph.node_count })
    and every forest, top in tops {
      shape.is_subtree(state, forest, top, x => is_among(nodes, x))
    }
}

// `after` has made one clump of the nodes, and `lowest` stands for it.
pub spec fn has_merged(before: State, after: State, nodes: [u32], lowest: Int) -> Bool {
  after == State { ..before, clump_of: after.clump_of, links: after.links }
    and after.clump_of.size == before.clump_of.size
    and after.links.size == before.links.size
    and is_among(nodes, lowest)
    and (every node in nodes { lowest <= node })
    and every node in 0..before.graph.node_count {
      after.clump(node)
        == if is_among(nodes, before.clump(node)) { lowest } else { before.clump(node) }
    }
}

// `later` has joined the clumps of the first node and the one at `at`.
pub proof fn one_more_node(before: State, earlier: State, later: State, nodes: [u32], at: Int) {
  require before.is_laid_out(), 0 < at < nodes.size, every node in nodes { before.is_clump(node) }
  require has_merged(before, earlier, nodes[..at], earlier.clump(nodes[0]))
  require later == State { ..earlier, clump_of: later.clump_of },
    later.clump_of.size == earlier.clump_of.size
  require every node in 0..before.graph.node_count {
    later.clump(node)
      == pieces.merged(earlier.clump(node), earlier.clump(nodes[0]), earlier.clump(nodes[at]))
  }

  claim has_merged(before, later, nodes[..at + 1], later.clump(nodes[0]))
}

pub proof fn merging_keeps_rules(
  before: State,
  after: State,
  nodes: [u32],
  tops: [u32],
  lowest: Int,
) {
  require before.is_valid(),
    can_merge(before, nodes, tops),
    has_merged(before, after, nodes, lowest)
  require every forest, top in tops {
    every node in 0..before.graph.node_count {
      after.link(forest, node) == before.link(forest, if node == lowest { top } else { node })
    }
  }

  claim after.is_valid()

  prove after.is_laid_out()
  prove every forest in 0..after.count {
    every node in 0..after.graph.node_count {
      piece(after.inner(forest), node) == after.clump(node)
    }
  } by {
    the_clump_is_connected(before, after, nodes, lowest, forest, tops[forest], node)
  }

  prove after.is_sound() and after.is_nested() and after.trees_agree()
  prove every forest in 0..after.count {
    every node in 0..after.graph.node_count {
      if after.is_clump(node) and not after.is_root(forest, node) {
        after.has_true_link(forest, node)
      }
    }
  } by {
    links_stay_true(before, after, nodes, lowest, forest, tops[forest], node)
  }

  prove every edge in 0..after.graph.edges.size {
    if after.is_branch(edge) { after.is_linked(edge) }
  } by {
    if after.is_branch(edge) {
      branches_stay_linked(before, after, nodes, lowest, tops[before.holder(edge)], edge)
    }
  }
}

proof fn the_clump_is_connected(
  before: State,
  after: State,
  nodes: [u32],
  lowest: Int,
  forest: Int,
  top: Int,
  node: Int,
) {
  require before.is_valid(), has_merged(before, after, nodes, lowest), before.is_clump(lowest)
  require 0 <= forest < before.count, shape.is_subtree(before, forest, top, x => is_among(nodes, x))
  require 0 <= node < before.graph.node_count
  claim piece(after.inner(forest), node) == after.clump(node)

  inner = after.inner(forest)
  prove every x in 0..before.graph.node_count {
    if is_among(nodes, x) and x != top { piece(inner, x) == piece(inner, before.parent(forest, x)) }
  } by {
    if is_among(nodes, x) and x != top {
      a_link_comes_inside(before, after, nodes, lowest, forest, x)
    }
  }

  // The node is connected to the lowest of its clump.
  clumps_only_grow(before, after, nodes, lowest, forest, node)
  shape.a_subtree_shares_a_label(
    before,
    forest,
    top,
    x => is_among(nodes, x),
    x => piece(inner, x),
    lowest,
  )
  if is_among(nodes, before.clump(node)) {
    shape.a_subtree_shares_a_label(
      before,
      forest,
      top,
      x => is_among(nodes, x),
      x => piece(inner, x),
      before.clump(node),
    )
  }

  // And it isn't connected to a lower one.
  pieces.piece_shares_a_label(inner, x => after.clump(x), node)
  prove 0 <= piece(inner, node) < before.graph.node_count
}

proof fn clumps_only_grow(
  before: State,
  after: State,
  nodes: [u32],
  lowest: Int,
  forest: Int,
  node: Int,
) {
  require before.is_valid(), has_merged(before, after, nodes, lowest)
  require 0 <= forest < before.count, 0 <= node < before.graph.node_count
  claim piece(after.inner(forest), before.clump(node)) == piece(after.inner(forest), node)

  pieces.more_edges_join_more(before.inner(forest), after.inner(forest), node)
}

proof fn a_link_comes_inside(
  before: State,
  after: State,
  nodes: [u32],
  lowest: Int,
  forest: Int,
  node: Int,
) {
  spec parent = before.parent(forest, node)

  require before.is_valid(), has_merged(before, after, nodes, lowest), 0 <= forest < before.count
  require before.is_clump(node),
    not before.is_root(forest, node),
    is_among(nodes, node),
    is_among(nodes, parent)

  claim piece(after.inner(forest), node) == piece(after.inner(forest), parent)

  shape.links_lead_up(before, forest, node, nothing)
  edge = before.edge_up(forest, node)
  (a, b) = before.graph.edges[edge]
  pieces.ends_share_a_piece(after.inner(forest))
  clumps_only_grow(before, after, nodes, lowest, forest, a)
  clumps_only_grow(before, after, nodes, lowest, forest, b)
}

proof fn links_stay_true(
  before: State,
  after: State,
  nodes: [u32],
  lowest: Int,
  forest: Int,
  top: Int,
  node: Int,
) {
  require before.is_valid(), has_merged(before, after, nodes, lowest), before.is_clump(lowest)
  require 0 <= forest < before.count, shape.is_subtree(before, forest, top, x => is_among(nodes, x))
  require every x in 0..before.graph.node_count {
    after.link(forest, x) == before.link(forest, if x == lowest { top } else { x })
  }

  claim if after.is_clump(node) and not after.is_root(forest, node) {
    after.has_true_link(forest, node)
  }

  if not after.is_clump(node) or after.is_root(forest, node) { return }
  child = if node == lowest { top } else { node }
  parent = before.parent(forest, child)
  shape.links_lead_up(before, forest, child, nothing)
  shape.the_top_leads_out(before, forest, top, x => is_among(nodes, x))
  prove after.parent(forest, node) == if is_among(nodes, parent) { lowest } else { parent }
  if not before.is_root(forest, top) { shape.links_lead_up(before, forest, top, nothing) }
}

proof fn branches_stay_linked(
  before: State,
  after: State,
  nodes: [u32],
  lowest: Int,
  top: Int,
  edge: Int,
) {
  spec forest = before.holder(edge)

  require before.is_valid(), has_merged(before, after, nodes, lowest), after.is_branch(edge)
  require shape.is_subtree(before, forest, top, x => is_among(nodes, x))
  require every x in 0..before.graph.node_count {
    after.link(forest, x) == before.link(forest, if x == lowest { top } else { x })
  }

  claim after.is_linked(edge)

  (a, b) = before.ends(edge)
  child = if before.edge_up(forest, a) == edge { a } else { b }
  shape.links_lead_up(before, forest, child, nothing)
}
