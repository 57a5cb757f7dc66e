// The rules that hold while the edges are inserted in order of rank, and what follows from them.

import ../groups { Groups }
import ../rules { group_nodes, is_in_group, is_inside, picked_count }
import ./grouping
import ./merging { is_among }
import ./nesting
import ./state { State }
import ./tallies { nodes_in }

// The number of edges that the forests hold among some nodes is all that they could.
pub spec fn is_filled(state: State, nodes: [Int]) -> Bool {
  picked_count(state.graph, nodes, edge => state.is_held(edge)) >= state.count * (nodes.size - 1)
}

pub spec fn are_filled(state: State, groups: Groups) -> Bool {
  opaque

  every group in 0..groups.parent_of.size {
    group_nodes(groups, group).size > 0 and is_filled(state, group_nodes(groups, group))
  }
}

// Whether an edge is inside a group where no edge that's held has a higher rank.
pub spec fn is_outranked(
  state: State,
  groups: Groups,
  ranks: [Int],
  group: Int,
  edge: Int,
) -> Bool {
  is_inside(state.graph, groups, group, edge) and every other in 0..ranks.size {
    if state.is_held(other) and is_inside(state.graph, groups, group, other) {
      ranks[other] <= (ranks.get(edge) else 0)
    }
  }
}

pub spec fn is_explained(state: State, groups: Groups, ranks: [Int], edge: Int) -> Bool {
  opaque

  state.is_held(edge)
    or (state.graph.edges.get(edge) is some((a, b)) and a == b)
    or any group in 0..groups.parent_of.size { is_outranked(state, groups, ranks, group, edge) }
}

// `after` has settled one more edge. It's only held if it was between two clumps.
pub spec fn has_settled(before: State, after: State, edge: Int) -> Bool {
  after.graph == before.graph
    and after.count == before.count
    and after.is_settled(edge)
    and not before.is_held(edge)
    and not (after.is_held(edge) and before.is_inner(edge))
    and every other in 0..before.graph.edges.size {
      (other == edge or after.is_held(other) == before.is_held(other))
        and if before.is_inner(other) { after.is_inner(other) }
    }
}

// The earlier groups have the same nodes.
pub spec fn extends(earlier: Groups, later: Groups) -> Bool {
  earlier.parent_of.size <= later.parent_of.size
    and earlier.group_of.size == later.group_of.size
    and every node in 0..later.group_of.size {
      every group in 0..earlier.parent_of.size {
        is_in_group(later, group, node) == is_in_group(earlier, group, node)
      }
    }
}

// A group is inside a clump, so no edge is ever added to it.
pub proof fn explanations_last(
  before: State,
  after: State,
  earlier: Groups,
  later: Groups,
  ranks: [Int],
  edge: Int,
  other: Int,
) {
  require before.is_laid_out(), has_settled(before, after, edge), extends(earlier, later)
  require ranks.size == before.graph.edges.size, 0 <= other < ranks.size, 0 <= edge < ranks.size
  require later.group_of.size == before.graph.node_count
  require grouping.groups_are_in_clumps(earlier, before.clump_of)
  require is_explained(before, earlier, ranks, other)
  claim is_explained(after, later, ranks, other)

  prove every group in 0..earlier.parent_of.size {
    if is_outranked(before, earlier, ranks, group, other) {
      is_outranked(after, later, ranks, group, other)
    }
  } by {
    prove every each in 0..ranks.size {
      is_inside(after.graph, later, group, each) == is_inside(before.graph, earlier, group, each)
    }

    prove if is_inside(before.graph, earlier, group, edge) { before.is_inner(edge) }
  }
}

// An edge that's left out is in its clump's group, and everything that's held came before it.
pub proof fn the_latest_is_explained(state: State, groups: Groups, ranks: [Int], edge: Int) {
  require state.is_laid_out(), ranks.size == state.graph.edges.size, 0 <= edge < ranks.size
  require state.is_settled(edge), grouping.clump_mates_share_a_group(groups, state.clump_of)
  require every other in 0..ranks.size {
    if state.is_held(other) { ranks[other] <= ranks[edge] }
  }

  claim is_explained(state, groups, ranks, edge)

  prove every group in 0..groups.parent_of.size {
    if is_inside(state.graph, groups, group, edge) {
      is_outranked(state, groups, ranks, group, edge)
    }
  }
}

pub proof fn a_clump_is_filled(state: State, clump: Int, nodes: [Int]) {
  require state.is_valid(), state.is_clump(clump), nodes.size == nodes_in(state.clump_of, clump)
  require every node in 0..state.graph.node_count {
    nodes.has(node) == (state.clump(node) == clump)
  }

  claim nodes.size > 0 and is_filled(state, nodes)

  tallies.clumps_are_full(state, each => each == clump, state.count)
  tallies.count_by_number(state.clump_of, each => each == clump)
  count_differs_at(
    range_list(0, state.graph.node_count),
    clump,
    x => state.clump(x) == clump,
    x => state.clump(x) == clump and state.clump(x) != x,
  )
  prove tallies.held_inside(state, each => each == clump, state.count)
    == picked_count(state.graph, nodes, edge => state.is_held(edge))
}

proof fn a_group_stays_filled(
  before: State,
  after: State,
  earlier: Groups,
  later: Groups,
  edge: Int,
  group: Int,
) {
  require has_settled(before, after, edge), extends(earlier, later), are_filled(before, earlier)
  require 0 <= group < earlier.parent_of.size
  claim group_nodes(later, group).size > 0 and is_filled(after, group_nodes(later, group))

  nodes = group_nodes(earlier, group)
  prove nodes.size > 0 and is_filled(before, nodes)
  prove group_nodes(later, group) == nodes
  prove picked_count(after.graph, nodes, each => after.is_held(each))
    >= picked_count(before.graph, nodes, each => before.is_held(each))
}

// If there's a new group, it's the clump at `lowest`.
pub proof fn groups_stay_filled(
  before: State,
  after: State,
  earlier: Groups,
  later: Groups,
  edge: Int,
  lowest: Int,
) {
  spec added = earlier.parent_of.size

  require after.is_valid(), has_settled(before, after, edge), extends(earlier, later)
  require are_filled(before, earlier), later.group_of.size == after.graph.node_count
  require later.parent_of.size == added
    or (later.parent_of.size == added + 1
      and after.is_clump(lowest)
      and every node in 0..after.graph.node_count {
        is_in_group(later, added, node) == (after.clump(node) == lowest)
      })

  claim are_filled(after, later)

  prove every group in 0..added {
    group_nodes(later, group).size > 0 and is_filled(after, group_nodes(later, group))
  } by {
    a_group_stays_filled(before, after, earlier, later, edge, group)
  }

  if later.parent_of.size == added { return }
  nodes = group_nodes(later, added)
  prove every node in 0..after.graph.node_count {
    nodes.has(node) == is_in_group(later, added, node)
  } by {
    nesting.listed_nodes_are_in_the_group(later, added, node)
  }

  tallies.count_by_number(after.clump_of, each => each == lowest)
  prove nodes.size
    == range_list(0, after.graph.node_count).count(node => after.clump_of[node] == lowest)
  a_clump_is_filled(after, lowest, nodes)
}
