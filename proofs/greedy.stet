// The rules that hold while the edges are inserted in order of rank, and what follows from them.

import ../groups { Groups }
import ../layering { Cluster }
import ../rules { group_nodes, is_in_group, is_inside, picked_count }
import ../selection
import ./grouping
import ./lists { count_by_number }
import ./nesting
import ./prices
import ./state { State }
import ./tallies { nodes_in }

// The forests hold as many edges among some nodes as they ever could.
pub spec fn is_filled(state: State, nodes: [Int]) -> Bool {
  picked_count(state.graph, nodes, edge => state.is_held(edge)) >= state.count * (nodes.size - 1)
}

pub spec fn are_filled(state: State, groups: Groups) -> Bool {
  opaque

  every group in 0..groups.parent_of.size {
    group_nodes(groups, group).size > 0 and is_filled(state, group_nodes(groups, group))
  }
}

// Whether a group accounts for an edge: the edge is inside it, and no edge that's held there has a
// higher rank.
pub spec fn is_accounted_for(
  state: State,
  groups: Groups,
  ranks: [Int],
  group: Int,
  edge: Int,
) -> Bool {
  is_inside(state.graph, groups, group, edge) and every other in 0..ranks.size {
    if state.is_held(other) and is_inside(state.graph, groups, group, other) {
      ranks[other] <= (ranks.get(edge) else 0)
    }
  }
}

pub spec fn is_explained(state: State, groups: Groups, ranks: [Int], edge: Int) -> Bool {
  opaque

  state.is_held(edge)
    or (state.graph.edges.get(edge) is some((a, b)) and a == b)
    or any group in 0..groups.parent_of.size { is_accounted_for(state, groups, ranks, group, edge) }
}

// The earlier groups have the same nodes.
pub spec fn extends(earlier: Groups, later: Groups) -> Bool {
  earlier.parent_of.size <= later.parent_of.size
    and earlier.group_of.size == later.group_of.size
    and every node in 0..later.group_of.size {
      every group in 0..earlier.parent_of.size {
        is_in_group(later, group, node) == is_in_group(earlier, group, node)
      }
    }
}

// A group is inside a clump, so no edge is ever added to it.
pub proof fn explanations_last(
  before: State,
  after: State,
  earlier: Groups,
  later: Groups,
  ranks: [Int],
  other: Int,
) {
  require before.is_laid_out(), after.keeps_insides_of(before), extends(earlier, later)
  require ranks.size == before.graph.edges.size, 0 <= other < ranks.size
  require later.group_of.size == before.graph.node_count
  require grouping.groups_are_in_clumps(earlier, before.clump_of)
  require is_explained(before, earlier, ranks, other)
  require if before.is_held(other) { after.is_held(other) }
  claim is_explained(after, later, ranks, other)
}

// An edge that's left out is in its clump's group, and all that's held there came before it.
pub proof fn the_latest_is_explained(state: State, groups: Groups, ranks: [Int], edge: Int) {
  require state.is_laid_out(), ranks.size == state.graph.edges.size, 0 <= edge < ranks.size
  require state.is_settled(edge), grouping.clump_mates_share_a_group(groups, state.clump_of)
  require groups.group_of.size == state.graph.node_count,
    grouping.groups_are_in_clumps(groups, state.clump_of)
  require every other in 0..ranks.size {
    if state.is_shut_in(other) { ranks[other] <= ranks[edge] }
  }

  claim is_explained(state, groups, ranks, edge)
}

pub proof fn a_clump_is_filled(state: State, clump: Int, nodes: [Int]) {
  require state.is_valid(), state.is_clump(clump), nodes.size == nodes_in(state.clump_of, clump)
  require every node in 0..state.graph.node_count {
    nodes.has(node) == (state.clump(node) == clump)
  }

  claim nodes.size > 0 and is_filled(state, nodes)

  tallies.clumps_are_full(state, each => each == clump, state.count)
  count_by_number(state.clump_of, each => each == clump)
  count_differs_at(
    range_list(0, state.graph.node_count),
    clump,
    x => state.clump(x) == clump,
    x => state.clump(x) == clump and state.clump(x) != x,
  )
  prove tallies.held_inside(state, each => each == clump, state.count)
    == picked_count(state.graph, nodes, edge => state.is_held(edge))
}

proof fn a_group_stays_filled(
  before: State,
  after: State,
  earlier: Groups,
  later: Groups,
  group: Int,
) {
  require after.keeps_insides_of(before), extends(earlier, later), are_filled(before, earlier)
  require 0 <= group < earlier.parent_of.size, before.is_laid_out()
  require grouping.groups_are_in_clumps(earlier, before.clump_of)
  claim group_nodes(later, group).size > 0 and is_filled(after, group_nodes(later, group))

  nodes = group_nodes(earlier, group)
  prove group_nodes(later, group) == nodes
  prove every other, (a, b) in before.graph.edges {
    if nodes.has(a) and nodes.has(b) { after.is_held(other) == before.is_held(other) }
  }
}

// If there's a new group, it's the clump at `lowest`.
pub proof fn groups_stay_filled(
  before: State,
  after: State,
  earlier: Groups,
  later: Groups,
  lowest: Int,
) {
  spec added = earlier.parent_of.size

  require after.is_valid(), after.keeps_insides_of(before), extends(earlier, later)
  require before.is_laid_out(), grouping.groups_are_in_clumps(earlier, before.clump_of)
  require are_filled(before, earlier), later.group_of.size == after.graph.node_count
  require later.parent_of.size == added
    or (later.parent_of.size == added + 1
      and after.is_clump(lowest)
      and every node in 0..after.graph.node_count {
        is_in_group(later, added, node) == (after.clump(node) == lowest)
      })

  claim are_filled(after, later)

  prove every group in 0..added {
    group_nodes(later, group).size > 0 and is_filled(after, group_nodes(later, group))
  } by {
    a_group_stays_filled(before, after, earlier, later, group)
  }

  if later.parent_of.size == added { return }
  nodes = group_nodes(later, added)
  prove every node in 0..after.graph.node_count {
    nodes.has(node) == is_in_group(later, added, node)
  } by {
    nesting.listed_nodes_are_in_the_group(later, added, node)
  }

  count_by_number(after.clump_of, each => each == lowest)
  prove nodes.size
    == range_list(0, after.graph.node_count).count(node => after.clump_of[node] == lowest)
  a_clump_is_filled(after, lowest, nodes)
}

// Endings

// A required edge that's left out is one too many for a clump that required edges have filled.
pub proof fn a_spare_edge_overloads(state: State, required: [Int], spare: Int, cluster: Cluster) {
  spec graph = state.graph

  require state.is_valid(), rules.is_edge(graph, spare), not rules.is_self_loop(graph, spare)
  require required.has(spare), state.is_inner(spare), not state.is_held(spare)
  require every edge in 0..graph.edges.size {
    if state.is_shut_in(edge) { required.has(edge) }
  }

  require layering.are_members(cluster.nodes, state.clump_of, state.ends(spare).0)
  require cluster.edge_count == picked_count(graph, cluster.nodes, edge => required.has(edge))

  claim rules.is_overloaded(graph, state.count, required, cluster)

  a_clump_is_filled(state, state.ends(spare).0, cluster.nodes)
  prove range_list(0, graph.edges.size)[spare] == spare
  prove cluster.edge_count > picked_count(graph, cluster.nodes, edge => state.is_held(edge))
}

// The cost of the edges that the forests hold, among the first `limit` of the graph's.
pub spec fn held_cost(state: State, costs: [Int], limit: Int) -> Int {
  nesting.gain_on(limit, edge => rules.cost_of(costs, edge), edge => state.is_held(edge))
}

proof fn filled_groups_are_full(state: State, groups: Groups, trees: [List<Size>], group: Int) {
  require are_filled(state, groups), 0 <= group < groups.parent_of.size
  require prices.are_apart(state.graph, trees), trees.size == state.count
  require every edge in 0..state.graph.edges.size {
    rules.is_chosen(trees, edge) == state.is_held(edge)
  }

  claim rules.is_full(state.graph, trees, groups, group)

  nodes = group_nodes(groups, group)
  prices.forests_have_a_capacity(state.graph, trees, nodes)
}

pub proof fn groups_are_evidence(
  state: State,
  groups: Groups,
  costs: [Int],
  required: [Int],
  ranks: [Int],
  trees: [List<Size>],
) {
  spec graph = state.graph

  require state.is_valid(), tallies.are_lists_of(state, trees), are_filled(state, groups)
  require rules.is_nest(groups, graph.node_count),
    rules.is_request(graph, costs, state.count, required)
  require selection.are_ranks(ranks, costs, required)
  require every edge in 0..ranks.size { selection.is_done(state, groups, ranks, edge) }
  require every edge in required { state.is_held(edge) }

  claim every edge in required { rules.is_chosen(trees, edge) }
  claim rules.total_cost(costs, trees) == held_cost(state, costs, costs.size)
  claim rules.shows_cheapest(graph, costs, required, trees, groups)

  tallies.lists_are_forests(state, trees)
  prove every edge in 0..graph.edges.size { rules.is_chosen(trees, edge) == state.is_held(edge) }
  prices.weigh_by_edge(graph, trees, edge => rules.cost_of(costs, edge))
  prove every group in 0..groups.parent_of.size { rules.is_full(graph, trees, groups, group) } by {
    filled_groups_are_full(state, groups, trees, group)
  }

  prove every edge in 0..graph.edges.size {
    every group in 0..groups.parent_of.size {
      if not state.is_held(edge) and is_accounted_for(state, groups, ranks, group, edge) {
        rules.is_within_cost(
          graph,
          costs,
          required,
          trees,
          groups,
          group,
          rules.cost_of(costs, edge),
        )
      }
    }
  }
}
