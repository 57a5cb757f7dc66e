// The harms that an answer must never allow, each worded another way than the rule in rules.stet
// that prevents it, so that a slip in one of those would show. Nothing imports this file.

import ./groups { Groups }
import ./multigraph { Edge, Graph }
import ./proofs/counting
import ./proofs/leftovers
import ./proofs/nesting
import ./rules

// Whether some of a forest's edges, each used once, lead around a ring of nodes and back to the
// start.
spec fn goes_around(graph: Graph, forest: [Size], stops: [Int], hops: [Int]) -> Bool {
  hops.size == stops.size
    and hops.size > 0
    and hops.all_distinct(hop => hop)
    and every at, hop in hops {
      next = if at + 1 < stops.size { stops[at + 1] } else { stops[0] }
      forest.get(hop) is some(edge)
        and (graph.edges.get(edge) == (stops[at], next)
          or graph.edges.get(edge) == (next, stops[at]))
    }
}

// A message that's passed along a tree or a layer never comes back to where it started.
pub proof fn nothing_circles(graph: Graph, forest: [Size], stops: [Int], hops: [Int]) {
  require rules.is_forest(graph, forest)
  claim not goes_around(graph, forest, stops, hops)

  if not goes_around(graph, forest, stops, hops) { return }
  edges = rules.edges_of(graph, forest)
  counting.forest_is_sparse(edges, stops)

  distinct_inner_edges(edges, stops, hops)
}

proof fn distinct_inner_edges(edges: [Edge], nodes: [Int], positions: [Int]) {
  require positions.all_distinct(at => at)
  require every at in positions {
    0 <= at < edges.size and nodes.has(edges[at].0) and nodes.has(edges[at].1)
  }

  claim rules.inner_count(edges, nodes) >= positions.size

  inner = inner_positions(edges, nodes)
  pigeonhole(positions, at => at, inner)
}

spec fn inner_positions(edges: [Edge], nodes: [Int]) -> [Int] {
  claim result.size == rules.inner_count(edges, nodes)
  claim every at, (a, b) in edges {
    if nodes.has(a) and nodes.has(b) { result.has(at) }
  }

  (a, b) = edges.last() else return []
  inner_positions(edges[..edges.size - 1], nodes)
    + if nodes.has(a) and nodes.has(b) { [edges.size - 1] } else { [] }
}

// One edge that fails never takes down two trees.
pub proof fn a_failure_breaks_one_tree(
  graph: Graph,
  trees: [List<Size>],
  edge: Size,
  first: Int,
  second: Int,
) {
  require rules.is_packing(graph, trees), 0 <= first < second < trees.size
  claim not (trees[first].has(edge) and trees[second].has(edge))

  if not (trees[first].has(edge) and trees[second].has(edge)) { return }
  counting.held_edge_is_used(trees[..second], edge, first)
  counting.held_edge_is_used(trees[second..], edge, 0)
}

// No edge is left out of the layers.
pub proof fn no_edge_is_lost(graph: Graph, layers: [List<Size>], edge: Size) {
  require rules.is_layering(graph, layers), edge < graph.edges.size
  claim any layer in layers { layer.has(edge) }
}

// However the nodes are split in two, each tree has an edge between the halves, so nobody is cut
// off.
pub proof fn nobody_is_cut_off(graph: Graph, tree: [Size], side_of: [Int]) {
  require rules.is_forest(graph, tree), rules.reaches_every_node(graph, tree)
  require side_of.size == graph.node_count, side_of.has(0), side_of.has(1)
  require every side in side_of { side == 0 or side == 1 }
  claim any edge in tree { side_of[graph.edges[edge].0] != side_of[graph.edges[edge].1] }

  counting.spanning_edges_cross(rules.edges_of(graph, tree), side_of, 2)
}

// No link that's under contract is dropped.
pub proof fn no_contract_is_broken(graph: Graph, required: [Int], trees: [List<Size>], edge: Size) {
  require rules.is_choice(graph, trees.size, required, trees), required.has(edge)
  claim any tree in trees { tree.has(edge) }
}

// Two groups never partly overlap, which would let one edge be counted toward both.
pub proof fn no_groups_cross(groups: Groups, first: Size, second: Size, shared: Int) {
  spec ours = rules.group_nodes(groups, first)
  spec theirs = rules.group_nodes(groups, second)

  require ours.has(shared), theirs.has(shared)

  claim (every node in ours { theirs.has(node) }) or every node in theirs { ours.has(node) }

  (earlier, later) = (min(first, second), max(first, second))
  prove every node in rules.group_nodes(groups, earlier) {
    rules.group_nodes(groups, later).has(node)
  } by {
    nesting.groups_nest(groups, earlier, later, shared, node)
  }
}

// No link that's carrying traffic is dropped from the first tree, or lent to another.
pub proof fn no_live_link_is_moved(
  graph: Graph,
  in_service: [Int],
  trees: [List<Size>],
  edge: Size,
  at: Int,
) {
  require rules.is_packing_from(graph, in_service, trees),
    in_service.has(edge),
    0 <= at < trees.size
  claim trees[at].has(edge) == (at == 0)

  if at > 0 { a_failure_breaks_one_tree(graph, trees, edge, 0, at) }
}

// An accepted list has an entry for each node but one, and its tree has just as many edges.
pub proof fn no_list_is_repaired(graph: Graph, list: [Int], tree: [Size]) {
  require rules.is_spanning_tree(graph, list), graph.node_count > 0
  claim list.size == graph.node_count - 1
  claim if rules.has_same_edges(tree, list) and tree.all_distinct(edge => edge) {
    tree.size == list.size
  }

  edges = rules.edges_of(graph, list)
  nodes = range_list(0, graph.node_count)
  counting.forest_is_sparse(edges, nodes)
  counting.spanning_edges_cross(edges, nodes, graph.node_count)
  if rules.has_same_edges(tree, list) and tree.all_distinct(edge => edge) {
    leftovers.order_is_ignored(graph, list, tree)
    counting.spanning_tree_is_full(graph, tree)
  }
}
