// Lemmas on how many edges a forest can have.

import ./multigraph { Edge, Graph }
import ./rules { connects, edges_of, has_no_loop, inner_count, is_forest, reaches_every_node }

// One node from the piece that a node is in. Comparing these shows that `connects` is an
// equivalence.
spec fn leader(edges: [Edge], node: Int) -> Int {
  (a, b) = edges.last() else return node
  earlier = edges[..edges.size - 1]
  if leader(earlier, node) == leader(earlier, b) {
    leader(earlier, a)
  } else {
    leader(earlier, node)
  }
}

proof fn connected_share_a_leader(edges: [Edge], x: Int, y: Int) {
  claim connects(edges, x, y) == (leader(edges, x) == leader(edges, y))

  (a, b) = edges.last() else return
  earlier = edges[..edges.size - 1]
  connected_share_a_leader(earlier, x, y)
  connected_share_a_leader(earlier, x, a)
  connected_share_a_leader(earlier, x, b)
  connected_share_a_leader(earlier, a, y)
  connected_share_a_leader(earlier, b, y)
}

proof fn ends_share_a_leader(edges: [Edge]) {
  claim every (a, b) in edges { leader(edges, a) == leader(edges, b) }
}

// A forest has fewer edges inside a cluster than the cluster has nodes.
pub proof fn forest_is_sparse(edges: [Edge], nodes: [Int]) {
  require has_no_loop(edges), nodes.size > 0
  decreases (edges.size, 0)
  claim inner_count(edges, nodes) <= nodes.size - 1

  (a, b) = edges.last() else return
  earlier = edges[..edges.size - 1]
  if nodes.has(a) and nodes.has(b) {
    split_forest_is_sparser(earlier, nodes, a, b)
  } else {
    forest_is_sparse(earlier, nodes)
  }
}

// If two of the cluster's nodes aren't connected, it splits in two, and each half is an edge short.
proof fn split_forest_is_sparser(edges: [Edge], nodes: [Int], a: Int, b: Int) {
  require has_no_loop(edges), nodes.has(a), nodes.has(b), not connects(edges, a, b)
  decreases (edges.size, 1)
  claim inner_count(edges, nodes) <= nodes.size - 2

  near = nodes.filter(node => leader(edges, node) == leader(edges, a))
  far = nodes.filter(node => leader(edges, node) != leader(edges, a))
  connected_share_a_leader(edges, a, b)
  ends_share_a_leader(edges)
  prove near.has(a) and far.has(b)
  prove near.size + far.size == nodes.size
  forest_is_sparse(edges, near)
  forest_is_sparse(edges, far)
  prove inner_count(edges, nodes) <= inner_count(edges, near) + inner_count(edges, far)
}

// A forest with one edge fewer than the graph has nodes is a spanning tree.
pub proof fn full_forest_spans(graph: Graph, tree: [Size]) {
  require is_forest(graph, tree), tree.size == graph.node_count - 1
  claim reaches_every_node(graph, tree)

  edges = edges_of(graph, tree)
  nodes = range_list(0, graph.node_count)
  prove every node in 0..graph.node_count { nodes.has(node) } by { prove nodes[node] == node }
  prove inner_count(edges, nodes) == edges.size
  prove every node in 0..graph.node_count { connects(edges, 0, node) } by {
    if not connects(edges, 0, node) { split_forest_is_sparser(edges, nodes, 0, node) }
  }
}
