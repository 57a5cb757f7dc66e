// Lemmas on how many edges a forest can have.

import ../multigraph { Edge, Graph, has_ends_below }
import ../rules {
  connects, crossing_count, edges_of, has_no_loop, has_parts, inner_count, is_forest,
  is_spanning_tree, reaches_every_node, times_used,
}

// One node from the piece that a node is in. Comparing these shows that `connects` is an
// equivalence.
spec fn leader(edges: [Edge], node: Int) -> Int {
  (a, b) = edges.last() else return node
  earlier = edges[..edges.size - 1]
  if leader(earlier, node) == leader(earlier, b) {
    leader(earlier, a)
  } else {
    leader(earlier, node)
  }
}

proof fn connected_share_a_leader(edges: [Edge], x: Int, y: Int) {
  claim connects(edges, x, y) == (leader(edges, x) == leader(edges, y))

  (a, b) = edges.last() else return
  earlier = edges[..edges.size - 1]
  connected_share_a_leader(earlier, x, y)
  connected_share_a_leader(earlier, x, a)
  connected_share_a_leader(earlier, x, b)
  connected_share_a_leader(earlier, a, y)
  connected_share_a_leader(earlier, b, y)
}

proof fn ends_share_a_leader(edges: [Edge]) {
  claim every (a, b) in edges { leader(edges, a) == leader(edges, b) }
}

// A forest has fewer edges inside a cluster than the cluster has nodes.
pub proof fn forest_is_sparse(edges: [Edge], nodes: [Int]) {
  require has_no_loop(edges), nodes.size > 0
  decreases (edges.size, 0)
  claim inner_count(edges, nodes) <= nodes.size - 1

  (a, b) = edges.last() else return
  earlier = edges[..edges.size - 1]
  if nodes.has(a) and nodes.has(b) {
    split_forest_is_sparser(earlier, nodes, a, b)
  } else {
    forest_is_sparse(earlier, nodes)
  }
}

// If two of the cluster's nodes aren't connected, it splits in two, and each half is an edge short.
proof fn split_forest_is_sparser(edges: [Edge], nodes: [Int], a: Int, b: Int) {
  require has_no_loop(edges), nodes.has(a), nodes.has(b), not connects(edges, a, b)
  decreases (edges.size, 1)
  claim inner_count(edges, nodes) <= nodes.size - 2

  near = nodes.filter(node => leader(edges, node) == leader(edges, a))
  far = nodes.filter(node => leader(edges, node) != leader(edges, a))
  connected_share_a_leader(edges, a, b)
  ends_share_a_leader(edges)

  // The halves share out the nodes, and no edge runs between them.
  prove near.size + far.size == nodes.size
  forest_is_sparse(edges, near)
  forest_is_sparse(edges, far)
  prove inner_count(edges, nodes) <= inner_count(edges, near) + inner_count(edges, far)
}

// A forest with one edge fewer than the graph has nodes is a spanning tree.
pub proof fn full_forest_spans(graph: Graph, tree: [Size]) {
  require is_forest(graph, tree), tree.size == graph.node_count - 1
  claim reaches_every_node(graph, tree)

  edges = edges_of(graph, tree)
  nodes = range_list(0, graph.node_count)
  prove every node in 0..graph.node_count { nodes.has(node) } by { prove nodes[node] == node }
  prove every node in 0..graph.node_count { connects(edges, 0, node) } by {
    if not connects(edges, 0, node) { split_forest_is_sparser(edges, nodes, 0, node) }
  }
}

pub proof fn forest_is_small(graph: Graph, forest: [Size]) {
  require is_forest(graph, forest)
  claim forest.size <= max(graph.node_count - 1, 0)

  if forest.is_empty() { return }
  nodes = range_list(0, graph.node_count)
  prove every node in 0..graph.node_count { nodes.has(node) } by { prove nodes[node] == node }
  forest_is_sparse(edges_of(graph, forest), nodes)
}

pub proof fn spanning_tree_is_full(graph: Graph, tree: [Size]) {
  require is_spanning_tree(graph, tree), graph.node_count > 0
  claim tree.size == graph.node_count - 1

  nodes = range_list(0, graph.node_count)
  spanning_edges_cross(edges_of(graph, tree), nodes, graph.node_count)
  forest_is_small(graph, tree)
}

// More edges never undo a loop.
pub proof fn a_loop_stays(edges: [Edge], size: Int) {
  require 0 <= size <= edges.size
  claim if has_no_loop(edges) { has_no_loop(edges[..size]) }

  if size < edges.size { a_loop_stays(edges[..edges.size - 1], size) }
}

pub proof fn parts_need_nodes(part_of: [Int], part_count: Int) {
  require has_parts(part_of, part_count)
  claim part_count <= part_of.size

  if part_count > 0 { pigeonhole(range_list(0, part_count), part => part, part_of) }
}

// Edges that connect every node include at least `part_count - 1` that cross a partition. One of
// them leaves the last part, and merging the two parts that it joins leaves a part and a crossing
// fewer.
pub proof fn spanning_edges_cross(edges: [Edge], part_of: [Int], part_count: Int) {
  require every edge in edges { has_ends_below(edge, part_of.size) }
  require every node in 0..part_of.size { connects(edges, 0, node) }
  require has_parts(part_of, part_count)
  decreases part_count
  claim crossing_count(edges, part_of) >= part_count - 1

  if part_count <= 1 { return }
  last = part_count - 1
  if edges.find_where(((a, b)) => (part_of.get(a) == last) != (part_of.get(b) == last))
      is some(at) {
    (a, b) = edges[at]
    other = if part_of[a] == last { part_of[b] } else { part_of[a] }
    merged = part_of.map(part => if part == last { other } else { part })

    // That edge no longer crosses, and no other starts to.
    prove merged.get(a) == merged.get(b) and part_of.get(a) != part_of.get(b)
    spanning_edges_cross(edges, merged, last)
  } else {
    // Otherwise node 0 couldn't reach both the first part and the last.
    prove part_of.has(0) and part_of.has(last)
    if part_of.find(0) is some(outside) and part_of.find(last) is some(inside) {
      paths_keep_a_label(edges, node => Int(part_of.get(node) == last), 0, outside)
      paths_keep_a_label(edges, node => Int(part_of.get(node) == last), 0, inside)
    }
  }
}

// If each edge has the same label at both ends, then so does each path.
pub proof fn paths_keep_a_label(edges: [Edge], label: fn(Int) -> Int, x: Int, y: Int) {
  require every (a, b) in edges { label(a) == label(b) }
  claim if connects(edges, x, y) { label(x) == label(y) }

  (a, b) = edges.last() else return
  earlier = edges[..edges.size - 1]
  paths_keep_a_label(earlier, label, x, y)
  paths_keep_a_label(earlier, label, x, a)
  paths_keep_a_label(earlier, label, x, b)
  paths_keep_a_label(earlier, label, a, y)
  paths_keep_a_label(earlier, label, b, y)
}

// Edges connect all that some of them do, in whatever order they're listed.
pub proof fn more_edges_connect(some_edges: [Edge], edges: [Edge], x: Int, y: Int) {
  require every edge in some_edges { edges.has(edge) }
  claim if connects(some_edges, x, y) { connects(edges, x, y) }

  ends_share_a_leader(edges)
  connected_share_a_leader(edges, x, y)
}

// The edges that close no loop with those before them.
spec fn needed(edges: [Edge]) -> [Edge] {
  claim result.size <= edges.size and (has_no_loop(edges) or result.size < edges.size)
  claim every edge in result { edges.has(edge) }

  (a, b) = edges.last() else return []
  earlier = edges[..edges.size - 1]
  if connects(earlier, a, b) { needed(earlier) } else { needed(earlier) + [(a, b)] }
}

proof fn needed_edges_suffice(edges: [Edge], node: Int) {
  claim leader(needed(edges), node) == leader(edges, node)

  (a, b) = edges.last() else return
  earlier = edges[..edges.size - 1]
  connected_share_a_leader(earlier, a, b)
  needed_edges_suffice(earlier, node)
  needed_edges_suffice(earlier, a)
  needed_edges_suffice(earlier, b)
}

// Fewer edges than nodes can only connect them all if none is wasted on a loop.
pub proof fn few_spanning_edges_have_no_loop(edges: [Edge], node_count: Int) {
  require edges.size < node_count, every edge in edges { has_ends_below(edge, node_count) }
  require every node in 0..node_count { connects(edges, 0, node) }
  claim has_no_loop(edges)

  prove every node in 0..node_count { connects(needed(edges), 0, node) } by {
    needed_edges_suffice(edges, 0)
    needed_edges_suffice(edges, node)
    connected_share_a_leader(edges, 0, node)
  }

  nodes = range_list(0, node_count)
  spanning_edges_cross(needed(edges), nodes, node_count)
}

pub proof fn forest_has_no_self_loop(edges: [Edge]) {
  require has_no_loop(edges)
  claim every (a, b) in edges { a != b }

  (a, b) = edges.last() else return
  connected_share_a_leader(edges[..edges.size - 1], a, b)
  forest_has_no_self_loop(edges[..edges.size - 1])
}

pub proof fn held_edge_is_used(forests: [List<Size>], edge: Size, at: Int) {
  require 0 <= at < forests.size, forests[at].has(edge)
  claim times_used(forests, edge) >= 1
}
