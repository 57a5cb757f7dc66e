// What it means for an answer to be right. These definitions are only for claims, and never run.

import ./layering { Cluster }
import ./multigraph { Edge, Graph }
import ./packing { Partition }

// Whether some path along the edges leads from one node to another. It either does without the last
// edge, or crosses it in one direction or the other.
pub spec fn connects(edges: [Edge], from: Int, to: Int) -> Bool {
  (a, b) = edges.last() else return from == to
  earlier = edges[..edges.size - 1]
  connects(earlier, from, to)
    or (connects(earlier, from, a) and connects(earlier, b, to))
    or (connects(earlier, from, b) and connects(earlier, a, to))
}

// No edge closes a loop, by joining nodes that the edges before it already connect.
pub spec fn has_no_loop(edges: [Edge]) -> Bool {
  (a, b) = edges.last() else return true
  earlier = edges[..edges.size - 1]
  has_no_loop(earlier) and not connects(earlier, a, b)
}

// The graph's edges that have the given numbers. `is_forest` rules out any other number.
pub spec fn edges_of(graph: Graph, numbers: [Size]) -> [Edge] {
  numbers.map(number => graph.edges.get(number) else (0, 0))
}

pub spec fn is_forest(graph: Graph, numbers: [Size]) -> Bool {
  (every number in numbers { number < graph.edges.size }) and has_no_loop(edges_of(graph, numbers))
}

pub spec fn reaches_every_node(graph: Graph, numbers: [Size]) -> Bool {
  every node in 0..graph.node_count { connects(edges_of(graph, numbers), 0, node) }
}

pub spec fn is_increasing(numbers: [Size]) -> Bool {
  every at in 1..numbers.size { numbers[at - 1] < numbers[at] }
}

pub spec fn times_used(forests: [List<Size>], edge: Int) -> Int {
  forests.sum(forest => forest.count(number => number == edge))
}

// Spanning trees that share no edge.
pub spec fn is_packing(graph: Graph, trees: [List<Size>]) -> Bool {
  (every tree in trees { is_forest(graph, tree) and reaches_every_node(graph, tree) })
    and every edge in 0..graph.edges.size { times_used(trees, edge) <= 1 }
}

// Loop-free layers that hold each edge exactly once.
pub spec fn is_layering(graph: Graph, layers: [List<Size>]) -> Bool {
  (every layer in layers { is_forest(graph, layer) })
    and every edge in 0..graph.edges.size { times_used(layers, edge) == 1 }
}

// The number of edges that have both ends among some nodes.
pub spec fn inner_count(edges: [Edge], nodes: [Int]) -> Int {
  edges.count(((a, b)) => nodes.has(a) and nodes.has(b))
}

// The cluster lists nodes of the graph once each, its count is true, and it has more edges than one
// layer fewer could hold.
pub spec fn is_too_dense(graph: Graph, cluster: Cluster, layer_count: Int) -> Bool {
  nodes = cluster.nodes
  nodes.size >= 2
    and (every node in nodes { 0 <= node < graph.node_count })
    and (every at in 1..nodes.size { nodes[at - 1] < nodes[at] })
    and cluster.edge_count == inner_count(graph.edges, nodes)
    and cluster.edge_count > (layer_count - 1) * (nodes.size - 1)
}

// The number of edges whose ends are in different parts.
pub spec fn crossing_count(edges: [Edge], part_of: [Int]) -> Int {
  edges.count(((a, b)) => part_of.get(a) != part_of.get(b))
}

// The parts are numbered `0..part_count`, and none of them is empty.
pub spec fn has_parts(part_of: [Int], part_count: Int) -> Bool {
  (every part in part_of { 0 <= part < part_count })
    and every part in 0..part_count { part_of.has(part) }
}

// The parts are numbered in order of their lowest nodes.
pub spec fn is_numbered_in_order(part_of: [Int]) -> Bool {
  every node, part in part_of { part == 0 or part_of[..node].has(part - 1) }
}

// The partition puts each node in a part, its count is true, and it has fewer crossing edges than
// one more tree would need.
pub spec fn is_too_sparse(graph: Graph, partition: Partition, tree_count: Int) -> Bool {
  partition.part_of.size == graph.node_count
    and partition.part_count >= 2
    and has_parts(partition.part_of, partition.part_count)
    and partition.crossing_count == crossing_count(graph.edges, partition.part_of)
    and partition.crossing_count < (tree_count + 1) * (partition.part_count - 1)
}
