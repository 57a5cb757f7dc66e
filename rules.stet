// What it means for an answer to be right. These definitions are only for claims, and never run.

import ./groups { Groups }
import ./layering { Cluster }
import ./multigraph { Edge, Graph }
import ./packing { Packing, Partition }

// Whether some path along the edges leads from one node to another. It either does without the last
// edge, or crosses it in one direction or the other.
pub spec fn connects(edges: [Edge], from: Int, to: Int) -> Bool {
  (a, b) = edges.last() else return from == to
  earlier = edges[..edges.size - 1]
  connects(earlier, from, to)
    or (connects(earlier, from, a) and connects(earlier, b, to))
    or (connects(earlier, from, b) and connects(earlier, a, to))
}

// No edge closes a loop, by joining nodes that the edges before it already connect.
pub spec fn has_no_loop(edges: [Edge]) -> Bool {
  (a, b) = edges.last() else return true
  earlier = edges[..edges.size - 1]
  has_no_loop(earlier) and not connects(earlier, a, b)
}

pub spec fn is_edge(graph: Graph, number: Int) -> Bool { 0 <= number < graph.edges.size }

// The graph's edges that have the given numbers. `is_forest` rules out any other number.
pub spec fn edges_of(graph: Graph, numbers: [Int]) -> [Edge] {
  numbers.map(number => graph.edges.get(number) else (0, 0))
}

pub spec fn is_forest(graph: Graph, numbers: [Int]) -> Bool {
  (every number in numbers { is_edge(graph, number) }) and has_no_loop(edges_of(graph, numbers))
}

pub spec fn reaches_every_node(graph: Graph, numbers: [Int]) -> Bool {
  every node in 0..graph.node_count { connects(edges_of(graph, numbers), 0, node) }
}

pub spec fn is_spanning_tree(graph: Graph, numbers: [Int]) -> Bool {
  is_forest(graph, numbers) and reaches_every_node(graph, numbers)
}

pub spec fn is_increasing(numbers: [Size]) -> Bool {
  every at in 1..numbers.size { numbers[at - 1] < numbers[at] }
}

pub spec fn times_used(forests: [List<Size>], edge: Int) -> Int {
  forests.sum(forest => forest.count(number => number == edge))
}

// Spanning trees that share no edge.
pub spec fn is_packing(graph: Graph, trees: [List<Size>]) -> Bool {
  (every tree in trees { is_spanning_tree(graph, tree) })
    and every edge in 0..graph.edges.size { times_used(trees, edge) <= 1 }
}

// Loop-free layers that hold each edge exactly once.
pub spec fn is_layering(graph: Graph, layers: [List<Size>]) -> Bool {
  (every layer in layers { is_forest(graph, layer) })
    and every edge in 0..graph.edges.size { times_used(layers, edge) == 1 }
}

// The number of edges that have both ends among some nodes.
pub spec fn inner_count(edges: [Edge], nodes: [Int]) -> Int {
  edges.count(((a, b)) => nodes.has(a) and nodes.has(b))
}

// The cluster lists nodes of the graph once each, its count is true, and it has more edges than one
// layer fewer could hold.
pub spec fn is_too_dense(graph: Graph, cluster: Cluster, layer_count: Int) -> Bool {
  nodes = cluster.nodes
  nodes.size >= 2
    and (every node in nodes { 0 <= node < graph.node_count })
    and (every at in 1..nodes.size { nodes[at - 1] < nodes[at] })
    and cluster.edge_count == inner_count(graph.edges, nodes)
    and cluster.edge_count > (layer_count - 1) * (nodes.size - 1)
}

// The number of edges whose ends are in different parts.
pub spec fn crossing_count(edges: [Edge], part_of: [Int]) -> Int {
  edges.count(((a, b)) => part_of.get(a) != part_of.get(b))
}

// The parts are numbered `0..part_count`, and none of them is empty.
pub spec fn has_parts(part_of: [Int], part_count: Int) -> Bool {
  (every part in part_of { 0 <= part < part_count })
    and every part in 0..part_count { part_of.has(part) }
}

// The parts are numbered in order of their lowest nodes.
pub spec fn is_numbered_in_order(part_of: [Int]) -> Bool {
  every node, part in part_of { part == 0 or part_of[..node].has(part - 1) }
}

// The partition puts each node in a part, its count is true, and it has fewer crossing edges than
// one more tree would need.
pub spec fn is_too_sparse(graph: Graph, partition: Partition, tree_count: Int) -> Bool {
  partition.part_of.size == graph.node_count
    and partition.part_count >= 2
    and has_parts(partition.part_of, partition.part_count)
    and partition.crossing_count == crossing_count(graph.edges, partition.part_of)
    and partition.crossing_count < (tree_count + 1) * (partition.part_count - 1)
}

// The cheapest trees

pub spec fn is_cost(cost: Int) -> Bool { -(1 << 32) <= cost <= 1 << 32 }

pub spec fn is_self_loop(graph: Graph, edge: Int) -> Bool {
  graph.edges.get(edge) is some((a, b)) and a == b
}

// A request that makes sense, though there may be no trees that meet it.
pub spec fn is_request(graph: Graph, costs: [Int], tree_count: Int, required: [Int]) -> Bool {
  graph.node_count >= 2
    and tree_count >= 1
    and costs.size == graph.edges.size
    and (every cost in costs { is_cost(cost) })
    and every edge in required { is_edge(graph, edge) and not is_self_loop(graph, edge) }
}

pub spec fn is_chosen(trees: [List<Size>], edge: Int) -> Bool { times_used(trees, edge) > 0 }

// The given number of spanning trees, which share no edge and include every required one.
pub spec fn is_choice(graph: Graph, tree_count: Int, required: [Int], trees: [List<Size>]) -> Bool {
  trees.size == tree_count
    and is_packing(graph, trees)
    and every edge in required { is_chosen(trees, edge) }
}

pub spec fn cost_of(costs: [Int], edge: Int) -> Int { costs.get(edge) else 0 }

pub spec fn total_cost(costs: [Int], trees: [List<Size>]) -> Int {
  trees.sum(tree => tree.sum(edge => cost_of(costs, edge)))
}

// The number of edges that are picked and have both ends among some nodes.
pub spec fn picked_count(graph: Graph, nodes: [Int], is_picked: fn(Int) -> Bool) -> Int {
  range_list(0, graph.edges.size).count(edge => {
    is_picked(edge) and nodes.has(graph.edges[edge].0) and nodes.has(graph.edges[edge].1)
  })
}

// The cluster lists nodes of the graph once each, its count of required edges is true, and that's
// more than the trees could hold.
pub spec fn is_overloaded(
  graph: Graph,
  tree_count: Int,
  required: [Int],
  cluster: Cluster,
) -> Bool {
  nodes = cluster.nodes
  nodes.size >= 2
    and (every node in nodes { 0 <= node < graph.node_count })
    and (every at in 1..nodes.size { nodes[at - 1] < nodes[at] })
    and cluster.edge_count == picked_count(graph, nodes, edge => required.has(edge))
    and cluster.edge_count > tree_count * (nodes.size - 1)
}

pub spec fn required_edges_fit(graph: Graph, tree_count: Int, required: [Int]) -> Bool {
  every cluster: Cluster { not is_overloaded(graph, tree_count, required, cluster) }
}

// Whether going from parent to parent leads from one group to another, or they're the same.
pub spec fn encloses(parent_of: [Size?], outer: Int, inner: Int) -> Bool {
  decreases outer - inner

  if inner >= outer { return inner == outer }
  parent_of.get(inner) is some(some(parent))
    and parent > inner
    and encloses(parent_of, outer, parent)
}

pub spec fn is_in_group(groups: Groups, group: Int, node: Int) -> Bool {
  groups.group_of.get(node) is some(some(smallest)) and encloses(groups.parent_of, group, smallest)
}

pub spec fn group_nodes(groups: Groups, group: Int) -> [Int] {
  range_list(0, groups.group_of.size).filter(node => is_in_group(groups, group, node))
}

// Whether a group has both ends of an edge.
pub spec fn is_inside(graph: Graph, groups: Groups, group: Int, edge: Int) -> Bool {
  graph.edges.get(edge) is some((a, b))
    and is_in_group(groups, group, a)
    and is_in_group(groups, group, b)
}

// There are fewer groups than nodes. Each link names a group, and a parent comes after its child.
pub spec fn is_nest(groups: Groups, node_count: Int) -> Bool {
  count = groups.parent_of.size
  groups.group_of.size == node_count
    and count < node_count
    and (every smallest in groups.group_of {
      if smallest is some(group) { group < count }
    })
    and every group, parent in groups.parent_of {
      if parent is some(outer) { group < outer < count }
    }
}

pub spec fn is_full(graph: Graph, trees: [List<Size>], groups: Groups, group: Int) -> Bool {
  nodes = group_nodes(groups, group)
  picked_count(graph, nodes, edge => is_chosen(trees, edge)) == trees.size * (nodes.size - 1)
}

// Whether every chosen edge inside a group is required, or costs no more than a limit.
pub spec fn is_within_cost(
  graph: Graph,
  costs: [Int],
  required: [Int],
  trees: [List<Size>],
  groups: Groups,
  group: Int,
  limit: Int,
) -> Bool {
  every edge in 0..graph.edges.size {
    if is_chosen(trees, edge) and is_inside(graph, groups, group, edge) {
      required.has(edge) or cost_of(costs, edge) <= limit
    }
  }
}

// The groups nest and are full. Each unused edge but a self-loop is inside one whose chosen edges
// are required or cost no more than it does.
pub spec fn shows_cheapest(
  graph: Graph,
  costs: [Int],
  required: [Int],
  trees: [List<Size>],
  groups: Groups,
) -> Bool {
  is_nest(groups, graph.node_count)
    and (every group in 0..groups.parent_of.size { is_full(graph, trees, groups, group) })
    and every edge, (a, b) in graph.edges {
      a == b or is_chosen(trees, edge) or any group in 0..groups.parent_of.size {
        is_inside(graph, groups, group, edge)
          and is_within_cost(graph, costs, required, trees, groups, group, cost_of(costs, edge))
      }
    }
}

// The tree that's in service

// The edge is the first in the list to close a loop with those before it.
pub spec fn closes_first_loop(graph: Graph, list: [Int], edge: Int) -> Bool {
  edges = edges_of(graph, list)
  any at in 0..list.size {
    list[at] == edge and has_no_loop(edges[..at]) and not has_no_loop(edges[..at + 1])
  }
}

// The node is the lowest that the list's edges don't join to node 0.
pub spec fn is_first_unreached(graph: Graph, list: [Int], node: Int) -> Bool {
  edges = edges_of(graph, list)
  0 <= node < graph.node_count
    and not connects(edges, 0, node)
    and every lower in 0..node { connects(edges, 0, lower) }
}

pub spec fn has_same_edges(tree: [Size], list: [Int]) -> Bool {
  (every edge in tree { list.has(edge) })
    and every number in list { tree.any(edge => edge == number) }
}

// Spanning trees that share no edge, of which the first has just the list's edges.
pub spec fn is_packing_from(graph: Graph, list: [Int], trees: [List<Size>]) -> Bool {
  is_packing(graph, trees) and trees.size > 0 and has_same_edges(trees[0], list)
}

// The partition puts each node in a part, its count of the crossing edges that aren't in the list
// is true, and they're too few for that many trees.
pub spec fn is_too_sparse_without(
  graph: Graph,
  list: [Int],
  partition: Partition,
  tree_count: Int,
) -> Bool {
  part_of = partition.part_of
  part_of.size == graph.node_count
    and partition.part_count >= 2
    and has_parts(part_of, partition.part_count)
    and partition.crossing_count == range_list(0, graph.edges.size).count(edge => {
      not list.has(edge) and part_of.get(graph.edges[edge].0) != part_of.get(graph.edges[edge].1)
    })
    and partition.crossing_count < tree_count * (partition.part_count - 1)
}

// All that `pack_trees` claims of its answer.
pub spec fn is_best_packing(graph: Graph, packing: Packing) -> Bool {
  is_packing(graph, packing.trees)
    and is_too_sparse(graph, packing.partition, packing.trees.size)
    and (every rival: List<List<Size>> {
      if is_packing(graph, rival) { rival.size <= packing.trees.size }
    })
    and (every tree in packing.trees { is_increasing(tree) })
    and is_numbered_in_order(packing.partition.part_of)
}
