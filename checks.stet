// Checks an answer before it's returned. The checks assume nothing about the search, and each is
// proved to pass exactly what the definitions in rules.stet allow.

import graph { UnionFind }
import ./layering { Cluster }
import ./multigraph { Edge, Graph, has_ends_below, max_count }
import ./packing { Partition }
import ./proofs/counting
import ./rules { connects, edges_of, has_no_loop, is_forest, times_used }

pub fn confirm_trees(graph: Graph, trees: [List<Size>]) -> Bool {
  proved require graph.node_count > 0
  claim result == rules.is_packing(graph, trees)
  claim never panics
  claim terminates

  if not confirm_forests(graph, trees) { return false }
  prove every tree in trees {
    if rules.reaches_every_node(graph, tree) { tree.size == graph.node_count - 1 }
  } by {
    counting.spanning_tree_is_full(graph, tree)
  }

  if trees.any(tree => tree.size != graph.node_count - 1) { return false }
  prove every tree in trees { rules.reaches_every_node(graph, tree) } by {
    counting.full_forest_spans(graph, tree)
  }

  count_uses(graph, trees).all(count => count <= 1)
}

pub fn confirm_layers(graph: Graph, layers: [List<Size>]) -> Bool {
  claim result == rules.is_layering(graph, layers)
  claim never panics
  claim terminates

  confirm_forests(graph, layers) and count_uses(graph, layers).all(count => count == 1)
}

pub fn confirm_partition(graph: Graph, partition: Partition, tree_count: Size) -> Bool {
  claim result == rules.is_too_sparse(graph, partition, tree_count)
  claim never panics
  claim terminates

  Partition { part_of, part_count, crossing_count } = partition
  proof if rules.has_parts(part_of, part_count) { counting.parts_need_nodes(part_of, part_count) }
  if part_of.size != graph.node_count or not 2 <= part_count <= part_of.size { return false }
  if not part_of.all(part => 0 <= part < part_count) { return false }

  members(part_of, part_count).all(is_used => is_used)
    and crossing_count == graph.edges.count(((a, b)) => part_of[a] != part_of[b])
    and crossing_count < i128(tree_count + 1) * (part_count - 1)
}

// For each number below `limit`, whether the list has it.
fn members(numbers: [Int], limit: Size) -> List<Bool> {
  proved require every number in numbers { 0 <= number < limit }
  claim result.size == limit
  claim every number in 0..limit { result[number] == numbers.has(number) }

  var flags = List.filled(limit, false)
  for number in numbers { flags[number] = true }

  flags
}

pub fn confirm_cluster(graph: Graph, cluster: Cluster, layer_count: Size) -> Bool {
  claim result == rules.is_too_dense(graph, cluster, layer_count)
  claim never panics
  claim terminates

  nodes = cluster.nodes
  if nodes.size < 2 or not nodes.all(node => 0 <= node < graph.node_count) { return false }
  for at in 1..nodes.size {
    invariant every before in 1..at { nodes[before - 1] < nodes[before] }

    if nodes[at - 1] >= nodes[at] { return false }
  }

  is_inside = members(nodes, graph.node_count)
  cluster.edge_count == graph.edges.count(((a, b)) => is_inside[a] and is_inside[b])
    and cluster.edge_count > i128(layer_count - 1) * (nodes.size - 1)
}

fn confirm_forests(graph: Graph, forests: [List<Size>]) -> Bool {
  claim result == every forest in forests { is_forest(graph, forest) }
  claim never panics

  var names = List.filled(graph.node_count, u32(0))
  for done, forest in forests {
    invariant every seen in forests[..done] { is_forest(graph, seen) }

    proof if is_forest(graph, forest) { counting.forest_is_small(graph, forest) }
    if forest.size > graph.node_count or forest.any(edge => edge >= graph.edges.size) {
      return false
    }

    // Naming the nodes afresh keeps the cost of a small forest from growing with the graph.
    edges = forest.map(edge => graph.edges[edge])
    name_ends(edges, edit names)

    if not confirm_no_loop(edges, names) { return false }
  }

  true
}

// A node's name is its position among the edges' ends, so no two named nodes share one.
spec fn is_named(edges: [Edge], names: [u32], node: Int) -> Bool {
  name = names.get(node) else return false
  (a, b) = edges.get(name / 2) else return false
  node == if name % 2 == 0 { a } else { b }
}

fn name_ends(edges: [Edge], edit names: [u32]) {
  proved require edges.size <= max_count
  proved require every edge in edges { has_ends_below(edge, names.size) }
  claim every (a, b) in edges { is_named(edges, names, a) and is_named(edges, names, b) }
  claim never panics

  for at, (a, b) in edges {
    names[a] = u32(2 * at)
    names[b] = u32(2 * at + 1)
  }
}

fn confirm_no_loop(edges: [Edge], names: [u32]) -> Bool {
  proved require every (a, b) in edges { is_named(edges, names, a) and is_named(edges, names, b) }
  claim result == has_no_loop(edges)
  claim never panics

  var sets = UnionFind()
  for at, (a, b) in edges {
    invariant every x in 0..names.size {
      every y in 0..names.size {
        if is_named(edges, names, x) and is_named(edges, names, y) {
          connects(edges[..at], x, y)
            == (sets.smallest_in_set(names[x]) == sets.smallest_in_set(names[y]))
        }
      }
    }

    proof counting.a_loop_stays(edges, at + 1)
    if not sets.union(names[a], names[b]) { return false }
  }

  true
}

// How often each edge is used, where 2 stands for any more than once.
fn count_uses(graph: Graph, forests: [List<Size>]) -> List<Int> {
  proved require every forest in forests {
    every edge in forest { edge < graph.edges.size }
  }

  claim result.size == graph.edges.size
  claim every edge in 0..result.size { result[edge] == min(times_used(forests, edge), 2) }
  claim never panics

  var counts = List.filled(graph.edges.size, 0)
  for done, forest in forests {
    for at, number in forest {
      invariant every edge in 0..counts.size {
        counts[edge]
          == min(times_used(forests[..done], edge) + forest[..at].count(other => other == edge), 2)
      }

      counts[number] = min(counts[number] + 1, 2)
    }
  }

  counts
}
