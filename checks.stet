// Checks an answer before it's returned. The checks assume nothing about the search, and each is
// proved to pass only what the definitions in rules.stet allow.

import graph { UnionFind }
import ./counting
import ./layering { Cluster }
import ./multigraph { Edge, Graph }
import ./packing { Partition }
import ./rules { connects, edges_of, has_no_loop, is_forest, times_used }

pub fn confirm_trees(graph: Graph, trees: [List<Size>]) -> Bool {
  claim if result { rules.is_packing(graph, trees) }

  if not confirm_forests(graph, trees) { return false }
  if trees.any(tree => tree.size != graph.node_count - 1) { return false }
  prove every tree in trees { rules.reaches_every_node(graph, tree) } by {
    counting.full_forest_spans(graph, tree)
  }

  count_uses(graph, trees).all(count => count <= 1)
}

pub fn confirm_layers(graph: Graph, layers: [List<Size>]) -> Bool {
  claim if result { rules.is_layering(graph, layers) }

  confirm_forests(graph, layers) and count_uses(graph, layers).all(count => count == 1)
}

pub fn confirm_partition(graph: Graph, partition: Partition, tree_count: Size) -> Bool {
  claim if result { rules.is_too_sparse(graph, partition, tree_count) }

  Partition { part_of, part_count, crossing_count } = partition
  if part_of.size != graph.node_count or not 2 <= part_count <= part_of.size { return false }
  if not part_of.all(part => 0 <= part < part_count) { return false }

  members(part_of, part_count).all(is_used => is_used)
    and crossing_count == graph.edges.count(((a, b)) => part_of[a] != part_of[b])
    and crossing_count < i128(tree_count + 1) * (part_count - 1)
}

// For each number below `limit`, whether the list has it.
fn members(numbers: [Int], limit: Size) -> List<Bool> {
  proved require every number in numbers { 0 <= number < limit }
  claim result.size == limit
  claim every number in 0..limit { result[number] == numbers.has(number) }

  var flags = List.filled(limit, false)
  for number in numbers { flags[number] = true }

  flags
}

pub fn confirm_cluster(graph: Graph, cluster: Cluster, layer_count: Size) -> Bool {
  claim result == rules.is_too_dense(graph, cluster, layer_count)

  nodes = cluster.nodes
  if nodes.size < 2 or not nodes.all(node => 0 <= node < graph.node_count) { return false }
  for at in 1..nodes.size {
    invariant every before in 1..at { nodes[before - 1] < nodes[before] }

    if nodes[at - 1] >= nodes[at] { return false }
  }

  is_inside = members(nodes, graph.node_count)
  cluster.edge_count == graph.edges.count(((a, b)) => is_inside[a] and is_inside[b])
    and cluster.edge_count > i128(layer_count - 1) * (nodes.size - 1)
}

fn confirm_forests(graph: Graph, forests: [List<Size>]) -> Bool {
  claim if result {
    every forest in forests { is_forest(graph, forest) }
  }

  var names = List.filled(graph.node_count, u32(0))
  for forest in forests {
    if forest.size > graph.edges.size or forest.any(edge => edge >= graph.edges.size) {
      return false
    }

    // Naming the nodes afresh keeps the cost of a small forest from growing with the graph.
    edges = forest.map(edge => graph.edges[edge])
    for at, (a, b) in edges {
      names[a] = u32(2 * at)
      names[b] = u32(2 * at + 1)
    }

    prove edges == edges_of(graph, forest)
    if not confirm_no_loop(edges, names) { return false }
  }

  true
}

// Two nodes that shared a name could only make it see a loop that isn't there.
fn confirm_no_loop(edges: [Edge], names: [u32]) -> Bool {
  proved require every (a, b) in edges { 0 <= a < names.size and 0 <= b < names.size }
  claim if result { has_no_loop(edges) }

  var sets = UnionFind()
  for at, (a, b) in edges {
    invariant every x in 0..names.size {
      every y in 0..names.size {
        if connects(edges[..at], x, y) {
          sets.smallest_in_set(names[x]) == sets.smallest_in_set(names[y])
        }
      }
    }

    if not sets.union(names[a], names[b]) { return false }
  }

  true
}

fn count_uses(graph: Graph, forests: [List<Size>]) -> List<Int> {
  proved require every forest in forests {
    every edge in forest { edge < graph.edges.size }
  }

  claim result.size == graph.edges.size
  claim every edge in 0..result.size { result[edge] == times_used(forests, edge) }

  var counts = List.filled(graph.edges.size, 0)
  for done, forest in forests {
    for at, number in forest {
      invariant every edge in 0..counts.size {
        counts[edge]
          == times_used(forests[..done], edge) + forest[..at].count(other => other == edge)
      }

      counts[number] += 1
    }
  }

  counts
}
