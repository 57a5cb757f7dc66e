// Confirms the package's answers and evidence as a user would, by the model's rules. The package's
// types are only read, and nothing here relies on its checks or on rules.stet.

import ./cheapest { CheapestTrees }
import ./layering { Cluster }
import ./model
import ./multigraph { Graph }
import ./packing { Packing, Partition }

// Spanning trees that share no edge, each in increasing order.
pub fn expect_trees(graph: Graph, trees: [List<Size>]) {
  used = trees.flat_map(tree => tree)
  expect Set.of(used).size == used.size
  for tree in trees {
    expect model.has_no_loop(graph, tree) and model.piece_count(graph, tree) == 1
    expect tree.is_sorted()
  }
}

// A partition that has too few crossing edges for `tree_count` trees.
pub fn expect_too_sparse(graph: Graph, partition: Partition, tree_count: Int) {
  Partition { part_of, part_count, crossing_count } = partition
  expect part_of.size == graph.node_count
  expect Set.of(part_of).keys() == List.filled_by(part_count, part => part)
  expect crossing_count == model.crossing_count(graph, part_of)
  expect crossing_count < tree_count * (part_count - 1)
}

// Trees, and a partition that rules out one more.
pub fn expect_packing(graph: Graph, packing: Packing) {
  expect_trees(graph, packing.trees)
  expect_too_sparse(graph, packing.partition, packing.trees.size + 1)
}

// A cluster that has more edges than `forest_count` forests could hold.
pub fn expect_too_dense(graph: Graph, cluster: Cluster, forest_count: Int) {
  Cluster { nodes, edge_count } = cluster
  expect nodes.size >= 2 and nodes.is_sorted() and Set.of(nodes).size == nodes.size
  expect edge_count == model.inner_count(graph, nodes)
  expect edge_count > forest_count * (nodes.size - 1)
}

// Groups that nest, are fewer than the nodes, and show that no trees are cheaper.
pub fn expect_groups(graph: Graph, costs: [Int], required: [Int], found: CheapestTrees) {
  expect found.groups.group_of.size == graph.node_count
  expect found.groups.parent_of.size < graph.node_count

  groups = model.group_nodes(found.groups.group_of, found.groups.parent_of)
  for group, nodes in groups { expect found.groups.nodes_in(group) == nodes }

  node_sets = groups.map(nodes => Set.of(nodes))
  for nodes in node_sets {
    expect node_sets.all(other => {
      not nodes.has_any(other) or nodes.has_all(other) or other.has_all(nodes)
    })
  }

  expect model.shows_cheapest(graph, costs, required, found.trees, groups)
}
