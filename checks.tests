import ./model

// A triangle whose first side is doubled.
fn triangle() -> Graph { Graph(3, [(0, 1), (1, 2), (2, 0), (1, 0)]) }

test "trees have to reach every node, with no loop and no shared edge" {
  expect confirm_trees(triangle(), [[0, 1], [2, 3]]) and confirm_trees(triangle(), [[1, 3]])
  expect not confirm_trees(triangle(), [[0, 1], [2]])
  expect not confirm_trees(triangle(), [[0, 1], [1, 2]])
  expect not confirm_trees(triangle(), [[0, 3]])
  expect not confirm_trees(triangle(), [[0, 0]])
  expect not confirm_trees(triangle(), [[0, 4]])
}

test "layers have to hold each edge once, with no loop" {
  expect confirm_layers(triangle(), [[0, 1], [2, 3]])
  expect not confirm_layers(triangle(), [[0, 1], [2]])
  expect not confirm_layers(triangle(), [[0, 1], [2, 3], [1]])
  expect not confirm_layers(triangle(), [[0, 1], [2, 3], [4]])
  expect not confirm_layers(triangle(), [[0, 1, 2], [3]])
  expect not confirm_layers(triangle(), [[0, 3], [1, 2]])
}

test "a partition has to be counted truly, and be too sparse for one more tree" {
  apart = Partition { part_of: [0, 0, 1], part_count: 2, crossing_count: 2 }
  expect confirm_partition(triangle(), apart, 2)
  expect not confirm_partition(triangle(), apart, 1)
  expect not confirm_partition(triangle(), Partition { ..apart, crossing_count: 1 }, 2)

  // An empty part would make a tree seem to need more edges than it does.
  expect not confirm_partition(triangle(), Partition { ..apart, part_count: 3 }, 1)

  part_of: List<Int> = each([0, 1], [0, 0, 1, 1], [0, 0, 2], [0, 0, -1])
  expect not confirm_partition(triangle(), Partition { ..apart, part_of }, 2)
}

test "a cluster has to be counted truly, and be too dense for one layer fewer" {
  expect confirm_cluster(triangle(), Cluster { nodes: [0, 1], edge_count: 2 }, 2)
  expect not confirm_cluster(triangle(), Cluster { nodes: [0, 1], edge_count: 2 }, 3)
  expect not confirm_cluster(triangle(), Cluster { nodes: [1, 2], edge_count: 2 }, 2)
  expect not confirm_cluster(triangle(), Cluster { nodes: [0, 1, 2], edge_count: 4 }, 3)

  nodes: List<Int> = each([], [0], [0, 0, 1], [0, 1, 3], [-1, 0, 1])
  expect not confirm_cluster(triangle(), Cluster { nodes, edge_count: 2 }, 1)
}

test "the check for loops agrees with the model" (
  edges: model.SmallEdges,
  forests: List<List<model.SmallNode>>,
) {
  graph = model.small_graph(edges)
  chosen = forests.map(forest => forest.filter(edge => edge < edges.size).map(edge => Size(edge)))
  expect confirm_forests(graph, chosen) == chosen.all(forest => model.has_no_loop(graph, forest))
}
