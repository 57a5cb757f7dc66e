import ./answers
import ./model

// Packs a graph, confirms the answer by the model's rules, and returns the number of trees.
fn tree_count(graph: Graph) -> Int {
  found = pack_trees(graph)
  answers.expect_packing(graph, found)
  found.trees.size
}

test "a clique has a tree for every two nodes" {
  node_count = each(2..=16)
  expect tree_count(Graph(node_count, model.clique(0, node_count))) == node_count / 2
}

test "two cliques have only as many trees as the edges between them" {
  graph = Graph(14, model.clique(0, 7) + model.clique(7, 14) + [(0, 7), (1, 8)])
  expect tree_count(graph) == 2
  expect pack_trees(graph).partition.part_of == [0, 0, 0, 0, 0, 0, 0, 1, 1, 1, 1, 1, 1, 1]
}

test "a partition allows as many trees as its crossing edges could complete" {
  expect Partition { part_of: [0, 1, 2], part_count: 3, crossing_count: each(4, 5) }.most_trees()
    == 2
}

test "parallel edges go in different trees" {
  expect pack_trees(Graph(2, [(0, 1), (1, 0), (0, 1)])).trees.sorted() == [[0], [1], [2]]
}

test "a graph that isn't connected has no trees" {
  expect tree_count(Graph(2, [])) == 0
  expect tree_count(Graph(7, model.clique(0, 6))) == 0
}

test "no tree uses an edge from a node to itself" {
  expect pack_trees(Graph(2, [(0, 0), (0, 1), (1, 1)])).trees == [[1]]
}

test "there's no most trees for fewer than two nodes" {
  expect pack_trees(Graph(each(0, 1), [])) fails TooFewNodes {}
}

test "packing finds as many trees as the model" (edges: model.SmallEdges) {
  graph = model.small_graph(edges)
  if graph.node_count >= 2 { expect tree_count(graph) == model.most_trees(graph) }
}

test "the partition confirms the trees of graphs too large for the model" {
  edges_per_node = each(3, 6, 12, 24)
  for seed in 0..10 {
    _ = tree_count(model.random_graph(u64(seed), 30, 30 * edges_per_node))
  }
}

// Layers a graph, confirms the answer by the model's rules, and returns the number of layers.
fn layer_count(graph: Graph) -> Int {
  Layering { layers, cluster } = split_into_layers(graph)
  expect layers.flat_map(layer => layer).sorted()
    == List<Size>.filled_by(graph.edges.size, edge => edge)
  expect layers.all(layer => model.has_no_loop(graph, layer) and layer.is_sorted())

  expect (cluster is none) == layers.is_empty()
  if cluster is some(dense) { answers.expect_too_dense(graph, dense, layers.size - 1) }
  layers.size
}

test "a clique needs a layer for every two nodes, rounded up" {
  node_count = each(2..=16)
  expect layer_count(Graph(node_count, model.clique(0, node_count))) == node_count.ceil_div(2)
}

test "the densest part of a sparse graph sets the number of layers" {
  path = List.filled_by(40, node => (node, node + 1))
  graph = Graph(41, path + model.clique(3, 6) + model.clique(20, 26))
  expect layer_count(graph) == 4
  expect split_into_layers(graph).cluster
    == Cluster { nodes: [20, 21, 22, 23, 24, 25], edge_count: 20 }
}

test "parallel edges go in different layers" {
  expect split_into_layers(Graph(9, [(7, 8), (8, 7)])).layers.sorted() == [[0], [1]]
  expect layer_count(Graph(9, [(7, 8), (8, 7), (0, 1)])) == 2
}

test "a graph with no edges has no layers" {
  expect split_into_layers(Graph(each(0, 1, 5), [])) == Layering { layers: [], cluster: none }
}

test "no layer can hold an edge from a node to itself" {
  expect split_into_layers(Graph(2, [(0, 1), (1, 1), (0, 0)])) fails SelfLoop { edge: 1 }
}

test "a graph of only self-loops has no tree and no layering" {
  graph = Graph(2, [(0, 0), (1, 1)])
  apart = Partition { part_of: [0, 1], part_count: 2, crossing_count: 0 }
  expect pack_trees(graph) == Packing { trees: [], partition: apart }
  expect cheapest_trees(graph, [1, 1], 1) fails TooFewEdges { partition: apart }
  expect split_into_layers(graph) fails SelfLoop { edge: 0 }
  expect pack_trees_keeping(graph, []) fails UnreachedNode { node: 1 }
}

test "a refusal's message says what's wrong" {
  expect SelfLoop { edge: 3 }.text() == "edge 3 joins a node to itself, so no layer can hold it"
  expect TooFewNodes {}.text() == "trees can only be packed in a graph of two or more nodes"
}

test "layering needs as few layers as the model" (edges: model.SmallEdges) {
  graph = model.small_graph(edges.filter(((a, b)) => a != b))
  expect layer_count(graph) == model.fewest_layers(graph)
}

test "the cluster confirms the layers of graphs too large for the model" {
  edges_per_node = each(1, 2, 4, 12)
  for seed in 0..10 {
    _ = layer_count(model.random_graph(u64(seed), 30, 30 * edges_per_node))
  }
}
