import ./model

type FewTrees = Int where 1 <= it <= 5

test "it finds a shortage just if the model has too few trees" (
  edges: model.SmallEdges,
  tree_count: FewTrees,
) {
  graph = model.small_graph(edges)
  if graph.node_count < 2 { return }

  order = ordering.insertion_order(graph)
  expect (Lookout(graph, order, tree_count).shortage is none)
    == (model.most_trees(graph) >= tree_count)
}

test "it pays for one search before it starts the next" {
  // Each of the first three pairs has an edge to spare, and node 4 has none.
  graph = Graph(5, [(0, 1), (1, 2), (2, 3), (0, 1), (1, 2), (2, 3)])
  order: List<u32> = [0, 1, 2, 3, 4, 5]
  var lookout = Lookout { graph, order, tree_count: 1, filling: Filling(graph, order, 1) }
  for _ in 0..10 { lookout.advance(0) }
  expect lookout.shortage is none and lookout.filling?.done == 4

  for _ in 0..10 { lookout.advance(1) }
  expect lookout.shortage?.part_of == [0, 0, 0, 0, 1]
}
