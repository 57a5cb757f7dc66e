import ./model

test "the nodes around an edge that can't fit become a clump" {
  graph = Graph(5, [(0, 1), (1, 2), (2, 3), (3, 1), (3, 4)])
  expect fill(graph, ordering.insertion_order(graph), 1).clump_list() == [0, 1, 1, 1, 4]
}

fn expect_full(graph: Graph, count: Size) {
  filled = fill(graph, ordering.insertion_order(graph), count)
  forests = filled.edge_lists()
  expect forests.size == count and forests.all(forest => model.has_no_loop(graph, forest))
  expect forests.sum(forest => forest.size) == model.most_edges(graph, count)

  // The clumps account for every edge that's left out.
  clump_of = filled.clump_list().map(clump => Int(clump))
  expect forests.sum(forest => forest.size)
    == model.crossing_count(graph, clump_of) + count * (graph.node_count - Set.of(clump_of).size)
}

type FewForests = Int where 1 <= it <= 5

test "the forests hold as many edges as any can" (edges: model.SmallEdges, count: FewForests) {
  expect_full(model.small_graph(edges), count)
}

test "they do so when there are just enough edges to fill them" {
  count = each(1..=5)
  for seed in 0..20 {
    expect_full(model.random_graph(u64(seed), 7, count * 6), count)
  }
}

test "they do so when there are many forests" {
  count = each(17, 32)
  for seed in 0..10 {
    expect_full(model.random_graph(u64(seed), 6, count * (4 + seed % 3)), count)
  }
}
