import ./model

test "a swap makes room where adding edges in order would leave one out" {
  // Added in order, the first forest is a star, and the second can't take the whole triangle.
  graph = Graph(4, [(0, 1), (0, 2), (0, 3), (1, 2), (2, 3), (1, 3)])
  expect fill(graph, 2).edge_lists().map(forest => forest.size) == [3, 3]
}

fn expect_full(graph: Graph, count: Size) {
  forests = fill(graph, count).edge_lists()
  expect forests.size == count and forests.all(forest => model.has_no_loop(graph, forest))
  expect forests.sum(forest => forest.size) == model.most_edges(graph, count)
}

type FewForests = Int where 0 <= it <= 5

test "the forests hold as many edges as any can" (edges: model.SmallEdges, count: FewForests) {
  expect_full(model.small_graph(edges), count)
}

test "they do so when there are just enough edges to fill them" {
  count = each(1..=5)
  for seed in 0..20 {
    expect_full(model.random_graph(u64(seed), 7, count * 6), count)
  }
}
