import ./model

test "a swap makes room where adding edges in order would leave one out" {
  // Added in order, the first forest is a star, and the second can't take the whole triangle.
  graph = Graph(4, [(0, 1), (0, 2), (0, 3), (1, 2), (2, 3), (1, 3)])
  var forests = Forests(graph, 2), search = Search(forests)
  for edge in 0..5 { search.insert(edit forests, edge) }
  expect forests.edge_lists() == [[0, 1, 2], [3, 4]] and not forests.has_room(1, 3)

  search.insert(edit forests, 5)
  expect forests.edge_lists() == [[1, 2, 5], [0, 3, 4]]
}

test "an edge takes the place of one of a higher rank, and never of one that ties" {
  graph = Graph(4, [(0, 1), (1, 2), (2, 3), (3, 0)])
  var forests = without_swaps(graph, [0, 1, 2], 1), search = Search(forests)
  search.insert(edit forests, 3, [6, 9, 7, 5])
  expect forests.edge_lists() == [[0, 2, 3]] and forests.clump_list() == [0, 1, 2, 3]

  search.insert(edit forests, 1, [6, 7, 7, 5])
  expect forests.edge_lists() == [[0, 2, 3]] and forests.clump_list() == [0, 0, 0, 0]
}

test "the nodes around an edge that can't fit become a clump" {
  graph = Graph(5, [(0, 1), (1, 2), (2, 3), (3, 1), (3, 4)])
  expect fill(graph, ordering.insertion_order(graph), 1).clump_list() == [0, 1, 1, 1, 4]
}

fn expect_full(graph: Graph, count: Size) {
  filled = fill(graph, ordering.insertion_order(graph), count)
  forests = filled.edge_lists()
  expect forests.size == count and forests.all(forest => model.has_no_loop(graph, forest))
  expect forests.sum(forest => forest.size) == model.most_edges(graph, count)

  // The clumps account for every edge that's left out.
  clump_of = filled.clump_list().map(clump => Int(clump))
  expect forests.sum(forest => forest.size)
    == model.crossing_count(graph, clump_of) + count * (graph.node_count - Set.of(clump_of).size)
}

type FewForests = Int where 1 <= it <= 5

test "the forests hold as many edges as any can" (edges: model.SmallEdges, count: FewForests) {
  expect_full(model.small_graph(edges), count)
}

test "they do so when there are just enough edges to fill them" {
  count = each(1..=5)
  for seed in 0..20 {
    expect_full(model.random_graph(u64(seed), 7, count * 6), count)
  }
}

test "they do so when there are many forests" {
  count = each(17, 32)
  for seed in 0..10 {
    expect_full(model.random_graph(u64(seed), 6, count * (4 + seed % 3)), count)
  }
}
