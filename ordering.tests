import ./model

test "the order has each edge once" (edges: model.SmallEdges) {
  expect insertion_order(model.small_graph(edges)).sorted()
    == List.filled_by(edges.size, edge => u32(edge))
}

test "a hub's edges go to its leaves" {
  graph = Graph(6, List.filled_by(5, leaf => (5, leaf)))
  var owned = List.filled_by(5, edge => OwnedEdge { edge: u32(edge), owner: 5, other: u32(edge) })
  even_out(edit owned, graph)
  expect Set.of(owned.map(each => each.owner)).size == 5
}

fn sorted_rounds(graph: Graph) -> List<u32> { rounds(graph, insertion_order(graph)).sorted() }

test "a round takes one edge from each owner, and none that joins a node to itself" {
  graph = Graph(4, List.filled(6, (0, 1)) + [(2, 3), (2, 2), (2, 2)])
  expect sorted_rounds(graph) == [0, 0, 1, 1, 1, 2, 2, 3, 3]
}

test "there's a round for each edge that a node owns, however many" {
  expect Set.of(sorted_rounds(Graph(2, List.filled(2_002, (0, 1))))).size == 1_001
}

test "edges are ordered by rank, and those that tie keep their insertion order" {
  graph = Graph(3, [(0, 1), (1, 2), (0, 2), (0, 1)])
  order = insertion_order(graph)
  expect order_by_rank(graph, order, [5, -2, 9, 0]) == [1, 3, 0, 2]
  expect order_by_rank(graph, order, [7, 7, 7, 7]) == order
}
