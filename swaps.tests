import ./filling
import ./multigraph { Graph }

test "a swap makes room where adding edges in order would leave one out" {
  // Added in order, the first forest is a star, and the second can't take the whole triangle.
  graph = Graph(4, [(0, 1), (0, 2), (0, 3), (1, 2), (2, 3), (1, 3)])
  var forests = Forests(graph, 2), search = Search(forests)
  for edge in 0..5 { search.insert(edit forests, edge) }
  expect forests.edge_lists() == [[0, 1, 2], [3, 4]] and not forests.has_room(1, 3)

  search.insert(edit forests, 5)
  expect forests.edge_lists() == [[1, 2, 5], [0, 3, 4]]
}

test "an edge takes the place of one of a higher rank, and never of one that ties" {
  graph = Graph(4, [(0, 1), (1, 2), (2, 3), (3, 0)])
  var forests = filling.without_swaps(graph, [0, 1, 2], 1), search = Search(forests)
  search.insert(edit forests, 3, [6, 9, 7, 5])
  expect forests.edge_lists() == [[0, 2, 3]] and forests.clump_list() == [0, 1, 2, 3]

  search.insert(edit forests, 1, [6, 7, 7, 5])
  expect forests.edge_lists() == [[0, 2, 3]] and forests.clump_list() == [0, 0, 0, 0]
}
