test "the edges are settled one at a time, and a drafted one needs no search" {
  graph = Graph(3, [(0, 1), (1, 2), (0, 2)])
  ranks = ranks_of([5, 3, 9], [2])
  order: List<u32> = [2, 1, 0]
  var selection = Selection(graph, ranks, order, 1)
  expect selection.settle_next() is none and selection.settle_next() is none
  expect not selection.is_finished()

  expect selection.settle_next() is not none and selection.is_finished()
  expect selection.forests.edge_lists() == [[1, 2]]
  expect selection.history.groups.nodes_in(0) == [0, 1, 2]
}

test "it goes on past a required edge that doesn't fit, and past a lack of edges" {
  graph = Graph(4, [(0, 1), (0, 1), (1, 2)])
  ranks = ranks_of([1, 1, 1], [0, 1])
  order: List<u32> = [0, 1, 2]
  var selection = Selection(graph, ranks, order, 1)
  while not selection.is_finished() { _ = selection.settle_next() }
  expect selection.forests.edge_lists() == [[0, 2]]
}
