test "an edge goes in the first forest where it closes no loop" {
  graph = Graph(3, [(0, 1), (0, 1), (1, 2), (0, 2), (1, 2)])
  var forests = Forests(graph, 3)
  for edge in 0..5 { forests.add(edge) }
  expect forests.edge_lists() == [[0, 2], [1, 3], [4]]
}

test "there's no room between nodes that every forest connects" {
  graph = Graph(3, [(0, 1), (0, 1), (0, 1), (1, 2)])
  var forests = Forests(graph, 2)
  forests.add(0)
  expect forests.has_room(0, 1)
  forests.add(1)
  expect not forests.has_room(0, 1) and not forests.has_room(2, 2)
  expect forests.has_room(1, 2)
}

test "joining two paths at their far ends leaves one root" {
  graph = Graph(6, [(0, 1), (1, 2), (3, 4), (4, 5), (2, 5)])
  var forests = Forests(graph, 1)
  for edge in 0..5 { forests.add(edge) }
  expect forests.links.map(link => link?.parent) == [1, 2, 5, 4, 5, none]
}

test "memory follows the edges, and not the number of forests" {
  graph = Graph(1000, List.filled(500, (0, 1)))
  expect Forests(graph, 500).links.size == 1000
}
