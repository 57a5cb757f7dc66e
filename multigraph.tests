test "a graph keeps its edges in order, including parallel ones" {
  graph = Graph(3, [(0, 1), (1, 0), (2, 2)])
  expect graph.node_count == 3 and graph.edges == [(0, 1), (1, 0), (2, 2)]
}

test "an edge has to end at nodes of the graph" {
  expect Graph(2, [(0, 1), (1, 2)]) fails NoSuchNode { edge: 1, node: 2 }
  expect Graph(2, [(-1, 1)]) fails NoSuchNode { edge: 0, node: -1 }
  expect Graph(0, [(0, 0)]) fails NoSuchNode { edge: 0, node: 0 }
}

test "a failure names the first edge at fault" {
  expect Graph(2, [(0, 1), (1, 5), (7, 0), (1, 0), (0, -1)]) fails NoSuchNode { edge: 1, node: 5 }
}

test "node numbers have to fit in the search's tables" {
  expect Graph(max_count, []).node_count == max_count
  expect Graph(max_count + 1, []) fails TooLarge {}
}

test "a graph that's too large is refused for that, and not for its edges" {
  expect Graph(max_count + 1, [(-1, 0)]) fails TooLarge {}
}

test "a degree counts parallel edges, but not an edge from a node to itself" {
  expect Graph(4, [(0, 1), (1, 0), (1, 2), (2, 2)]).degrees() == [2, 3, 1, 0]
}

test "a failure's message says what's wrong" {
  expect NoSuchNode { edge: 1, node: 5 }.text() == "edge 1 ends at node 5, which isn't in the graph"
  expect TooLarge {}.text() == "a graph can have at most 1073741824 nodes, and as many edges"
}
