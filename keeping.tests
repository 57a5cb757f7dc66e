import ./model
import ./multigraph { max_count }

// Its edges are (0, 1), (0, 2), (0, 3), (1, 2), (1, 3) and (2, 3).
fn graph_k() -> Graph { Graph(4, model.clique(0, 4)) }

fn two_nodes() -> Graph { Graph(2, [(0, 1), (1, 1), (0, 1), (1, 0)]) }

test "a spanning tree is accepted" {
  check(graph_k(), [5, 0, 3])
  check(two_nodes(), [3])
}

test "too few nodes are refused before the list is read" {
  tree: List<Int> = each([7], [])
  expect check(Graph(each(0, 1), []), tree) fails TooFewNodes {}
}

test "the first number that isn't an edge is named, even after a loop" {
  expect check(graph_k(), [0, 3, 1, 9, -1]) fails NoSuchEdge { edge: 9 }

  edge = each(-1, 6, Int.min_value(), Int.max_value())
  expect check(graph_k(), [5, 0, 3, edge]) fails NoSuchEdge { edge }
}

test "the first edge that closes a loop is named, even if a node is unreached" {
  expect check(graph_k(), [0, 3, 1, 5]) fails ClosesLoop { edge: 1 }
  expect check(graph_k(), [1, 3, 0, 1]) fails ClosesLoop { edge: 0 }
}

test "a self-loop, a parallel edge and a second listing each close a loop" {
  expect check(two_nodes(), [1]) fails ClosesLoop { edge: 1 }
  expect check(two_nodes(), [3, 0]) fails ClosesLoop { edge: 0 }
  expect check(graph_k(), [0, 3, 5, 3]) fails ClosesLoop { edge: 3 }
}

test "the lowest node that isn't joined to node 0 is named" {
  expect check(graph_k(), [0, 5]) fails UnreachedNode { node: 2 }
  expect check(graph_k(), [3, 5]) fails UnreachedNode { node: 1 }
  expect check(graph_k(), [3, 0]) fails UnreachedNode { node: 3 }
  expect check(graph_k(), []) fails UnreachedNode { node: 1 }
  expect check(Graph(max_count, [(1, 0)]), [0]) fails UnreachedNode { node: 2 }
}

test "a refusal's message says what's wrong with the tree" {
  expect ClosesLoop { edge: 1 }.text() == "edge 1 closes a loop, so the edges aren't a tree"
  expect UnreachedNode { node: 2 }.text() == "the tree doesn't join node 2 to node 0"
}
