import ./forests { pack_trees, pack_trees_keeping }
import ./model
import ./multigraph { max_count }

// Its edges are (0, 1), (0, 2), (0, 3), (1, 2), (1, 3) and (2, 3).
fn graph_k() -> Graph { Graph(4, model.clique(0, 4)) }

fn two_nodes() -> Graph { Graph(2, [(0, 1), (1, 1), (0, 1), (1, 0)]) }

test "the given tree comes first, in increasing order" {
  expect pack_trees_keeping(graph_k(), [5, 0, 3]) == Packing {
    trees: [[0, 3, 5], [1, 2, 4]],
    partition: Partition { part_of: [0, 1, 2, 3], part_count: 4, crossing_count: 6 },
  }

  expect pack_trees_keeping(graph_k(), [1, 2, 4]).trees == [[1, 2, 4], [0, 3, 5]]
}

test "the tree stays as it is when edges are added" {
  ring: List<(Int, Int)> = [(0, 1), (1, 2), (2, 3), (3, 0)]
  expect pack_trees_keeping(Graph(4, ring), [1, 2, 3]).trees == [[1, 2, 3]]
  expect pack_trees_keeping(Graph(4, ring + [(0, 2), (1, 3)]), [1, 2, 3]).trees
    == [[1, 2, 3], [0, 4, 5]]
}

test "the very edge that was given is kept, and not one that's parallel to it" {
  trees = pack_trees_keeping(two_nodes(), [3]).trees
  expect trees[0] == [3] and trees[1..].sorted() == [[0], [2]]
}

test "a tree that takes every edge at a node is in the way of a second" {
  expect pack_trees_keeping(graph_k(), [2, 0, 1]) fails TreeInTheWay {
    trees: [[0, 1, 2]],
    partition: Partition { part_of: [0, 1, 1, 1], part_count: 2, crossing_count: 0 },
    best: Packing { trees: [_, _], .. },
  }
}

test "the first of the leaves' and spines' trees is kept, whichever two spines are linked" {
  links = List<(Int, Int)>.filled_by(32 * 8, at => (at / 8, 32 + at % 8))
  in_service = pack_trees(Graph(40, links)).trees[0]
  for added in model.clique(32, 40) {
    found = pack_trees_keeping(Graph(40, links + [added]), in_service.map(edge => Int(edge)))
    expect found.trees.size == 6 and found.trees[0] == in_service
  }
}

test "too few nodes are refused before the list is read" {
  tree: List<Int> = each([7], [])
  expect pack_trees_keeping(Graph(each(0, 1), []), tree) fails TooFewNodes {}
}

test "the first number that isn't an edge is named, even after a loop" {
  expect pack_trees_keeping(graph_k(), [0, 3, 1, 9, -1]) fails NoSuchEdge { edge: 9 }

  edge = each(-1, 6, Int.min_value(), Int.max_value())
  expect pack_trees_keeping(graph_k(), [5, 0, 3, edge]) fails NoSuchEdge { edge }
}

test "the first edge that closes a loop is named, even if a node is unreached" {
  expect pack_trees_keeping(graph_k(), [0, 3, 1, 5]) fails ClosesLoop { edge: 1 }
  expect pack_trees_keeping(graph_k(), [1, 3, 0, 1]) fails ClosesLoop { edge: 0 }
}

test "a self-loop, a parallel edge and a second listing each close a loop" {
  expect pack_trees_keeping(two_nodes(), [1]) fails ClosesLoop { edge: 1 }
  expect pack_trees_keeping(two_nodes(), [3, 0]) fails ClosesLoop { edge: 0 }
  expect pack_trees_keeping(graph_k(), [0, 3, 5, 3]) fails ClosesLoop { edge: 3 }
}

test "the lowest node that isn't joined to node 0 is named" {
  expect pack_trees_keeping(graph_k(), [0, 5]) fails UnreachedNode { node: 2 }
  expect pack_trees_keeping(graph_k(), [3, 5]) fails UnreachedNode { node: 1 }
  expect pack_trees_keeping(graph_k(), [3, 0]) fails UnreachedNode { node: 3 }
  expect pack_trees_keeping(graph_k(), []) fails UnreachedNode { node: 1 }
  expect pack_trees_keeping(Graph(max_count, [(1, 0)]), [0]) fails UnreachedNode { node: 2 }
}

test "a refusal's message says what's wrong with the tree" {
  expect ClosesLoop { edge: 1 }.text() == "edge 1 closes a loop, so the edges aren't a tree"
  expect UnreachedNode { node: 2 }.text() == "the tree doesn't join node 2 to node 0"

  var message = ""
  _ = pack_trees_keeping(graph_k(), [0, 1, 2]) catch e { message = "{e}" }
  expect message == "the graph has 2 trees, but only 1 if the given tree is kept"
}
