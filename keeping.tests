import random
import ./answers
import ./forests { pack_trees, pack_trees_keeping }
import ./model
import ./multigraph { max_count }

// Its edges are (0, 1), (0, 2), (0, 3), (1, 2), (1, 3) and (2, 3).
fn four_clique() -> Graph { Graph(4, model.clique(0, 4)) }

fn two_nodes() -> Graph { Graph(2, [(0, 1), (1, 1), (0, 1), (1, 0)]) }

test "the given tree comes first, in increasing order" {
  expect pack_trees_keeping(four_clique(), [5, 0, 3]) == Packing {
    trees: [[0, 3, 5], [1, 2, 4]],
    partition: Partition { part_of: [0, 1, 2, 3], part_count: 4, crossing_count: 6 },
  }

  expect pack_trees_keeping(four_clique(), [1, 2, 4]).trees == [[1, 2, 4], [0, 3, 5]]
}

test "the tree stays as it is when edges are added" {
  ring: List<(Int, Int)> = [(0, 1), (1, 2), (2, 3), (3, 0)]
  expect pack_trees_keeping(Graph(4, ring), [1, 2, 3]).trees == [[1, 2, 3]]
  expect pack_trees_keeping(Graph(4, ring + [(0, 2), (1, 3)]), [1, 2, 3]).trees
    == [[1, 2, 3], [0, 4, 5]]
}

test "the very edge that was given is kept, and not one that's parallel to it" {
  trees = pack_trees_keeping(two_nodes(), [3]).trees
  expect trees[0] == [3] and trees[1..].sorted() == [[0], [2]]
}

test "a tree that takes every edge at a node is in the way of a second" {
  expect pack_trees_keeping(four_clique(), [2, 0, 1]) fails TreeInTheWay {
    trees: [[0, 1, 2]],
    partition: Partition { part_of: [0, 1, 1, 1], part_count: 2, crossing_count: 0 },
    best: Packing { trees: [_, _], .. },
  }
}

test "a star can cost one of five trees, where a path costs none" {
  spokes: List<(Int, Int)> = [(0, 1), (0, 2), (0, 3)]
  rim = model.clique(1, 4)
  graph = Graph(4, spokes + spokes + rim + rim + rim)
  expect refusal(graph, [0, 1, 2]) == "the graph has 5 trees, but only 4 if the given tree is kept"
  expect pack_trees_keeping(graph, [0, 1, 2]) fails TreeInTheWay {
    partition: Partition { part_of: [0, 1, 1, 1], part_count: 2, crossing_count: 3 },
    ..,
  }

  trees = pack_trees_keeping(graph, [0, 6, 8]).trees
  expect trees.size == 5 and trees[0] == [0, 6, 8]
}

test "a tree that the package packed can be in the way once a link is added" {
  links: List<(Int, Int)> = [(0, 1), (0, 2), (0, 3), (1, 2), (2, 3)]
  expect pack_trees(Graph(4, links)).trees == [[0, 1, 2]]
  expect pack_trees_keeping(Graph(4, links), [0, 1, 2]).trees == [[0, 1, 2]]
  expect pack_trees_keeping(Graph(4, links + [(1, 3)]), [0, 1, 2]) fails TreeInTheWay {
    trees: [[0, 1, 2]],
    best: Packing { trees: [_, _], .. },
    ..,
  }
}

test "the first of the leaves' and spines' trees is kept, whichever two spines are linked" {
  links = List<(Int, Int)>.filled_by(32 * 8, at => (at / 8, 32 + at % 8))
  in_service = pack_trees(Graph(40, links)).trees[0]
  for added in model.clique(32, 40) {
    found = pack_trees_keeping(Graph(40, links + [added]), in_service.map(edge => Int(edge)))
    expect found.trees.size == 6 and found.trees[0] == in_service
  }
}

test "too few nodes are refused before the list is read" {
  tree: List<Int> = each([7], [])
  expect pack_trees_keeping(Graph(each(0, 1), []), tree) fails TooFewNodes {}
}

test "the first number that isn't an edge is named, even after a loop" {
  expect pack_trees_keeping(four_clique(), [0, 3, 1, 9, -1]) fails NoSuchEdge { edge: 9 }

  edge = each(-1, 6, Int.min_value(), Int.max_value())
  expect pack_trees_keeping(four_clique(), [5, 0, 3, edge]) fails NoSuchEdge { edge }
}

test "the first edge that closes a loop is named, even if a node is unreached" {
  expect pack_trees_keeping(four_clique(), [0, 3, 1, 5]) fails ClosesLoop { edge: 1 }
  expect pack_trees_keeping(four_clique(), [1, 3, 0, 1]) fails ClosesLoop { edge: 0 }
}

test "a self-loop, a parallel edge and a second listing each close a loop" {
  expect pack_trees_keeping(two_nodes(), [1]) fails ClosesLoop { edge: 1 }
  expect pack_trees_keeping(two_nodes(), [3, 0]) fails ClosesLoop { edge: 0 }
  expect pack_trees_keeping(four_clique(), [0, 3, 5, 3]) fails ClosesLoop { edge: 3 }
}

test "the lowest node that isn't joined to node 0 is named" {
  expect pack_trees_keeping(four_clique(), [0, 5]) fails UnreachedNode { node: 2 }
  expect pack_trees_keeping(four_clique(), [3, 5]) fails UnreachedNode { node: 1 }
  expect pack_trees_keeping(four_clique(), [3, 0]) fails UnreachedNode { node: 3 }
  expect pack_trees_keeping(four_clique(), []) fails UnreachedNode { node: 1 }
  expect pack_trees_keeping(Graph(max_count, [(1, 0)]), [0]) fails UnreachedNode { node: 2 }
}

test "a refusal's message says what's wrong with the tree" {
  expect ClosesLoop { edge: 1 }.text() == "edge 1 closes a loop, so the edges aren't a tree"
  expect UnreachedNode { node: 2 }.text() == "the tree doesn't join node 2 to node 0"
  expect refusal(four_clique(), [0, 1, 2])
    == "the graph has 2 trees, but only 1 if the given tree is kept"
}

fn refusal(graph: Graph, list: [Int]) -> Text {
  _ = pack_trees_keeping(graph, list) catch e { return "{e}" }
  "no refusal"
}

test "a mistyped edge is only said not to be in the graph" {
  expect refusal(four_clique(), [0, 3, 9]) == "edge 9 isn't in the graph"
}

fn fault_of(graph: Graph, list: [Int]) -> model.Fault? {
  _ = pack_trees_keeping(graph, list) catch e {
    return match e {
      TooFewNodes(_) => :too_few_nodes
      NoSuchEdge { edge } => :no_such_edge(edge)
      ClosesLoop { edge } => :closes_loop(edge)
      UnreachedNode { node } => :unreached(node)
      TreeInTheWay(_) => none
    }
  }

  none
}

type SmallNumber = Int where -1 <= it <= 8

test "a list is refused just as the model refuses it" (
  edges: model.SmallEdges,
  numbers: List<SmallNumber>,
) {
  graph = model.small_graph(edges)
  list = numbers.map(number => Int(number))
  for size in 0..=list.size {
    expect fault_of(graph, list[..size]) == model.first_fault(graph, list[..size])
  }
}

test "a refusal only speaks of what the call was given" (
  edges: model.SmallEdges,
  numbers: List<SmallNumber>,
) {
  list = numbers.map(number => Int(number))
  for size in 0..=list.size {
    message = refusal(model.small_graph(edges), list[..size])
    expect not ["require", "cost", "layer"].any(word => message.contains(word))
  }
}

// A spanning tree in a drawn order, if the graph has any.
fn drawn_tree(edit rng: random.Rng, graph: Graph) -> List<Size>? {
  var order = List<Size>.filled_by(graph.edges.size, edge => edge), tree = List<Size>()
  rng.shuffle(edit order)
  for edge in order {
    if model.has_no_loop(graph, tree + [edge]) { tree.push(edge) }
  }

  if graph.node_count >= 2 and model.piece_count(graph, tree) == 1 { tree } else { none }
}

type Outcome = kept(Packing) | refused(TreeInTheWay)

fn outcome(graph: Graph, tree: [Size]) -> Outcome {
  :kept(pack_trees_keeping(graph, tree.map(edge => Int(edge))) catch TreeInTheWay(refusal) {
    return :refused(refusal)
  })
}

// Keeps a tree, confirms the outcome by the model's rules, and returns the numbers of trees with
// that one and at best.
fn tree_counts(graph: Graph, tree: [Size]) -> (Int, Int) {
  found = outcome(graph, tree)
  expect found == outcome(graph, tree.sorted())

  (trees, best) = match found {
    :kept(packing) => (packing.trees, packing)
    :refused(refusal) => {
      expect refusal.trees.size < refusal.best.trees.size
      answers.expect_too_sparse(model.remainder(graph, tree), refusal.partition, refusal.trees.size)
      (refusal.trees, refusal.best)
    }
  }

  expect trees[0] == tree.sorted()
  answers.expect_trees(graph, trees)
  answers.expect_packing(graph, best)
  (trees.size, best.trees.size)
}

test "keeping a tree finds as many trees as the model" (edges: model.SmallEdges, seed: u64) {
  var rng = random.new(seed)
  graph = model.small_graph(edges)
  tree = drawn_tree(edit rng, graph) else return
  expect tree_counts(graph, tree)
    == (1 + model.most_trees(model.remainder(graph, tree)), model.most_trees(graph))
}

test "counting confirms both outcomes on graphs too large for the model" {
  var rng = random.new(1), losses = Set<Int>()
  for seed in 0..60 {
    graph = model.random_graph(u64(seed), 12, rng.between(40, 150))
    tree = drawn_tree(edit rng, graph) else continue
    (with_tree, at_best) = tree_counts(graph, tree)
    losses.add(at_best - with_tree)
  }

  expect losses.has(0) and losses.has(1)
}

test "a star leaves no room for any of a clique's other trees" {
  node_count = each(2..=12)
  star = List<Size>.filled_by(node_count - 1, edge => edge)
  expect tree_counts(Graph(node_count, model.clique(0, node_count)), star) == (1, node_count / 2)
}
