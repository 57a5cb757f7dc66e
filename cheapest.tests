import random
import ./answers
import ./forests { cheapest_trees }
import ./model
import ./multigraph { NoSuchEdge }
import ./packing { TooFewNodes }
import ./requests { CostOutOfRange, RequiredSelfLoop, TooFewTrees, WrongCostCount }

// Four nodes that are each joined to the others, with a second edge between 0 and 1.
fn clique() -> Graph {
  Graph(4, [(0, 1), (0, 2), (0, 3), (1, 2), (1, 3), (2, 3), (0, 1)])
}

// Its sides have three edges, two and one, and node 2 has a self-loop.
fn triangle() -> Graph {
  Graph(3, [(0, 1), (0, 1), (0, 1), (1, 2), (0, 2), (1, 2), (2, 2)])
}

const clique_costs: List<Int> = [1, 1, 1, 5, 6, 7, 9]
const triangle_costs: List<Int> = [1, 2, 3, 10, 20, 30, -5]

// The edges of all the trees together, and their total.
fn CheapestTrees.choice(self) -> (List<Size>, Int) {
  (@trees.flat_map(tree => tree).sorted(), @total_cost)
}

test "two trees cost less together than taking the cheapest one first" {
  expect cheapest_trees(clique(), clique_costs, 1).choice() == ([0, 1, 2], 3)
  expect cheapest_trees(clique(), clique_costs, 2).choice() == ([0, 1, 2, 3, 4, 5], 21)
}

test "a required edge is used, and counts once however often it's listed" {
  expect cheapest_trees(clique(), clique_costs, 2, [6, 6]).choice() == ([0, 1, 2, 3, 4, 6], 23)
  expect cheapest_trees(triangle(), triangle_costs, 2, [2]).choice() == ([0, 2, 3, 4], 34)
}

test "a self-loop is never used, however cheap" {
  expect cheapest_trees(triangle(), triangle_costs, 3).choice() == ([0, 1, 2, 3, 4, 5], 66)
}

test "negative costs are compared like any others" {
  graph = Graph(3, [(0, 1), (1, 2), (0, 2)])
  costs = [-5, -3, -1]
  expect cheapest_trees(graph, costs, 1).choice() == ([0, 1], -8)
  expect cheapest_trees(graph, costs, 1, [2]).choice() == ([0, 2], -6)
  expect cheapest_trees(graph, costs, 1, [0, 1, 2]) fails TooManyRequired {
    cluster: Cluster { nodes: [0, 1, 2], edge_count: 3 },
  }
}

fn numbers(from: Int, to: Int) -> List<Size> { List<Size>.filled_by(to - from, at => from + at) }

test "hundreds of trees take the cheapest edges of three trunks, until there are none left" {
  sides: List<(Int, Int)> = [(0, 1), (1, 2), (0, 2)]
  graph = Graph(3, sides.flat_map(side => List.filled(300, side)))
  costs = List.filled_by(900, edge => edge)
  expect cheapest_trees(graph, costs, 260).choice()
    == (numbers(0, 260) + numbers(300, 560), 145_340)
  expect cheapest_trees(graph, costs, 260, [899]).choice()
    == (numbers(0, 260) + numbers(300, 559) + [899], 145_680)
  expect cheapest_trees(graph, costs, 450).choice() == (numbers(0, 900), 404_550)
  expect cheapest_trees(graph, costs, 451) fails TooFewEdges {
    partition: Partition { part_of: [0, 1, 2], part_count: 3, crossing_count: 900 },
  }
}

test "each unused edge has a group that accounts for it" {
  found = cheapest_trees(triangle(), triangle_costs, 2)
  expect found.choice() == ([0, 1, 3, 4], 33)
  expect found.groups.nodes_in(0) == [0, 1] and found.groups.nodes_in(1) == [0, 1, 2]
}

test "required edges that don't fit are refused with a cluster, even if edges are lacking too" {
  expect cheapest_trees(triangle(), triangle_costs, 2, [0, 1, 2]) fails TooManyRequired {
    cluster: Cluster { nodes: [0, 1], edge_count: 3 },
  }

  expect cheapest_trees(Graph(3, [(1, 2), (2, 1), (1, 2)]), [1, 1, 1], 1, [
    0, 1, 2, 1,
  ]) fails TooManyRequired { cluster: Cluster { nodes: [1, 2], edge_count: 3 } }
}

test "which refusal is given depends on just the required edges, where the graph is short too" {
  graph = Graph(3, List.filled(3, (0, 1)))
  expect cheapest_trees(graph, [1, 1, 1], 2, [0, 1, 2]) fails TooManyRequired {
    cluster: Cluster { nodes: [0, 1], edge_count: 3 },
  }

  expect cheapest_trees(graph, [1, 1, 1], 2, [0, 1]) fails TooFewEdges { .. }
}

test "the required edges come first too where counting all the edges shows no shortage" {
  graph = Graph(3, List.filled(5, (0, 1)) + [(1, 2)])
  costs = List.filled(6, 1)
  expect cheapest_trees(graph, costs, 2, [0, 1, 2]) fails TooManyRequired {
    cluster: Cluster { nodes: [0, 1], edge_count: 3 },
  }

  expect cheapest_trees(graph, costs, 2, [0, 1]) fails TooFewEdges {
    partition: Partition { part_of: [0, 0, 1], part_count: 2, crossing_count: 1 },
  }
}

test "a graph with too few trees is refused with a partition" {
  expect cheapest_trees(
    clique(),
    clique_costs,
    each(3, 7, 8, 10.pow(18), Int.max_value()),
    [],
  ) fails TooFewEdges {
    partition: Partition { part_of: [0, 1, 2, 3], part_count: 4, crossing_count: 7 },
  }

  expect cheapest_trees(Graph(3, [(0, 1)]), [1], 1) fails TooFewEdges {
    partition: Partition { part_of: [0, 1, 2], part_count: 3, crossing_count: 1 },
  }
}

test "the partition shows where links are lacking" {
  expect cheapest_trees(Graph(3, [(0, 1), (0, 1), (0, 1)]), [1, 2, 3], 1) fails TooFewEdges {
    partition: Partition { part_of: [0, 0, 1], part_count: 2, crossing_count: 0 },
  }
}

test "the total is exact at the ends of the costs' range" {
  graph = Graph(2, List.filled(4, (0, 1)))
  costs = [1 << 32, -(1 << 32), 0, -(1 << 32)]
  two = cheapest_trees(graph, costs, 2)
  expect two.trees.sorted() == [[1], [3]] and two.total_cost == -8_589_934_592
  expect cheapest_trees(graph, costs, 4).total_cost == -4_294_967_296
  expect cheapest_trees(graph, costs, 1, [0]).choice() == ([0], 1 << 32)
}

test "a cost out of range is refused, by naming the first" {
  graph = Graph(2, List.filled(4, (0, 1)))
  cost = each((1 << 32) + 1, -(1 << 32) - 1, Int.min_value(), Int.max_value())
  expect cheapest_trees(
    graph,
    [1 << 32, -(1 << 32), cost, -(1 << 32)],
    each(2, 4),
  ) fails CostOutOfRange { edge: 2 }
  expect cheapest_trees(graph, [0, cost, 0, cost], 2, [9]) fails CostOutOfRange { edge: 1 }
  expect cheapest_trees(Graph(2, [(0, 1), (1, 1)]), [0, cost], 1) fails CostOutOfRange { edge: 1 }
}

test "a required number that no tree could hold is refused, by naming the first in the list" {
  expect cheapest_trees(triangle(), triangle_costs, 2, [0, 1, 2, 6]) fails RequiredSelfLoop {
    edge: 6,
  }

  expect cheapest_trees(triangle(), triangle_costs, 2, [6, 9, 7]) fails NoSuchEdge { edge: 9 }
  expect cheapest_trees(triangle(), triangle_costs, 10.pow(18), [0, -1]) fails NoSuchEdge {
    edge: -1,
  }

  expect cheapest_trees(Graph(2, [(0, 0), (1, 1)]), [0, 0], 1, [1, 0]) fails RequiredSelfLoop {
    edge: 1,
  }
}

test "the nodes are checked first, then the number of trees, and then the number of costs" {
  expect cheapest_trees(Graph(each(0, 1), []), [], 0) fails TooFewNodes {}
  expect cheapest_trees(
    clique(),
    clique_costs[..6],
    each(0, -1, Int.min_value()),
  ) fails TooFewTrees {}
  expect cheapest_trees(clique(), clique_costs[..6], 2) fails WrongCostCount {
    cost_count: 6,
    edge_count: 7,
  }

  expect cheapest_trees(clique(), clique_costs + [1 << 40], 2) fails WrongCostCount {
    cost_count: 8,
    edge_count: 7,
  }
}

fn refusal(costs: [Int], tree_count: Int, required: [Int]) -> Text {
  _ = cheapest_trees(triangle(), costs, tree_count, required) catch e { return "{e}" }
  "no refusal"
}

test "a refusal's message says what's wrong" {
  expect refusal(triangle_costs, 0, []) == "the number of trees has to be at least one"
  expect refusal([1], 1, []) == "the number of costs is 1, but the number of edges is 7"
  expect refusal(List.filled(7, 1 << 33), 1, [])
    == "the cost of edge 0 isn't from -4294967296 to 4294967296"
  expect refusal(triangle_costs, 1, [7]) == "edge 7 isn't in the graph"
  expect refusal(triangle_costs, 1, [6])
    == "edge 6 is required, but joins a node to itself, so no tree can hold it"
  expect refusal(triangle_costs, 2, [0, 1, 2])
    == "the trees can't hold 3 required edges among 2 nodes"
  expect refusal(triangle_costs, 4, [])
    == "too few edges for the trees: 3 parts of the graph are joined by 6"
}

test "a required number that isn't an edge gets the same words as one in a kept tree" {
  var message = ""
  _ = cheapest_trees(Graph(4, model.clique(0, 4)), List.filled(6, 1), 1, [-1]) catch e {
    message = "{e}"
  }

  expect message == "edge -1 isn't in the graph"
}

type Outcome = total(Int) | too_many_required | too_few_edges

// Makes the call, and confirms its answer or its refusal by the model's rules.
fn confirmed(graph: Graph, costs: [Int], tree_count: Int, required: [Size]) -> Outcome {
  listed = required.map(edge => Int(edge))
  found = cheapest_trees(graph, costs, tree_count, listed) catch e {
    match e {
      TooManyRequired { cluster } => {
        required_only = model.subgraph(graph, Set.of(required).keys())
        answers.expect_too_dense(required_only, cluster, tree_count)
        return :too_many_required
      }

      TooFewEdges { partition } => {
        answers.expect_too_sparse(graph, partition, tree_count)
        return :too_few_edges
      }

      else => fail e
    }
  }

  (chosen, total) = found.choice()
  expect found.trees.size == tree_count
  expect required.all(edge => chosen.has(edge)) and total == chosen.sum(edge => costs[edge])
  answers.expect_trees(graph, found.trees)
  answers.expect_groups(graph, costs, listed, found)
  :total(total)
}

fn modeled(graph: Graph, costs: [Int], tree_count: Int, required: [Size]) -> Outcome {
  if model.fewest_layers(model.subgraph(graph, Set.of(required).keys())) > tree_count {
    return :too_many_required
  }

  :total(model.least_cost(graph, costs, tree_count, required) else return :too_few_edges)
}

// Some edges, which may repeat, but no self-loop.
fn draw_required(edit rng: random.Rng, graph: Graph, most: Int) -> List<Size> {
  List<Size>
    .filled_by(rng.between(0, most), _ => rng.below(graph.edges.size))
    .filter(edge => graph.edges[edge].0 != graph.edges[edge].1)
}

test "the total or the refusal is the model's, on small graphs with ties and self-loops" {
  tree_count = each(1..=3)
  node_count = each(2..=4)
  spread = each(1, 1 << 32)
  for seed in 0..25 {
    var rng = random.new(u64(seed))
    edges = model.random_graph(u64(seed), node_count, rng.between(1, 10)).edges
    graph = Graph(node_count, [(1, 1)] + edges)
    costs = graph.edges.map(_ => rng.between(-spread, spread))
    required = draw_required(edit rng, graph, 5)
    expect confirmed(graph, costs, tree_count, required)
      == modeled(graph, costs, tree_count, required)
  }
}

test "the evidence confirms the outcome on graphs too large for the model" {
  tree_count = each(1, 2, 3, 5)
  spread = each(0, 2, 1_000)
  var outcomes = List<Outcome>()
  for seed in 0..12 {
    var rng = random.new(u64(seed))
    graph = model.random_graph(u64(seed), 20, 20 * tree_count * (1 + seed % 4))
    costs = graph.edges.map(_ => rng.between(-spread, spread))
    required = draw_required(edit rng, graph, seed * seed * tree_count / 2)
    outcomes.push(confirmed(graph, costs, tree_count, required))
  }

  expect outcomes.any(outcome => outcome is :total(_))
  expect outcomes.has(:too_many_required) and outcomes.has(:too_few_edges)
}

test "the same request gets the same answer, however the required edges are listed" {
  graph = Graph(12, model.clique(0, 12))
  costs = List.filled(graph.edges.size, 7)
  expect cheapest_trees(graph, costs, 3, [40, 2, 40]) == cheapest_trees(graph, costs, 3, [2, 40])
}
