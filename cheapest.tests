import ./forests { cheapest_trees }
import ./packing { TooFewNodes }
import ./requests { CostOutOfRange, NoSuchEdge, RequiredSelfLoop, TooFewTrees, WrongCostCount }

fn graph_a() -> Graph {
  Graph(4, [(0, 1), (0, 2), (0, 3), (1, 2), (1, 3), (2, 3), (0, 1)])
}

fn graph_b() -> Graph {
  Graph(3, [(0, 1), (0, 1), (0, 1), (1, 2), (0, 2), (1, 2), (2, 2)])
}

const costs_a: List<Int> = [1, 1, 1, 5, 6, 7, 9]
const costs_b: List<Int> = [1, 2, 3, 10, 20, 30, -5]

// The edges of all the trees together, and their total.
fn CheapestTrees.choice(self) -> (List<Size>, Int) {
  (@trees.flat_map(tree => tree).sorted(), @total_cost)
}

test "two trees cost less together than taking the cheapest one first" {
  expect cheapest_trees(graph_a(), costs_a, 1).choice() == ([0, 1, 2], 3)
  expect cheapest_trees(graph_a(), costs_a, 2).choice() == ([0, 1, 2, 3, 4, 5], 21)
}

test "a required edge is used, and counts once however often it's listed" {
  expect cheapest_trees(graph_a(), costs_a, 2, [6, 6]).choice() == ([0, 1, 2, 3, 4, 6], 23)
  expect cheapest_trees(graph_b(), costs_b, 2, [2]).choice() == ([0, 2, 3, 4], 34)
}

test "a self-loop is never used, however cheap" {
  expect cheapest_trees(graph_b(), costs_b, 3).choice() == ([0, 1, 2, 3, 4, 5], 66)
}

test "each unused edge has a group that accounts for it" {
  found = cheapest_trees(graph_b(), costs_b, 2)
  expect found.choice() == ([0, 1, 3, 4], 33)
  expect found.groups.nodes_in(0) == [0, 1] and found.groups.nodes_in(1) == [0, 1, 2]
}

test "required edges that don't fit are refused with a cluster, even if edges are lacking too" {
  expect cheapest_trees(graph_b(), costs_b, 2, [0, 1, 2]) fails TooManyRequired {
    cluster: Cluster { nodes: [0, 1], edge_count: 3 },
  }

  expect cheapest_trees(Graph(3, [(1, 2), (2, 1), (1, 2)]), [1, 1, 1], 1, [
    0, 1, 2, 1,
  ]) fails TooManyRequired { cluster: Cluster { nodes: [1, 2], edge_count: 3 } }
}

test "a graph with too few trees is refused with a partition" {
  expect cheapest_trees(
    graph_a(),
    costs_a,
    each(3, 7, 8, 10.pow(18), Int.max_value()),
    [],
  ) fails TooFewEdges {
    partition: Partition { part_of: [0, 1, 2, 3], part_count: 4, crossing_count: 7 },
  }

  expect cheapest_trees(Graph(3, [(0, 1)]), [1], 1) fails TooFewEdges {
    partition: Partition { part_of: [0, 1, 2], part_count: 3, crossing_count: 1 },
  }
}

test "the partition shows where links are lacking" {
  expect cheapest_trees(Graph(3, [(0, 1), (0, 1), (0, 1)]), [1, 2, 3], 1) fails TooFewEdges {
    partition: Partition { part_of: [0, 0, 1], part_count: 2, crossing_count: 0 },
  }
}

test "the total is exact at the ends of the costs' range" {
  graph = Graph(2, List.filled(4, (0, 1)))
  costs = [1 << 32, -(1 << 32), 0, -(1 << 32)]
  two = cheapest_trees(graph, costs, 2)
  expect two.trees.sorted() == [[1], [3]] and two.total_cost == -8_589_934_592
  expect cheapest_trees(graph, costs, 4).total_cost == -4_294_967_296
  expect cheapest_trees(graph, costs, 1, [0]).choice() == ([0], 1 << 32)
}

test "a cost out of range is refused, by naming the first" {
  graph = Graph(2, List.filled(4, (0, 1)))
  cost = each((1 << 32) + 1, -(1 << 32) - 1, Int.min_value(), Int.max_value())
  expect cheapest_trees(
    graph,
    [1 << 32, -(1 << 32), cost, -(1 << 32)],
    each(2, 4),
  ) fails CostOutOfRange { edge: 2 }
  expect cheapest_trees(graph, [0, cost, 0, cost], 2, [9]) fails CostOutOfRange { edge: 1 }
  expect cheapest_trees(Graph(2, [(0, 1), (1, 1)]), [0, cost], 1) fails CostOutOfRange { edge: 1 }
}

test "a required number that no tree could hold is refused, by naming the first in the list" {
  expect cheapest_trees(graph_b(), costs_b, 2, [0, 1, 2, 6]) fails RequiredSelfLoop { edge: 6 }
  expect cheapest_trees(graph_b(), costs_b, 2, [6, 9, 7]) fails NoSuchEdge { edge: 9 }
  expect cheapest_trees(graph_b(), costs_b, 10.pow(18), [0, -1]) fails NoSuchEdge { edge: -1 }
  expect cheapest_trees(Graph(2, [(0, 0), (1, 1)]), [0, 0], 1, [1, 0]) fails RequiredSelfLoop {
    edge: 1,
  }
}

test "the nodes are checked first, then the number of trees, and then the number of costs" {
  expect cheapest_trees(Graph(each(0, 1), []), [], 0) fails TooFewNodes {}
  expect cheapest_trees(graph_a(), costs_a[..6], each(0, -1, Int.min_value())) fails TooFewTrees {}
  expect cheapest_trees(graph_a(), costs_a[..6], 2) fails WrongCostCount {
    cost_count: 6,
    edge_count: 7,
  }

  expect cheapest_trees(graph_a(), costs_a + [1 << 40], 2) fails WrongCostCount {
    cost_count: 8,
    edge_count: 7,
  }
}

fn refusal(costs: [Int], tree_count: Int, required: [Int]) -> Text {
  _ = cheapest_trees(graph_b(), costs, tree_count, required) catch e { return "{e}" }
  "no refusal"
}

test "a refusal's message says what's wrong" {
  expect refusal(costs_b, 0, []) == "the number of trees has to be at least one"
  expect refusal([1], 1, []) == "the number of costs is 1, but the number of edges is 7"
  expect refusal(List.filled(7, 1 << 33), 1, [])
    == "the cost of edge 0 isn't from -4294967296 to 4294967296"
  expect refusal(costs_b, 1, [7]) == "edge 7 is required, but isn't in the graph"
  expect refusal(costs_b, 1, [6])
    == "edge 6 is required, but joins a node to itself, so no tree can hold it"
  expect refusal(costs_b, 2, [0, 1, 2]) == "the trees can't hold 3 required edges among 2 nodes"
  expect refusal(costs_b, 4, [])
    == "too few edges for the trees: 3 parts of the graph are joined by 6"
}
