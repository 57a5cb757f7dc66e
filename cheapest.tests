fn graph_a() -> Graph {
  Graph(4, [(0, 1), (0, 2), (0, 3), (1, 2), (1, 3), (2, 3), (0, 1)])
}

fn graph_b() -> Graph {
  Graph(3, [(0, 1), (0, 1), (0, 1), (1, 2), (0, 2), (1, 2), (2, 2)])
}

const costs_a: List<Int> = [1, 1, 1, 5, 6, 7, 9]
const costs_b: List<Int> = [1, 2, 3, 10, 20, 30, -5]

// The edges of all the trees together, and their total.
fn CheapestTrees.choice(self) -> (List<Size>, Int) {
  (@trees.flat_map(tree => tree).sorted(), @total_cost)
}

test "two trees cost less together than taking the cheapest one first" {
  expect search(graph_a(), costs_a, 1, []).choice() == ([0, 1, 2], 3)
  expect search(graph_a(), costs_a, 2, []).choice() == ([0, 1, 2, 3, 4, 5], 21)
}

test "a required edge is used, and counts once however often it's listed" {
  expect search(graph_a(), costs_a, 2, [6, 6]).choice() == ([0, 1, 2, 3, 4, 6], 23)
  expect search(graph_b(), costs_b, 2, [2]).choice() == ([0, 2, 3, 4], 34)
}

test "a self-loop is never used, however cheap" {
  expect search(graph_b(), costs_b, 3, []).choice() == ([0, 1, 2, 3, 4, 5], 66)
}

test "each unused edge has a group that accounts for it" {
  found = search(graph_b(), costs_b, 2, [])
  expect found.choice() == ([0, 1, 3, 4], 33)
  expect found.groups.nodes_in(0) == [0, 1] and found.groups.nodes_in(1) == [0, 1, 2]
}

test "required edges that don't fit are refused with a cluster, even if edges are lacking too" {
  expect search(graph_b(), costs_b, 2, [0, 1, 2]) fails TooManyRequired {
    cluster: Cluster { nodes: [0, 1], edge_count: 3 },
  }

  expect search(Graph(3, [(1, 2), (2, 1), (1, 2)]), [1, 1, 1], 1, [
    0, 1, 2, 1,
  ]) fails TooManyRequired { cluster: Cluster { nodes: [1, 2], edge_count: 3 } }
}

test "a graph with too few trees is refused with a partition" {
  expect search(
    graph_a(),
    costs_a,
    each(3, 7, 8, 10.pow(18), Int.max_value()),
    [],
  ) fails TooFewEdges {
    partition: Partition { part_of: [0, 1, 2, 3], part_count: 4, crossing_count: 7 },
  }

  expect search(Graph(3, [(0, 1)]), [1], 1, []) fails TooFewEdges {
    partition: Partition { part_of: [0, 1, 2], part_count: 3, crossing_count: 1 },
  }
}

test "the partition shows where links are lacking" {
  expect search(Graph(3, [(0, 1), (0, 1), (0, 1)]), [1, 2, 3], 1, []) fails TooFewEdges {
    partition: Partition { part_of: [0, 0, 1], part_count: 2, crossing_count: 0 },
  }
}

test "the total is exact at the ends of the costs' range" {
  graph = Graph(2, List.filled(4, (0, 1)))
  costs = [1 << 32, -(1 << 32), 0, -(1 << 32)]
  two = search(graph, costs, 2, [])
  expect two.trees.sorted() == [[1], [3]] and two.total_cost == -8_589_934_592
  expect search(graph, costs, 4, []).total_cost == -4_294_967_296
  expect search(graph, costs, 1, [0]).choice() == ([0], 1 << 32)
}
