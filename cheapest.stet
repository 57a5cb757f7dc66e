// Finds the cheapest trees for a given number.
//
// The edges are inserted from the cheapest up, after the required ones. A swap may move an edge to
// another forest but never drops it, so an edge is only left out when edges that cost no more have
// filled a clump around it. Those clumps are the evidence.

import ./groups { Groups, History }
import ./layering { Cluster }
import ./multigraph { Graph }
import ./nested { Forests }
import ./ordering
import ./packing { Partition }
import ./swaps { Search }

// A cost may be this far from zero, in either direction.
pub const max_cost = 1 << 32

// An edge's rank is its cost, or this if it's required.
const required_rank = -max_cost - 1

// The trees, the cost of all their edges, and groups of nodes that show that no others cost less.
// Each tree is the numbers of its edges, in increasing order.
pub data CheapestTrees { trees: List<List<Size>>, total_cost: Int, groups: Groups }

// The cluster's `edge_count` is of the required edges alone, and is more than the trees could hold.
pub data TooManyRequired { cluster: Cluster }

TooManyRequired is Shown {
  fn text(self) -> Text {
    "the trees can't hold {@cluster.edge_count} required edges among {@cluster.nodes.size} nodes"
  }
}

// Each tree would need `part_count - 1` of the edges that cross the partition.
pub data TooFewEdges { partition: Partition }

TooFewEdges is Shown {
  fn text(self) -> Text {
    Partition { part_count, crossing_count, .. } = @partition
    "too few edges for the trees: {part_count} parts of the graph are joined by {crossing_count}"
  }
}

pub fn search(graph: Graph, costs: [Int], tree_count: Int, required: [Int]) -> CheapestTrees
    fails TooManyRequired | TooFewEdges {
  // Each required edge could have a forest to itself, and there would still be an empty one.
  if tree_count > graph.edges.size {
    fail TooFewEdges { partition: packing.each_node_alone(graph) }
  }

  var ranks = copy costs
  for edge in required { ranks[edge] = required_rank }

  var forests = Forests(graph, tree_count), history = History(graph.node_count)
  var chains = Search(forests.slots.size())
  for edge in ordering.order_by_rank(graph, ranks) {
    merged = chains.insert(edit forests, edge)
    if not merged.is_empty() { history.merge(merged, forests.clump_of(merged[0])) }

    if ranks[edge] == required_rank and forests.forest_of[edge] is none {
      fail TooManyRequired { cluster: cluster_around(graph, ranks, forests.clump_list(), edge) }
    }
  }

  match packing.outcome(graph, forests) {
    :packed(trees) => {
      CheapestTrees { trees, total_cost: held_cost(forests, costs), groups: history.groups }
    }

    :blocked(partition) => fail TooFewEdges { partition }
  }
}

// The clump that an edge is inside, with its count of required edges.
fn cluster_around(graph: Graph, ranks: [Int], clump_of: [Size], edge: Size) -> Cluster {
  clump = clump_of[graph.edges[edge].0]
  var edge_count = 0
  for at, (a, b) in graph.edges {
    if ranks[at] == required_rank and clump_of[a] == clump and clump_of[b] == clump {
      edge_count += 1
    }
  }

  Cluster { nodes: layering.members_of(clump_of, clump), edge_count }
}

fn held_cost(forests: Forests, costs: [Int]) -> Int {
  var total = 0
  for edge, holder in forests.forest_of {
    if holder is not none { total += costs[edge] }
  }

  total
}
