// Refuses a request for the cheapest trees that makes no sense, before any search.

import ./multigraph { Graph, NoSuchEdge }
import ./packing { TooFewNodes }
import ./selection { max_cost }

pub data TooFewTrees {}

TooFewTrees is Shown {
  fn text(self) -> Text { "the number of trees has to be at least one" }
}

pub data WrongCostCount { cost_count: Size, edge_count: Size }

WrongCostCount is Shown {
  fn text(self) -> Text {
    "the number of costs is {@cost_count}, but the number of edges is {@edge_count}"
  }
}

pub data CostOutOfRange { edge: Size }

CostOutOfRange is Shown {
  fn text(self) -> Text {
    "the cost of edge {@edge} isn't from {-max_cost} to {max_cost}"
  }
}

pub data RequiredSelfLoop { edge: Size }

RequiredSelfLoop is Shown {
  fn text(self) -> Text {
    "edge {@edge} is required, but joins a node to itself, so no tree can hold it"
  }
}

pub fn check(graph: Graph, costs: [Int], tree_count: Int, required: [Int]) {
  edges = graph.edges
  if graph.node_count < 2 { fail TooFewNodes {} }
  if tree_count < 1 { fail TooFewTrees {} }
  if costs.size != edges.size {
    fail WrongCostCount { cost_count: costs.size, edge_count: edges.size }
  }

  if costs.find_where(cost => not -max_cost <= cost <= max_cost) is some(edge) {
    fail CostOutOfRange { edge }
  }

  if required.first_where(edge => not 0 <= edge < edges.size) is some(edge) {
    fail NoSuchEdge { edge }
  }

  if required.first_where(edge => edges[edge].0 == edges[edge].1) is some(edge) {
    fail RequiredSelfLoop { edge }
  }
}
