// Divides an undirected graph's edges among forests.

pub module

must not panic
must terminate

import ./cheapest
import ./checks
import ./groups
import ./keeping
import ./layering
import ./multigraph
import ./packing
import ./proofs/best
import ./proofs/leftovers
import ./proofs/prices
import ./requests
import ./rules

pub type Edge = multigraph.Edge
pub type Graph = multigraph.Graph
pub type NoSuchNode = multigraph.NoSuchNode
pub type NoSuchEdge = multigraph.NoSuchEdge
pub type TooLarge = multigraph.TooLarge

pub type Packing = packing.Packing
pub type Partition = packing.Partition
pub type TooFewNodes = packing.TooFewNodes

pub type ClosesLoop = keeping.ClosesLoop
pub type UnreachedNode = keeping.UnreachedNode
pub type TreeInTheWay = keeping.TreeInTheWay

pub type Layering = layering.Layering
pub type Cluster = layering.Cluster
pub type SelfLoop = layering.SelfLoop

pub type CheapestTrees = cheapest.CheapestTrees
pub type Groups = groups.Groups
pub type TooFewTrees = requests.TooFewTrees
pub type WrongCostCount = requests.WrongCostCount
pub type CostOutOfRange = requests.CostOutOfRange
pub type RequiredSelfLoop = requests.RequiredSelfLoop
pub type TooManyRequired = cheapest.TooManyRequired
pub type TooFewEdges = cheapest.TooFewEdges

// Returns the most spanning trees that share no edge, with a partition of the nodes that has too
// few crossing edges for another. A graph that isn't connected has no trees.
pub fn pack_trees(graph: Graph) -> Packing fails TooFewNodes {
  claim fails == (graph.node_count < 2)
  claim if succeeds { rules.is_packing(graph, result.trees) }
  claim if succeeds {
    rules.is_too_sparse(graph, result.partition, result.trees.size)
  }

  // Nobody can pack more trees.
  claim if succeeds {
    every rival: List<List<Size>> {
      if rules.is_packing(graph, rival) { rival.size <= result.trees.size }
    }
  }

  claim if succeeds {
    (every tree in result.trees { rules.is_increasing(tree) })
      and rules.is_numbered_in_order(result.partition.part_of)
  }

  // Every other graph gets an answer.
  claim never panics
  claim terminates

  if graph.node_count < 2 { fail TooFewNodes {} }

  // The search is proved. Its answer is confirmed all the same, in case of a fault below the
  // proofs.
  found = packing.search(graph)
  if not checks.confirm_trees(graph, found.trees) { panic("the search found bad trees") }
  if not checks.confirm_partition(graph, found.partition, found.trees.size) {
    panic("the search found a bad partition")
  }

  prove every rival: List<List<Size>> {
    if rules.is_packing(graph, rival) { rival.size <= found.trees.size }
  } by {
    best.trees_need_crossings(graph, found.partition.part_of, found.partition.part_count, rival)
  }

  found
}

// Like `pack_trees`, but the first tree has the edges of `tree`, which may be listed in any order.
// If that leaves room for fewer trees than the graph has, it fails with `TreeInTheWay`, which holds
// the most trees both with and without it. Of the failures that apply, the first below is given.
pub fn pack_trees_keeping(graph: Graph, tree: [Int]) -> Packing
    fails TooFewNodes | NoSuchEdge | ClosesLoop | UnreachedNode | TreeInTheWay {
  claim if succeeds {
    rules.is_packing_from(graph, tree, result.trees) and rules.is_best_packing(graph, result)
  }

  // The first failure that applies is given, and names the first edge or node at fault.
  claim if graph.node_count < 2 {
    fails TooFewNodes
  } else if tree.first_where(number => not rules.is_edge(graph, number)) is some(first) {
    fails NoSuchEdge { edge } and edge == first
  } else if not rules.has_no_loop(rules.edges_of(graph, tree)) {
    fails ClosesLoop { edge } and rules.closes_first_loop(graph, tree, edge)
  } else if not rules.is_spanning_tree(graph, tree) {
    fails UnreachedNode { node } and rules.is_first_unreached(graph, tree, node)
  } else {
    succeeds or fails TreeInTheWay
  }

  claim if fails TreeInTheWay { trees, partition, best: most } {
    rules.is_packing_from(graph, tree, trees)
      and (every each in trees { rules.is_increasing(each) })
      and rules.is_too_sparse_without(graph, tree, partition, trees.size)
      and rules.is_numbered_in_order(partition.part_of)
      and rules.is_best_packing(graph, most)
      and trees.size < most.trees.size
  }

  // A spanning tree is only refused if every packing that begins with it falls short.
  claim if fails TreeInTheWay { trees, .. } {
    every rival: List<List<Size>> {
      if rules.is_packing_from(graph, tree, rival) { rival.size <= trees.size }
    }
  }

  claim never panics
  claim terminates

  keeping.check(graph, tree)
  kept = keeping.in_order(graph, tree)
  rest = multigraph.without(graph, kept)
  others = pack_trees(rest)
  proof leftovers.order_is_ignored(graph, tree, kept)
  proof leftovers.kept_tree_joins_the_others(graph, kept, rest, others.trees)
  proof leftovers.kept_edges_never_cross(graph, tree, kept, rest, others)
  prove every rival: List<List<Size>> {
    if rules.is_packing_from(graph, tree, rival) { rival.size <= 1 + others.trees.size }
  } by {
    leftovers.no_rival_has_more(graph, tree, kept, rest, others, rival)
  }

  trees = [kept] + others.trees
  if not checks.confirm_trees(graph, trees) { panic("the search found bad trees") }

  // The others' partition says nothing about packings that do without the kept tree.
  most = pack_trees(graph)
  if trees.size < most.trees.size {
    fail TreeInTheWay { trees, partition: others.partition, best: most }
  }

  Packing { trees, partition: most.partition }
}

// Returns the fewest loop-free layers that hold every edge, with a cluster of nodes that's too
// dense for fewer. The number of layers is known as the graph's arboricity.
pub fn split_into_layers(graph: Graph) -> Layering fails SelfLoop {
  claim fails == graph.edges.any(((a, b)) => a == b)
  claim if succeeds { rules.is_layering(graph, result.layers) }
  claim if succeeds {
    match result.cluster {
      some(cluster) => rules.is_too_dense(graph, cluster, result.layers.size)
      none => result.layers.is_empty()
    }
  }

  // Nobody can do with fewer layers.
  claim if succeeds {
    every rival: List<List<Size>> {
      if rules.is_layering(graph, rival) { rival.size >= result.layers.size }
    }
  }

  // A failure names the first edge at fault.
  claim if fails SelfLoop { edge } {
    graph.edges.get(edge) is some((a, b))
      and a == b
      and every (from, to) in graph.edges[..edge] { from != to }
  }

  claim if succeeds {
    (every layer in result.layers { rules.is_increasing(layer) })
      and (result.cluster is none) == graph.edges.is_empty()
  }

  // Every other graph gets an answer.
  claim never panics
  claim terminates

  if graph.edges.find_where(((a, b)) => a == b) is some(edge) { fail SelfLoop { edge } }

  found = layering.search(graph)
  if not checks.confirm_layers(graph, found.layers) { panic("the search found bad layers") }
  if found.layers.is_empty() { return Layering { layers: [], cluster: none } }

  cluster = found.cluster else panic("the search found no cluster")
  if not checks.confirm_cluster(graph, cluster, found.layers.size) {
    panic("the search found a bad cluster")
  }

  prove every rival: List<List<Size>> {
    if rules.is_layering(graph, rival) { rival.size >= found.layers.size }
  } by {
    best.cluster_needs_layers(graph, cluster.nodes, rival)
  }

  found
}

// Returns the cheapest `tree_count` spanning trees that share no edge and include every required
// edge, with groups of nodes that show that no others cost less. `costs` has a cost for each edge,
// from -2^32 to 2^32. Of the failures that apply, the first in the list below is given.
pub fn cheapest_trees(
  graph: Graph,
  costs: [Int],
  tree_count: Int,
  required: [Int] = [],
) -> CheapestTrees
    fails TooFewNodes | TooFewTrees | WrongCostCount | CostOutOfRange
      // No tree could hold one of the required edges.
      | NoSuchEdge | RequiredSelfLoop
        // The request makes sense, but no trees can meet it.
        | TooManyRequired | TooFewEdges {
  claim if succeeds {
    rules.is_choice(graph, tree_count, required, result.trees)
      and result.total_cost == rules.total_cost(costs, result.trees)
      and rules.shows_cheapest(graph, costs, required, result.trees, result.groups)
      and every tree in result.trees { rules.is_increasing(tree) }
  }

  // Nobody can find cheaper trees.
  claim if succeeds {
    every rival: List<List<Size>> {
      if rules.is_choice(graph, tree_count, required, rival) {
        rules.total_cost(costs, rival) >= result.total_cost
      }
    }
  }

  // The first failure that applies is given, and names the first edge at fault.
  claim if graph.node_count < 2 {
    fails TooFewNodes
  } else if tree_count < 1 {
    fails TooFewTrees
  } else if costs.size != graph.edges.size {
    fails WrongCostCount { cost_count, edge_count }
      and cost_count == costs.size
      and edge_count == graph.edges.size
  } else if costs.find_where(cost => not rules.is_cost(cost)) is some(first) {
    fails CostOutOfRange { edge } and edge == first
  } else if required.first_where(number => not rules.is_edge(graph, number)) is some(first) {
    fails NoSuchEdge { edge } and edge == first
  } else if required.first_where(number => rules.is_self_loop(graph, number)) is some(first) {
    fails RequiredSelfLoop { edge } and edge == first
  } else if not rules.required_edges_fit(graph, tree_count, required) {
    fails TooManyRequired
  } else {
    succeeds or fails TooFewEdges
  }

  claim if fails TooManyRequired { cluster } {
    rules.is_overloaded(graph, tree_count, required, cluster)
  }

  claim if fails TooFewEdges { partition } {
    rules.is_too_sparse(graph, partition, tree_count - 1)
      and rules.is_numbered_in_order(partition.part_of)
  }

  // A request that makes sense is only refused if no trees could meet it.
  claim if fails and rules.is_request(graph, costs, tree_count, required) {
    every rival: List<List<Size>> { not rules.is_choice(graph, tree_count, required, rival) }
  }

  claim never panics
  claim terminates

  requests.check(graph, costs, tree_count, required)
  prove every rival: List<List<Size>> {
    if rules.is_choice(graph, tree_count, required, rival) {
      prices.has_no_obstacle(graph, tree_count, required)
    }
  } by {
    prices.trees_leave_no_obstacle(graph, required, rival)
  }

  found = cheapest.search(graph, costs, tree_count, required)
  if not checks.confirm_trees(graph, found.trees) { panic("the search found bad trees") }

  prove every rival: List<List<Size>> {
    if rules.is_choice(graph, tree_count, required, rival) {
      rules.total_cost(costs, rival) >= found.total_cost
    }
  } by {
    prices.no_rival_is_cheaper(graph, costs, required, found.trees, found.groups, rival)
  }

  found
}
