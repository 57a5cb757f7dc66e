// Answers a request for the cheapest trees, or refuses one that no trees could meet. The search for
// the trees is in selection.stet, and this file only decides when to give up on it.
//
// There are too many required edges if the search has to leave one out. That refusal comes first,
// so the required edges are inserted even when it's already known that edges are lacking.
//
// There are too few edges if the search ends with forests that aren't spanning trees. But some
// costs make that very slow to find out, though it doesn't depend on them. So a lookout
// (lookout.stet) ignores the costs and looks for a shortage, both before the search and in step
// with it.

import ./groups { Groups }
import ./layering { Cluster }
import ./lookout { Lookout }
import ./multigraph { Graph, max_count }
import ./nested { Forests }
import ./ordering
import ./packing { Attempt, Partition }
import ./proofs/greedy
import ./proofs/lists { is_among }
import ./proofs/prices
import ./proofs/tallies
import ./rules
import ./selection { Selection, are_ranks, max_cost, ranks_of, required_rank }

// The trees, the cost of all their edges, and groups of nodes that show that no others cost less.
// Each tree is the numbers of its edges, in increasing order.
pub data CheapestTrees { trees: List<List<Size>>, total_cost: Int, groups: Groups }

// The cluster's `edge_count` is of the required edges alone, and is more than the trees could hold.
pub data TooManyRequired { cluster: Cluster }

TooManyRequired is Shown {
  fn text(self) -> Text {
    "the trees can't hold {@cluster.edge_count} required edges among {@cluster.nodes.size} nodes"
  }
}

// Each tree would need `part_count - 1` of the edges that cross the partition.
pub data TooFewEdges { partition: Partition }

TooFewEdges is Shown {
  fn text(self) -> Text {
    Partition { part_count, crossing_count, .. } = @partition
    "too few edges for the trees: {part_count} parts of the graph are joined by {crossing_count}"
  }
}

pub fn search(graph: Graph, costs: [Int], tree_count: Int, required: [Int]) -> CheapestTrees
    fails TooManyRequired | TooFewEdges {
  proved require rules.is_request(graph, costs, tree_count, required)
  claim if succeeds {
    rules.is_choice(graph, tree_count, required, result.trees)
      and (every tree in result.trees { rules.is_increasing(tree) })
      and result.total_cost == rules.total_cost(costs, result.trees)
      and rules.shows_cheapest(graph, costs, required, result.trees, result.groups)
  }

  claim if fails TooManyRequired { cluster } {
    rules.is_overloaded(graph, tree_count, required, cluster)
  }

  claim if fails TooFewEdges { partition } {
    rules.is_too_sparse(graph, partition, tree_count - 1)
      and rules.is_numbered_in_order(partition.part_of)
      and rules.required_edges_fit(graph, tree_count, required)
  }

  claim never panics
  claim terminates

  check_tree_count(graph, tree_count, required)

  ranks = ranks_of(costs, required)
  tie_order = ordering.insertion_order(graph)
  var lookout = Lookout(graph, tie_order, tree_count)
  if lookout.shortage is some(partition) {
    // This is the refusal if the required edges fit, so only they are tried.
    shortage = TooFewEdges { partition }
    var trial = Selection(graph, ranks, only_required(graph, tie_order, ranks), tree_count)
    insert_required(graph, required, edit trial, edit lookout)
    fail shortage
  }

  order = ordering.order_by_rank(graph, tie_order, ranks)
  var selection = Selection(graph, ranks, order, tree_count)
  insert_required(graph, required, edit selection, edit lookout)
  insert_others(graph, edit selection, edit lookout)

  (forests, groups) = selection.into_result()
  match packing.outcome(graph, forests) {
    :packed(trees) => {
      proof greedy.groups_are_evidence(forests.state(), groups, costs, required, ranks, trees)
      CheapestTrees { trees, total_cost: held_cost(forests, costs), groups }
    }

    :blocked(partition) => fail TooFewEdges { partition }
  }
}

// Refuses more trees than there are edges. The lookout's count would show that shortage too, but
// the required edges would then be tried in that many forests, which might not fit in memory.
// There's no need to try them, since each could have a forest to itself.
fn check_tree_count(graph: Graph, tree_count: Int, required: [Int]) fails TooFewEdges {
  proved require graph.node_count >= 2
  claim fails == (tree_count > graph.edges.size)
  claim if fails TooFewEdges { partition } {
    Attempt.blocked(partition).settles(graph, tree_count)
      and rules.required_edges_fit(graph, tree_count, required)
  }

  claim never panics

  if tree_count <= graph.edges.size { return }

  // This is why the other refusal can't apply.
  proof prices.few_edges_fit(graph, tree_count, required)
  fail TooFewEdges { partition: packing.each_node_alone(graph) }
}

// The required edges, in the order that they're in.
fn only_required(graph: Graph, order: [u32], ranks: [Int]) -> List<u32> {
  proved require ordering.is_order_of(graph, order), ranks.size == graph.edges.size
  claim every edge in result { edge < ranks.size and ranks[edge] == required_rank }
  claim every edge, rank in ranks {
    if rank == required_rank { is_among(result, edge) }
  }

  claim never panics

  order.filter(edge => ranks[edge] == required_rank)
}

// The search has left out no required edge so far.
spec fn holds_required(selection: Selection) -> Bool {
  every edge in selection.order[..selection.done] {
    selection.ranks[edge] != required_rank or selection.forests.state().is_held(edge)
  }
}

// The search is past the required edges.
spec fn is_past_required(selection: Selection) -> Bool {
  holds_required(selection)
    and every edge in selection.order[selection.done..] { selection.ranks[edge] != required_rank }
}

// Runs a new search through the required edges, which come first, and refuses if one doesn't fit.
fn insert_required(graph: Graph, required: [Int], edit selection: Selection, edit lookout: Lookout)
    fails TooManyRequired {
  spec count = (old selection).forests.count

  proved require selection.is_valid(), selection.done == 0, selection.forests.state().graph == graph
  proved require lookout.is_for(graph, selection.forests.count)
  proved require every edge in required {
    is_among(selection.order, edge) and not rules.is_self_loop(graph, edge)
  }

  proved require every edge, rank in selection.ranks {
    rank >= required_rank and (rank == required_rank) == required.has(edge)
  }

  claim selection.continues(old selection) and lookout.is_for(graph, count)
  claim if succeeds {
    is_past_required(selection) and rules.required_edges_fit(graph, count, required)
  }

  claim if fails TooManyRequired { cluster } {
    rules.is_overloaded(graph, count, required, cluster)
  }

  claim never panics
  claim terminates

  for at in 0..selection.order.size {
    invariant selection.continues(old selection) and lookout.is_for(graph, count)
    invariant selection.done == at and holds_required(selection)

    edge = selection.order[at]
    if selection.ranks[edge] != required_rank { break }

    steps = selection.settle_next()
    if selection.forests.forest_of[edge] is none {
      cluster = cluster_around(graph, selection.ranks, selection.forests.clump_list(), edge)
      proof greedy.a_spare_edge_overloads(selection.forests.state(), required, edge, cluster)
      fail TooManyRequired { cluster }
    }

    if steps is some(step_count) { lookout.advance(step_count) }
  }

  // The forests themselves show that the required edges fit.
  spec lists = tallies.lists_of(selection.forests.state())
  proof tallies.lists_are_forests(selection.forests.state(), lists)
  proof prices.chosen_edges_fit(graph, lists, required)
}

// Runs the search to its end, and refuses as soon as the lookout finds a shortage.
fn insert_others(graph: Graph, edit selection: Selection, edit lookout: Lookout) fails TooFewEdges {
  spec count = (old selection).forests.count

  proved require selection.is_valid(), selection.forests.state().graph == graph
  proved require ordering.is_order_of(graph, selection.order), is_past_required(selection)
  proved require lookout.is_for(graph, selection.forests.count)
  claim selection.continues(old selection)
  claim if succeeds { selection.is_finished() and holds_required(selection) }
  claim if fails TooFewEdges { partition } { Attempt.blocked(partition).settles(graph, count) }
  claim never panics
  claim terminates

  for at in selection.done..selection.order.size {
    invariant selection.done == at and is_past_required(selection)

    if lookout.shortage is not none { break }
    if selection.settle_next() is some(step_count) { lookout.advance(step_count) }
  }

  if lookout.shortage is some(partition) { fail TooFewEdges { partition } }
}

// The clump that an edge is inside, with its count of required edges.
fn cluster_around(graph: Graph, ranks: [Int], clump_of: [Size], edge: Size) -> Cluster {
  proved require ranks.size == graph.edges.size,
    clump_of.size == graph.node_count,
    edge < ranks.size
  claim layering.are_members(result.nodes, clump_of, clump_of[graph.edges[edge].0])
  claim result.edge_count
    == rules.picked_count(graph, result.nodes, at => ranks.get(at) == required_rank)
  claim never panics

  clump = clump_of[graph.edges[edge].0]
  var edge_count = 0
  for at, (a, b) in graph.edges {
    invariant edge_count == range_list(0, at).count(done => {
      ranks[done] == required_rank
        and clump_of[graph.edges[done].0] == clump
        and clump_of[graph.edges[done].1] == clump
    })

    if ranks[at] == required_rank and clump_of[a] == clump and clump_of[b] == clump {
      edge_count += 1
    }
  }

  Cluster { nodes: layering.members_of(clump_of, clump), edge_count }
}

fn held_cost(forests: Forests, costs: [Int]) -> Int {
  proved require forests.forest_of.size == costs.size, costs.size <= max_count
  proved require every cost in costs { -max_cost <= cost <= max_cost }
  claim result == greedy.held_cost(forests.state(), costs, costs.size)
  claim never panics

  var total = 0
  for edge, holder in forests.forest_of {
    // With at most 2^30 edges, this keeps the total within 2^62.
    invariant -max_cost * edge <= total <= max_cost * edge

    if holder is not none { total += costs[edge] }
  }

  total
}
