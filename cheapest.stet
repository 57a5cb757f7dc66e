// Finds the cheapest trees for a given number.
//
// The edges are inserted from the cheapest up, after the required ones. An edge is only left out
// when edges that cost no more have filled a clump around it. Those clumps are the evidence.
//
// In that order, most edges could need a long search. So the forests start with a draft's guess at
// the answer, and an edge from the draft is dropped again if a cheaper one needs its place.

import ./drafts
import ./groups { Groups, History }
import ./layering { Cluster }
import ./lookout { Lookout }
import ./multigraph { Graph, max_count }
import ./nested { Forests }
import ./ordering
import ./packing { Partition }
import ./proofs/greedy
import ./proofs/grouping
import ./proofs/merging { is_among }
import ./proofs/prices
import ./proofs/state { State }
import ./rules
import ./swaps { Search }

// A cost may be this far from zero, in either direction.
pub const max_cost = 1 << 32

// An edge's rank is its cost, or this if it's required.
const required_rank = -max_cost - 1

// The trees, the cost of all their edges, and groups of nodes that show that no others cost less.
// Each tree is the numbers of its edges, in increasing order.
pub data CheapestTrees { trees: List<List<Size>>, total_cost: Int, groups: Groups }

// The cluster's `edge_count` is of the required edges alone, and is more than the trees could hold.
pub data TooManyRequired { cluster: Cluster }

TooManyRequired is Shown {
  fn text(self) -> Text {
    "the trees can't hold {@cluster.edge_count} required edges among {@cluster.nodes.size} nodes"
  }
}

// Each tree would need `part_count - 1` of the edges that cross the partition.
pub data TooFewEdges { partition: Partition }

TooFewEdges is Shown {
  fn text(self) -> Text {
    Partition { part_count, crossing_count, .. } = @partition
    "too few edges for the trees: {part_count} parts of the graph are joined by {crossing_count}"
  }
}

pub fn search(graph: Graph, costs: [Int], tree_count: Int, required: [Int]) -> CheapestTrees
    fails TooManyRequired | TooFewEdges {
  proved require rules.is_request(graph, costs, tree_count, required)
  claim if succeeds {
    rules.is_choice(graph, tree_count, required, result.trees)
      and (every tree in result.trees { rules.is_increasing(tree) })
      and result.total_cost == rules.total_cost(costs, result.trees)
      and rules.shows_cheapest(graph, costs, required, result.trees, result.groups)
  }

  claim if fails TooManyRequired { cluster } {
    rules.is_overloaded(graph, tree_count, required, cluster)
  }

  claim if fails TooFewEdges { partition } {
    rules.is_too_sparse(graph, partition, tree_count - 1)
      and rules.is_numbered_in_order(partition.part_of)
      and rules.required_edges_fit(graph, tree_count, required)
  }

  claim never panics
  claim terminates

  // Each edge could have a forest to itself, and there would still be an empty one.
  if tree_count > graph.edges.size {
    proof prices.few_edges_fit(graph, tree_count, required)
    fail TooFewEdges { partition: packing.each_node_alone(graph) }
  }

  // A lack of edges doesn't depend on the costs. Once it's found, all that's left to know is
  // whether the required edges fit, since that refusal comes first.
  ranks = ranks_of(costs, required)
  tie_order = ordering.insertion_order(graph)
  var watch = Lookout(graph, tie_order, tree_count)
  order = if watch.shortage is none {
    ordering.order_by_rank(graph, tie_order, ranks)
  } else {
    tie_order.filter(edge => ranks[edge] == required_rank)
  }

  var forests = swaps.without_swaps(graph, drafts.draft(graph, order, tree_count), tree_count)
  var history = History(graph.node_count)
  if insert_by_rank(order, ranks, edit forests, edit history, edit watch) is some(edge) {
    cluster = cluster_around(graph, ranks, forests.clump_list(), edge)
    proof greedy.a_spare_edge_overloads(forests.state(), required, edge, cluster)
    fail TooManyRequired { cluster }
  }

  prove every edge in required { forests.state().is_held(edge) } by {
    prove ranks[edge] == required_rank and is_among(tie_order, edge)
    prove is_among(order, edge)
  }

  proof greedy.held_required_edges_fit(forests.state(), required)
  if watch.shortage is some(partition) { fail TooFewEdges { partition } }

  match packing.outcome(graph, forests) {
    :packed(trees) => {
      proof greedy.groups_are_evidence(
        forests.state(),
        history.groups,
        costs,
        required,
        ranks,
        trees,
      )
      CheapestTrees { trees, total_cost: held_cost(forests, costs), groups: history.groups }
    }

    :blocked(partition) => fail TooFewEdges { partition }
  }
}

pub spec fn are_ranks(ranks: [Int], costs: [Int], required: [Int]) -> Bool {
  ranks.size == costs.size and every edge, rank in ranks {
    rank == if required.has(edge) { required_rank } else { costs[edge] }
  }
}

fn ranks_of(costs: [Int], required: [Int]) -> List<Int> {
  proved require every edge in required { 0 <= edge < costs.size }
  claim are_ranks(result, costs, required)
  claim never panics

  var ranks = copy costs
  for edge in required { ranks[edge] = required_rank }

  ranks
}

// Fills forests that have no clumps yet. If a required edge doesn't fit, it stops there and returns
// that edge. It also stops if the lookout finds a shortage, once the required edges are in.
fn insert_by_rank(
  order: [u32],
  ranks: [Int],
  edit forests: Forests,
  edit history: History,
  edit watch: Lookout,
) -> Size? {
  spec graph = (old forests).state().graph

  proved require are_in_step(forests.state(), history)
  proved require (every edge in order { edge < ranks.size }), ordering.is_by_rank(ranks, order)
  proved require ranks.size == forests.state().graph.edges.size
  proved require every edge in 0..ranks.size { not forests.state().is_shut_in(edge) }
  proved require watch.is_for(forests.state().graph, forests.count)
  claim are_in_step(forests.state(), history) and forests.state().graph == graph
  claim forests.count == old forests.count and watch.is_for(graph, forests.count)
  claim if (old watch).shortage is not none { watch.shortage is not none }
  claim match result {
    some(spare) => spare < ranks.size
      and ranks[spare] == required_rank
      and forests.state().is_inner(spare)
      and not forests.state().is_held(spare)
      and every edge in 0..ranks.size {
        if forests.state().is_shut_in(edge) { ranks[edge] <= required_rank }
      }
    none => every edge in order {
      is_done(forests.state(), history.groups, ranks, edge)
        or (watch.shortage is not none and ranks[edge] > required_rank)
    }
  }

  claim never panics
  claim terminates

  var chains = Search(forests)
  for done, edge in order {
    // Every group stays full, and each edge so far is held or has a group that accounts for it.
    invariant are_in_step(forests.state(), history) and chains.suits(forests.state())
    invariant every earlier in order[..done] {
      is_done(forests.state(), history.groups, ranks, earlier)
    }

    // Nothing that's held inside a clump has a higher rank than an edge that's still to come.
    invariant every later in order[done..] {
      every held in 0..ranks.size {
        if forests.state().is_shut_in(held) { ranks[held] <= ranks[later] }
      }
    }

    invariant watch.is_for(graph, forests.count)
    invariant if (old watch).shortage is not none { watch.shortage is not none }

    if ranks[edge] > required_rank and watch.shortage is not none { break }
    if done == 0 or ranks[order[done - 1]] != ranks[edge] {
      add_ties(edit forests, history, order[done..], ranks)
    }

    if forests.forest_of[edge] is not none { continue }

    spec before = forests.state()
    spec earlier_groups = history.groups
    insert(edit chains, edit forests, edit history, edge, ranks)
    if ranks[edge] == required_rank and forests.forest_of[edge] is none { return edge }
    watch.advance(chains.step_count)

    proof greedy.the_latest_is_explained(forests.state(), history.groups, ranks, edge)
    prove every earlier in order[..done] {
      is_done(forests.state(), history.groups, ranks, earlier)
    } by {
      greedy.explanations_last(
        before,
        forests.state(),
        earlier_groups,
        history.groups,
        ranks,
        earlier,
      )
    }
  }

  none
}

// The history is of these forests' clumps, and all its groups are full.
spec fn are_in_step(state: State, history: History) -> Bool {
  state.is_valid()
    and history.is_valid()
    and history.clump_of == state.clump_of
    and greedy.are_filled(state, history.groups)
}

// An edge is held, or else it isn't required and there's a reason to leave it out.
pub spec fn is_done(state: State, groups: Groups, ranks: [Int], edge: Int) -> Bool {
  state.is_settled(edge)
    and greedy.is_explained(state, groups, ranks, edge)
    and (ranks.get(edge) != required_rank or state.is_held(edge))
}

// Of the edges that tie with the first, those that have room go in before any needs a search.
fn add_ties(edit forests: Forests, history: History, edges: [u32], ranks: [Int]) {
  spec before = (old forests).state()

  proved require are_in_step(forests.state(), history),
    ranks.size == forests.state().graph.edges.size
  proved require edges.size > 0, every edge in edges { edge < ranks.size }
  claim are_in_step(forests.state(), history) and swaps.has_only_added(before, forests.state())
  claim every edge in 0..ranks.size {
    if is_done(before, history.groups, ranks, edge) {
      is_done(forests.state(), history.groups, ranks, edge)
    }
  }

  claim never panics
  claim terminates

  tie_count = edges.find_where(edge => ranks[edge] != ranks[edges[0]]) else edges.size
  swaps.add_those_with_room(edit forests, edges[..tie_count])

  spec groups = history.groups
  proof greedy.groups_stay_filled(before, forests.state(), groups, groups, 0)
  prove every edge in 0..ranks.size {
    if is_done(before, groups, ranks, edge) { is_done(forests.state(), groups, ranks, edge) }
  } by {
    greedy.explanations_last(before, forests.state(), groups, groups, ranks, edge)
  }
}

// Adds an edge to the forests if there's any way to, and keeps a group for any clump that it makes.
fn insert(
  edit chains: Search,
  edit forests: Forests,
  edit history: History,
  edge: Size,
  ranks: [Int],
) {
  spec before = (old forests).state()
  spec earlier = (old history).groups

  proved require are_in_step(forests.state(), history), chains.suits(forests.state())
  proved require edge < forests.state().graph.edges.size, not forests.state().is_held(edge)
  claim are_in_step(forests.state(), history) and chains.suits(forests.state())
  claim swaps.has_settled(before, forests.state(), ranks, edge)
    and greedy.extends(earlier, history.groups)
  claim never panics
  claim terminates

  merged = chains.insert(edit forests, edge, ranks)
  if merged.is_empty() {
    proof greedy.groups_stay_filled(before, forests.state(), earlier, earlier, 0)
    return
  }

  lowest = forests.clump_of(merged[0])
  history.merge(merged, lowest)
  proof greedy.groups_stay_filled(before, forests.state(), earlier, history.groups, lowest)
}

// The clump that an edge is inside, with its count of required edges.
fn cluster_around(graph: Graph, ranks: [Int], clump_of: [Size], edge: Size) -> Cluster {
  proved require ranks.size == graph.edges.size,
    clump_of.size == graph.node_count,
    edge < ranks.size
  claim layering.are_members(result.nodes, clump_of, clump_of[graph.edges[edge].0])
  claim result.edge_count
    == rules.picked_count(graph, result.nodes, at => ranks.get(at) == required_rank)
  claim never panics

  clump = clump_of[graph.edges[edge].0]
  var edge_count = 0
  for at, (a, b) in graph.edges {
    invariant edge_count == range_list(0, at).count(done => {
      ranks[done] == required_rank
        and clump_of[graph.edges[done].0] == clump
        and clump_of[graph.edges[done].1] == clump
    })

    if ranks[at] == required_rank and clump_of[a] == clump and clump_of[b] == clump {
      edge_count += 1
    }
  }

  Cluster { nodes: layering.members_of(clump_of, clump), edge_count }
}

fn held_cost(forests: Forests, costs: [Int]) -> Int {
  proved require forests.forest_of.size == costs.size, costs.size <= max_count
  proved require every cost in costs { -max_cost <= cost <= max_cost }
  claim result == greedy.held_cost(forests.state(), costs, costs.size)
  claim never panics

  var total = 0
  for edge, holder in forests.forest_of {
    // With at most 2^30 edges, this keeps the total within 2^62.
    invariant -max_cost * edge <= total <= max_cost * edge

    if holder is not none { total += costs[edge] }
  }

  total
}
