// The search for the cheapest trees. It selects edges and never refuses, which is left to
// cheapest.stet.
//
// The edges are inserted from the cheapest up, after the required ones. An edge is only left out
// when edges that cost no more have filled a clump around it. Those clumps are the evidence.
//
// In that order, most edges could need a long search. So the forests start with a draft's guess at
// the answer, and an edge from the draft is dropped again if a cheaper one needs its place.

import ./drafts
import ./filling
import ./groups { Groups, History }
import ./multigraph { Graph, max_count }
import ./nested { Forests }
import ./ordering
import ./proofs/greedy
import ./proofs/state { State }
import ./swaps { Search }

// A cost may be this far from zero, in either direction.
pub const max_cost = 1 << 32

// An edge's rank is its cost, or this if it's required.
pub const required_rank = -max_cost - 1

pub spec fn are_ranks(ranks: [Int], costs: [Int], required: [Int]) -> Bool {
  ranks.size == costs.size and every edge, rank in ranks {
    rank == if required.has(edge) { required_rank } else { costs[edge] }
  }
}

pub fn ranks_of(costs: [Int], required: [Int]) -> List<Int> {
  proved require every edge in required { 0 <= edge < costs.size }
  claim are_ranks(result, costs, required)
  claim never panics

  var ranks = copy costs
  for edge in required { ranks[edge] = required_rank }

  ranks
}

// A search that's under way. It has settled the first `done` edges of `order`.
pub type Selection {
  pub readonly ranks: [Int],
  pub readonly order: [u32],
  pub readonly done: Size = 0,
  pub readonly forests: Forests,
  pub readonly history: History,
  chains: Search,
}

pub spec fn Selection.is_valid(self) -> Bool {
  state = @forests.state()
  are_in_step(state, @history)
    and @chains.suits(state)
    and @ranks.size == state.graph.edges.size
    and (every edge in @order { edge < @ranks.size })
    and ordering.is_by_rank(@ranks, @order)
    and @done <= @order.size
    and (every earlier in @order[..@done] { is_done(state, @history.groups, @ranks, earlier) })
    and every later in @order[@done..] { @shuts_in_none_above(@ranks[later]) }
}

// Nothing that's held inside a clump has a higher rank than this.
pub spec fn Selection.shuts_in_none_above(self, rank: Int) -> Bool {
  every edge in 0..@ranks.size {
    if @forests.state().is_shut_in(edge) { @ranks[edge] <= rank }
  }
}

// It's the same search, which may have gone further.
pub spec fn Selection.continues(self, earlier: Selection) -> Bool {
  @is_valid()
    and @ranks == earlier.ranks
    and @order == earlier.order
    and @forests.state().graph == earlier.forests.state().graph
    and @forests.count == earlier.forests.count
}

// The history is of these forests' clumps, and all its groups are full.
spec fn are_in_step(state: State, history: History) -> Bool {
  state.is_valid()
    and history.is_valid()
    and history.clump_of == state.clump_of
    and greedy.are_filled(state, history.groups)
}

// An edge is held, or else there's a reason to leave it out.
pub spec fn is_done(state: State, groups: Groups, ranks: [Int], edge: Int) -> Bool {
  state.is_settled(edge) and greedy.is_explained(state, groups, ranks, edge)
}

// Begins to fill `count` forests from the edges in `order`, which needn't be all of the graph's.
pub fn Selection.new(graph: Graph, ranks: [Int], order: [u32], count: Size) -> Selection {
  proved require graph.node_count > 0, 0 < count <= max_count, ranks.size == graph.edges.size
  proved require (every edge in order { edge < ranks.size }), ordering.is_by_rank(ranks, order)
  claim result.is_valid() and result.ranks == ranks and result.order == order and result.done == 0
  claim result.forests.state().graph == graph and result.forests.count == count
  claim never panics
  claim terminates

  forests = filling.without_swaps(graph, drafts.draft(graph, order, count), count)
  Selection { ranks, order, history: History(graph.node_count), chains: Search(forests), forests }
}

pub fn Selection.is_finished(self) -> Bool { @done == @order.size }

// Inserts the next edge, or else finds the reason to leave it out. Returns the number of steps that
// it took, or none if the forests already held that edge.
pub fn Selection.settle_next(edit self) -> Size? {
  spec start = old self

  proved require @is_valid(), not @is_finished()
  claim @continues(start) and @done == start.done + 1
  claim @shuts_in_none_above(@ranks[@order[start.done]])
  claim every earlier in @order[..start.done] {
    if start.forests.state().is_held(earlier) { @forests.state().is_held(earlier) }
  }

  claim never panics
  claim terminates

  at = @done
  edge = @order[at]
  if at == 0 or @ranks[@order[at - 1]] != @ranks[edge] {
    add_ties(edit @forests, @history, @order[at..], @ranks)
  }

  @done += 1
  if @forests.forest_of[edge] is not none { return none }

  spec before = @forests.state()
  spec earlier_groups = @history.groups
  insert(edit @chains, edit @forests, edit @history, edge, @ranks)

  spec after = @forests.state()
  proof greedy.the_latest_is_explained(after, @history.groups, @ranks, edge)
  prove every earlier in @order[..at] { is_done(after, @history.groups, @ranks, earlier) } by {
    greedy.explanations_last(before, after, earlier_groups, @history.groups, @ranks, earlier)
  }

  @chains.step_count
}

// Keeps just the forests and their groups, which frees the search's scratch space.
pub fn Selection.into_result(take self) -> (Forests, Groups) { (take @forests, @history.groups) }

// Of the edges that tie with the first, those that have room go in before any needs a search.
fn add_ties(edit forests: Forests, history: History, edges: [u32], ranks: [Int]) {
  spec before = (old forests).state()

  proved require are_in_step(forests.state(), history),
    ranks.size == forests.state().graph.edges.size
  proved require edges.size > 0, every edge in edges { edge < ranks.size }
  claim are_in_step(forests.state(), history) and filling.has_only_added(before, forests.state())
  claim every edge in 0..ranks.size {
    if is_done(before, history.groups, ranks, edge) {
      is_done(forests.state(), history.groups, ranks, edge)
    }
  }

  claim never panics
  claim terminates

  tie_count = edges.find_where(edge => ranks[edge] != ranks[edges[0]]) else edges.size
  filling.add_those_with_room(edit forests, edges[..tie_count])

  spec groups = history.groups
  proof greedy.groups_stay_filled(before, forests.state(), groups, groups, 0)
  prove every edge in 0..ranks.size {
    if is_done(before, groups, ranks, edge) { is_done(forests.state(), groups, ranks, edge) }
  } by {
    greedy.explanations_last(before, forests.state(), groups, groups, ranks, edge)
  }
}

// Adds an edge to the forests if there's any way to, and keeps a group for any clump that it makes.
fn insert(
  edit chains: Search,
  edit forests: Forests,
  edit history: History,
  edge: Size,
  ranks: [Int],
) {
  spec before = (old forests).state()
  spec earlier = (old history).groups

  proved require are_in_step(forests.state(), history), chains.suits(forests.state())
  proved require edge < forests.state().graph.edges.size, not forests.state().is_held(edge)
  claim are_in_step(forests.state(), history) and chains.suits(forests.state())
  claim swaps.has_settled(before, forests.state(), ranks, edge)
    and greedy.extends(earlier, history.groups)
  claim never panics
  claim terminates

  merged = chains.insert(edit forests, edge, ranks)
  if merged.is_empty() {
    proof greedy.groups_stay_filled(before, forests.state(), earlier, earlier, 0)
    return
  }

  lowest = forests.clump_of(merged[0])
  history.merge(merged, lowest)
  proof greedy.groups_stay_filled(before, forests.state(), earlier, history.groups, lowest)
}
