// Fills a given number of forests with as many edges as they can hold. The edges that have room as
// they are go in first, and then each of the rest gets a search for a chain of swaps (swaps.stet).

import ./drafts
import ./multigraph { Graph, max_count }
import ./nested { Forests }
import ./ordering
import ./proofs/state { State }
import ./swaps { Search }

// Returns `count` forests that hold as many of the graph's edges as any such forests can. Each edge
// that's left out is inside one of their clumps.
pub fn fill(graph: Graph, order: [u32], count: Size) -> Forests {
  proved require ordering.is_order_of(graph, order), 0 < count <= max_count
  claim result.state().is_full() and result.state().graph == graph and result.count == count
  claim never panics
  claim terminates

  var filling = Filling(graph, order, count)
  while not filling.is_finished() {
    decreases filling.order.size - filling.done

    filling.settle_next(proof_only(graph))
  }

  take filling.forests
}

// A fill that's under way.
pub type Filling {
  pub readonly forests: Forests,
  pub readonly order: [u32],
  pub readonly done: Size = 0,
  search: Search,
}

// The forests keep their rules, and an edge that's settled stays so.
pub spec fn Filling.is_valid(self, graph: Graph) -> Bool {
  state = @forests.state()
  state.is_valid()
    and state.graph == graph
    and @search.suits(state)
    and ordering.is_order_of(graph, @order)
    and @done <= @order.size
    and every earlier in @order[..@done] { state.is_settled(earlier) }
}

pub fn Filling.new(graph: Graph, order: [u32], count: Size) -> Filling {
  proved require ordering.is_order_of(graph, order), 0 < count <= max_count
  claim result.is_valid(graph) and result.forests.count == count
  claim never panics
  claim terminates

  drafted = if drafts.is_worth_drafting(graph, count) {
    drafts.draft(graph, order, count)
  } else {
    []
  }

  forests = without_swaps(graph, drafted + order, count)
  Filling { search: Search(forests), forests, order }
}

pub fn Filling.is_finished(self) -> Bool { @done == @order.size }

// Returns the number of steps that it took.
pub fn Filling.settle_next(edit self, graph: ProofOnly<Graph>) -> ignorable Size {
  proved require @is_valid(graph), @done < @order.size
  claim @is_valid(graph) and @forests.count == old @forests.count
  claim @order == old @order and @done == old @done + 1
  claim never panics
  claim terminates

  edge = @order[@done]
  @done += 1
  if @forests.forest_of[edge] is not none { return 0 }

  @search.insert(edit @forests, edge)
  @search.step_count
}

// Returns `count` forests with each of some edges that has room as it is. Each may save a search.
pub fn without_swaps(graph: Graph, edges: [u32], count: Size) -> Forests {
  proved require 0 < count <= max_count, every edge in edges { edge < graph.edges.size }
  claim result.state().is_valid() and result.state().graph == graph and result.count == count
  claim result.state().clump_of == range_list(0, graph.node_count)
  claim every edge in 0..graph.edges.size { not result.state().is_shut_in(edge) }
  claim never panics
  claim terminates

  var forests = Forests(graph, count)
  add_those_with_room(edit forests, edges)
  forests
}

pub fn add_those_with_room(edit forests: Forests, edges: [u32]) {
  spec before = (old forests).state()

  proved require forests.state().is_valid()
  proved require every edge in edges { edge < forests.state().graph.edges.size }
  claim forests.state().is_valid() and has_only_added(before, forests.state())
  claim never panics
  claim terminates

  for edge in edges {
    invariant forests.state().is_valid() and has_only_added(before, forests.state())

    if forests.forest_of[edge] is not none { continue }
    (a, b) = forests.ends(edge)
    if forests.has_room(a, b) { forests.add(edge) }
  }
}

pub spec fn has_only_added(before: State, after: State) -> Bool {
  after.has_same_clumps(before)
    and after.keeps_insides_of(before)
    and every edge in 0..before.graph.edges.size {
      if before.is_held(edge) { after.is_held(edge) }
    }
}
