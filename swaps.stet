// Makes room for one edge in some forests, by a chain of swaps. This is Roskind and Tarjan's form
// of matroid union.
//
// An edge that closes a loop in a forest can take the place of any edge on that loop. The displaced
// edge can do the same in the next forest, and so on. A chain ends in one of two ways: the last
// edge to be displaced has room as it is, or it has a higher rank than the new edge and is dropped.
// Only the search for the cheapest trees gives the edges ranks.
//
// The search for a chain is breadth first, which is what keeps its swaps from interfering. If there
// is no chain, the nodes that it visited become a clump (nested.stet).

import ./nested { Forests }
import ./paths { Path }
import ./proofs/endings
import ./proofs/grouping
import ./proofs/lists { is_among }
import ./proofs/progress
import ./proofs/state { State }
import ./queue { Queue }

// Scratch space, which one search leaves for the next.
pub type Search {
  queue: Queue,
  path: Path,

  // A search begins in the forest after this one, which is where the last chain ended. If they all
  // began in the first, each would have to pass every forest that the others had used up.
  resume_after: u32,

  // The steps that the latest insertion took.
  pub readonly step_count: Size = 0,
}

pub fn Search.new(forests: Forests) -> Search {
  proved require forests.state().is_valid()
  claim result.suits(forests.state())

  slot_count = forests.slots.size()
  Search {
    queue: Queue(slot_count, forests.count),
    path: Path(slot_count),
    resume_after: u32(forests.count - 1),
  }
}

pub spec fn Search.suits(self, state: State) -> Bool {
  @queue.slot_count() == state.slots.total()
    and @path.slot_count() == state.slots.total()
    and @queue.tops.size == state.count
    and @resume_after < state.count
}

// With no ranks, all the edges tie.
pub fn outranks(ranks: [Int], edge: Int, other: Int) -> Bool {
  ranks.get(edge) is some(rank) and ranks.get(other) is some(other_rank) and rank > other_rank
}

// `after` has settled an edge that wasn't held. An edge of a higher rank may be dropped, but isn't
// shut in if it wasn't already. Any other stays as it was.
pub spec fn has_settled(before: State, after: State, ranks: [Int], edge: Int) -> Bool {
  after.keeps_insides_of(before)
    and after.is_settled(edge)
    and not before.is_held(edge)
    and every other in 0..before.graph.edges.size {
      // A spec's numbers have no limits, so it can't pass them to `outranks`.
      if ranks.get(other) is some(its_rank) and ranks.get(edge) is some(rank) and its_rank > rank {
        after.is_shut_in(other) == before.is_shut_in(other)
      } else {
        other == edge or after.is_held(other) == before.is_held(other)
      }
    }
}

// Adds an edge to the forests if there's any way to, and otherwise leaves its ends in one clump.
// It may drop an edge of a higher rank to make room. Returns the clumps that it merged, if any.
// They may be listed more than once.
pub fn Search.insert(
  edit self,
  edit forests: Forests,
  edge: Size,
  ranks: [Int] = [],
) -> ignorable List<u32> {
  spec before = (old forests).state()

  proved require forests.state().is_valid(), @suits(forests.state())
  proved require edge < forests.state().graph.edges.size, not forests.state().is_held(edge)
  claim forests.state().is_valid() and @suits(forests.state())
  claim has_settled(before, forests.state(), ranks, edge)
  claim if result.is_empty() {
    forests.state().clump_of == before.clump_of
  } else {
    lowest = forests.state().clump(result[0])
    grouping.can_merge(before.clump_of, result, lowest)
      and forests.state().clump_of == grouping.merged(before.clump_of, result, lowest)
  }

  claim never panics
  claim terminates

  @step_count = 0
  (a, b) = forests.ends(edge)
  if a == b { return [] }
  if forests.has_room(a, b) {
    forests.add(edge)
    return []
  }

  ending = @find_chain(edit forests, edge, a, b, ranks)
  @step_count = @queue.steps.size
  if ending is some(last) {
    proof progress.steps_are_true(@queue.progress(before), last)
    @resume_after = @queue.steps[@queue.steps[last].cause].forest
    apply_chain(edit forests, @chain_to(last, proof_only(before)))
    return []
  }

  nodes = @queue.steps.map(step => step.node) + [u32(a)]
  proof endings.a_dead_end_is_a_clump(@queue.progress(before), nodes)
  prove every other in 0..before.graph.edges.size {
    (from, to) = before.ends(other)
    if before.is_branch(other) and is_among(nodes, from) and is_among(nodes, to) {
      not outranks(ranks, other, edge)
    }
  } by {
    endings.visited_branches_are_steps(@queue.progress(before), other)
  }

  forests.merge(nodes, @queue.tops)
  nodes
}

// Looks for a chain that makes room for an edge between `start` and `end`, and returns the index
// of its last step. That step's edge either has room as it is, or outranks the new one.
fn Search.find_chain(
  edit self,
  edit forests: Forests,
  edge: Size,
  start: Size,
  end: Size,
  ranks: [Int],
) -> Size? {
  spec state = (old forests).state()

  proved require forests.state().is_valid(),
    @suits(forests.state()),
    not forests.state().is_held(edge)
  proved require forests.state().joins(edge, start, end),
    start != end,
    not forests.state().has_room(start, end)
  claim forests.state() == state and @suits(state) and @queue.progress(state).is_sound()
  claim @queue.start == start and @queue.steps[0].edge == edge and @queue.steps[0].node == end
  claim match result {
    some(last) => endings.can_end_at(@queue.progress(state), last)
      and (state.has_room(start, @queue.steps[last].node)
        or outranks(ranks, @queue.steps[last].edge, edge))
    none => @queue.progress(state).is_valid(@queue.steps.size)
      and every step in @queue.steps { not outranks(ranks, step.edge, edge) }
  }

  claim never panics
  claim terminates

  @queue.restart(forests, edge, start, end, @resume_after)

  var cause = 0
  while cause < @queue.steps.size {
    invariant forests.state() == state and @suits(state) and @queue.progress(state).is_valid(cause)
    invariant @queue.progress(state).is_blocked(@queue.steps.size)
    invariant every step in @queue.steps { not outranks(ranks, step.edge, edge) }
    decreases state.slots.total() + 1 - cause

    first_new = @queue.steps.size
    @queue.try_step(edit forests, edit @path, cause)
    var highest = 0
    for at in first_new..@queue.steps.size {
      invariant forests.state() == state and @queue.progress(state).is_blocked(at)
      invariant 0 <= highest < at
        and if highest > 0 {
          outranks(ranks, @queue.steps[highest].edge, edge)
        } else {
          every step in @queue.steps[..at] { not outranks(ranks, step.edge, edge) }
        }

      // The last forest connects `start` to every node before this one, such as the edge's other
      // end.
      proof progress.steps_are_true(@queue.progress(state), at)
      if forests.has_room(start, @queue.steps[at].node) { return at }
      if outranks(ranks, @queue.steps[at].edge, @queue.steps[highest].edge) { highest = at }
    }

    // Looking further for the very highest would often mean searching the whole graph.
    if highest > 0 { return highest }

    cause += 1
  }

  none
}

// The edges of the chain that ends at a step, from the one that's being inserted to that step's.
fn Search.chain_to(self, last: Size, state: ProofOnly<State>) -> List<u32> {
  proved require @queue.progress(state).is_sound(), endings.can_end_at(@queue.progress(state), last)
  claim endings.is_chain(state, result, 0) and result[0] == @queue.steps[0].edge
  claim result[result.size - 1] == @queue.steps[last].edge
  claim state.is_blocked(@queue.steps[last].edge)
    == not state.has_room(@queue.start, @queue.steps[last].node)
  claim never panics
  claim terminates

  steps = @queue.steps
  var indexes: List<Size> = [last], index = last
  while index > 0 {
    invariant indexes.first() == last
      and indexes.last() == index
      and every each in indexes { each < steps.size }

    decreases index

    index = steps[index].cause
    indexes.push(index)
  }

  indexes.reverse()
  chain = indexes.map(at => steps[at].edge)
  proof endings.a_descent_is_a_chain(@queue.progress(state), indexes, chain)
  chain
}

// Puts each edge of a chain in the place of the next, and adds the last if it has room. The search
// is breadth first, so no swap disturbs a loop that's still to be used.
fn apply_chain(edit forests: Forests, chain: [u32]) {
  spec before = (old forests).state()
  spec last = chain[chain.size - 1]

  proved require forests.state().is_valid(), endings.is_chain(forests.state(), chain, 0)
  claim forests.state().is_valid() and forests.state().has_same_clumps(before)
  claim every edge in 0..before.graph.edges.size {
    forests.state().is_held(edge)
      == if edge == last {
        not before.is_blocked(last)
      } else {
        edge == chain[0] or before.is_held(edge)
      }
  }

  claim never panics
  claim terminates

  for at in 1..chain.size {
    // The rest is still a chain, and begins with the one edge that's out of the forests.
    invariant endings.is_chain(forests.state(), chain, at - 1)
    invariant forests.state().is_blocked(last) == before.is_blocked(last)
    invariant every edge in 0..before.graph.edges.size {
      (edge == chain[at - 1] or forests.state().is_held(edge))
        == (edge == chain[0] or before.is_held(edge))
    }

    spec earlier = forests.state()
    forests.exchange(chain[at], chain[at - 1])
    proof endings.a_swap_shortens_a_chain(earlier, forests.state(), chain, at - 1)
  }

  (a, b) = forests.ends(chain[chain.size - 1])
  if forests.has_room(a, b) { forests.add(chain[chain.size - 1]) }
}
