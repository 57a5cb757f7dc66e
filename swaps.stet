// Fills a given number of forests with as many edges as they can hold, making room for each edge by
// a chain of swaps. This is Roskind and Tarjan's form of matroid union.
//
// An edge that closes a loop in a forest can take the place of any edge on that loop. The displaced
// edge can do the same in the next forest, and so on, until one is displaced that has room as it
// is. The search for such a chain is breadth first, which is what keeps its swaps from interfering.

import random
import ./multigraph { Graph }
import ./nested { Forests }
import ./paths { Path }
import ./queue { Queue }

// Scratch space, which one search leaves for the next.
type Search { queue: Queue, path: Path }

fn Search.new(slot_count: Size) -> Search {
  Search { queue: Queue(slot_count), path: Path(slot_count) }
}

// Returns `count` forests that hold as many of the graph's edges as any such forests can. Each edge
// that's left out is inside one of their clumps.
pub fn fill(graph: Graph, count: Size) -> Forests {
  var forests = Forests(graph, count), search = Search(forests.slots.size())
  for edge in mixed_order(graph.edges.size) { search.insert(edit forests, edge) }
  forests
}

// Any order gives as full a result, but edges often come sorted. Those of a clique would then fill
// the forests one node at a time, and take hundreds of times as long. The seed is fixed, so that a
// graph always gets the same answer.
fn mixed_order(edge_count: Size) -> List<u32> {
  var order = List.filled_by(edge_count, edge => u32(edge)), rng = random.new(0)
  rng.shuffle(edit order)
  order
}

// Adds an edge to the forests if there's any way to, and otherwise leaves its ends in one clump.
fn Search.insert(edit self, edit forests: Forests, edge: Size) {
  (a, b) = forests.ends(edge)
  if a == b { return }

  if forests.has_room(a, b) {
    forests.add(edge)
  } else if @find_chain(edit forests, edge, a, b) is some(last) {
    apply_chain(edit forests, @chain_to(last))
  } else {
    // A search only runs out once it has visited the same nodes in every forest.
    forests.merge(@queue.steps.map(step => step.node) + [u32(a)], @queue.tops)
  }
}

// Looks for a chain that makes room for an edge between `start` and `end`, and returns the index
// of its last step.
fn Search.find_chain(
  edit self,
  edit forests: Forests,
  edge: Size,
  start: Size,
  end: Size,
) -> Size? {
  @queue.restart(forests, edge, start, end)

  var cause = 0
  while cause < @queue.steps.size {
    first_new = @queue.steps.size
    @queue.try_step(edit forests, edit @path, cause)
    for at in first_new..@queue.steps.size {
      // The last forest connects `start` to every node before this one, such as the edge's other
      // end.
      if forests.has_room(start, @queue.steps[at].node) { return at }
    }

    cause += 1
  }

  none
}

// The edges of the chain that ends at a step, from the one that's being inserted to that step's.
fn Search.chain_to(self, last: Size) -> List<u32> {
  var chain: List<u32> = [@queue.steps[last].edge], at = last
  while at > 0 {
    decreases at

    at = @queue.steps[at].cause
    chain.push(@queue.steps[at].edge)
  }

  chain.reverse()
  chain
}

// Puts each edge of a chain in the place of the next, and adds the last where it has room.
fn apply_chain(edit forests: Forests, chain: [u32]) {
  for at in 1..chain.size { forests.exchange(chain[at], chain[at - 1]) }
  forests.add(chain[chain.size - 1])
}
