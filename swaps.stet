// Fills a given number of forests with as many edges as they can hold, making room for each edge by
// a chain of swaps. This is Roskind and Tarjan's form of matroid union.
//
// An edge that closes a loop in a forest can take the place of any edge on that loop. The displaced
// edge can do the same in the next forest, and so on, until one is displaced that has room as it
// is. The search for such a chain is breadth first, which is what keeps its swaps from interfering.
//
// The part of a forest that a search has visited is always one subtree, and its edges are queued
// from the inside outward. So by the time that an edge is tried in the next forest, one of its ends
// has been visited there, and the new part of its loop is the path from that subtree to its other
// end.

import random
import ./marks { Marks }
import ./multigraph { Graph }
import ./nested { Forests }
import ./paths { Path }

// An edge that a chain could displace from a forest, and the node that the search reached by it.
// The step at the index `cause` has the edge that would take its place.
type Step { edge: u32, forest: u32, node: u32, cause: u32 }

// Scratch space, which one search leaves for the next.
type Search {
  // The first step stands for the edge that's being inserted, and has no cause.
  steps: List<Step> = [],

  // The top of the visited subtree, in each forest that the search has come to.
  tops: List<u32> = [],

  visited: Marks,
  path: Path,
}

fn Search.new(slot_count: Size) -> Search {
  Search { visited: Marks(slot_count), path: Path(slot_count) }
}

// Returns `count` forests that hold as many of the graph's edges as any such forests can. Each edge
// that's left out is inside one of their clumps.
pub fn fill(graph: Graph, count: Size) -> Forests {
  var forests = Forests(graph, count), search = Search(forests.slots.size())
  for edge in mixed_order(graph.edges.size) { search.insert(edit forests, edge) }
  forests
}

// Any order gives as full a result, but edges often come sorted. Those of a clique would then fill
// the forests one node at a time, and take hundreds of times as long. The seed is fixed, so that a
// graph always gets the same answer.
fn mixed_order(edge_count: Size) -> List<u32> {
  var order = List.filled_by(edge_count, edge => u32(edge)), rng = random.new(0)
  rng.shuffle(edit order)
  order
}

// Adds an edge to the forests if there's any way to, and otherwise leaves its ends in one clump.
fn Search.insert(edit self, edit forests: Forests, edge: Size) {
  (a, b) = forests.ends(edge)
  if a == b { return }

  if forests.has_room(a, b) {
    forests.add(edge)
  } else if @find_chain(edit forests, edge, a, b) is some(last) {
    apply_chain(edit forests, @chain_to(last))
  } else {
    // A search only runs out once it has visited the same nodes in every forest.
    forests.merge(@steps.map(step => step.node) + [u32(a)], @tops)
  }
}

// Looks for a chain that makes room for an edge between `start` and `end`, and returns the index
// of its last step.
fn Search.find_chain(
  edit self,
  edit forests: Forests,
  edge: Size,
  start: Size,
  end: Size,
) -> Size? {
  @visited.clear()
  @tops.clear()
  @steps.clear()
  @steps.push(Step { edge: u32(edge), forest: u32(forests.count - 1), node: u32(end), cause: 0 })

  var cause = 0
  while cause < @steps.size {
    forest = (@steps[cause].forest + 1) % forests.count
    if @visited.add(forests.slots.of(forest, start)) { @tops.push(u32(start)) }

    first_new = @steps.size
    @queue_loop(edit forests, forest, cause)
    for at in first_new..@steps.size {
      step = @steps[at]

      // The last forest connects `start` to every node before this one, such as the edge's other
      // end.
      if forests.has_room(start, step.node) { return at }
      _ = @visited.add(forests.slots.of(forest, step.node))
    }

    cause += 1
  }

  none
}

// Queues a step for each new edge on the loop that the edge of the step `cause` would close.
fn Search.queue_loop(edit self, edit forests: Forests, forest: Size, cause: Size) {
  node = @steps[cause].node
  if @visited.has(forests.slots.of(forest, node)) { return }

  @path.find(edit forests, forest, @visited, @tops[forest], node)
  for rung in @path.from_top {
    @steps.push(Step { edge: rung.edge, forest: u32(forest), node: rung.parent, cause: u32(cause) })
    @tops[forest] = rung.parent
  }

  for rung in reverse @path.from_node {
    @steps.push(Step { edge: rung.edge, forest: u32(forest), node: rung.child, cause: u32(cause) })
  }
}

// The edges of the chain that ends at a step, from the one that's being inserted to that step's.
fn Search.chain_to(self, last: Size) -> List<u32> {
  var chain: List<u32> = [@steps[last].edge], at = last
  while at > 0 {
    decreases at

    at = @steps[at].cause
    chain.push(@steps[at].edge)
  }

  chain.reverse()
  chain
}

// Puts each edge of a chain in the place of the next, and adds the last where it has room.
fn apply_chain(edit forests: Forests, chain: [u32]) {
  for at in 1..chain.size { forests.exchange(chain[at], chain[at - 1]) }
  forests.add(chain[chain.size - 1])
}
