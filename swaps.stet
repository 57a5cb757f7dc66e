// Fills a given number of forests with as many edges as they can hold, making room for each edge by
// a chain of swaps. This is Roskind and Tarjan's form of matroid union.
//
// An edge that closes a loop in a forest can take the place of any edge on that loop. The displaced
// edge can do the same in the next forest, and so on, until one is displaced that has room as it
// is. The search for such a chain is breadth first, which is what keeps its swaps from interfering.

import ./multigraph { Graph }
import ./nested { Forests, Link }

// An edge that a chain could displace: the link from `node` in `forest`. The step at the index
// `cause` has the edge that would take its place.
type Step { forest: u32, node: u32, link: Link, cause: u32 }

// Scratch space, which one search leaves for the next.
type Search {
  // The first step stands for the edge that's being inserted, and has no cause.
  steps: List<Step> = [],

  // A slot has been visited if it holds the number of the current search.
  number: u32 = 0,
  visited_by: List<u32>,
}

// Returns `count` forests that hold as many of the graph's edges as any such forests can. Each edge
// that's left out is inside one of their clumps.
pub fn fill(graph: Graph, count: Size) -> Forests {
  require count > 0

  var forests = Forests(graph, count)
  var search = Search { visited_by: List.filled(forests.slot_count(), u32(0)) }
  for edge in 0..graph.edges.size { search.insert(edit forests, edge) }
  forests
}

// Adds an edge to the forests if there's any way to, and otherwise leaves its ends in one clump.
fn Search.insert(edit self, edit forests: Forests, edge: Size) {
  (a, b) = forests.ends(edge)
  if a == b { return }

  if forests.has_room(a, b) {
    forests.add(edge)
  } else if @find_chain(edit forests, edge, a, b) is some(last) {
    @apply_chain(edit forests, last)
  } else {
    // A search only runs out once it has visited the same nodes in every forest.
    for step in @steps[1..] { forests.merge_into_root(step.forest, step.node, a) }
  }
}

// Looks for a chain that makes room for an edge between `root` and `other`, and returns its last
// step.
//
// Each forest is turned to have the same root, so that the part of it that's been visited is a
// subtree around that root. Steps are queued from the root outward, so by the time that a step is
// tried in the next forest, its parent has been visited there. The new part of the loop that it
// closes is then just the way up from its node.
fn Search.find_chain(
  edit self,
  edit forests: Forests,
  edge: Size,
  root: Size,
  other: Size,
) -> Step? {
  @number += 1
  @steps.clear()
  link = Link { edge: u32(edge), parent: u32(root) }
  @steps.push(Step { forest: u32(forests.count - 1), node: u32(other), link, cause: 0 })

  var cause = 0
  while cause < @steps.size {
    forest = (@steps[cause].forest + 1) % forests.count
    if @visit(forests.slot(forest, root)) { forests.make_root(forest, root) }

    first_new = @steps.size
    var node = @steps[cause].node
    while @visit(forests.slot(forest, node)) {
      step = Step { forest: u32(forest), node, link: forests.link(forest, node), cause: u32(cause) }
      if forests.has_room(node, step.link.parent) { return step }
      @steps.push(step)
      node = step.link.parent
    }

    @steps[first_new..].reverse()
    cause += 1
  }

  none
}

// Marks a slot, and returns whether it's new to this search.
fn Search.visit(edit self, slot: Size) -> Bool {
  replace(edit @visited_by[slot], @number) != @number
}

// Makes a chain's swaps. They go from last to first, since a swap only turns links that the search
// came to after those of the swaps before it.
fn Search.apply_chain(self, edit forests: Forests, last: Step) {
  var leaving = last
  loop {
    decreases leaving.cause

    entering = @steps[leaving.cause]
    forests.swap_link(leaving.forest, leaving.node, entering.node, entering.link)
    if leaving.cause == 0 { break }
    leaving = entering
  }

  forests.add(last.link.edge)
}
