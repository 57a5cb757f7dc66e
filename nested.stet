// A fixed number of forests that share no edge, and that are nested: two nodes that one forest
// connects are connected in every earlier forest too.
//
// Nesting has two uses. The first forest with room for an edge can be found by binary search. And a
// node only needs a slot in as many forests as it has edges (slots.stet).
//
// A clump is a set of nodes that every forest connects by edges inside the set. No swap can make
// room there, so its edges stay where they are, and from then on the whole clump is treated as one
// node. The methods that take a node expect one that stands for its clump, as `clump_of` returns.

import graph { UnionFind }
import ./multigraph { Graph }
import ./slots { Slots }

// The way from a node toward the root of its tree.
pub data Link { edge: u32, parent: u32 }

pub type Forests {
  graph: read Graph,
  pub readonly count: Size,

  // The forest that holds each edge, if any does.
  pub readonly forest_of: List<u32?>,

  pub readonly slots: Slots,

  // Each slot's link, or none at a root.
  links: List<Link?>,

  // Two slots are in the same set if they're in the same tree.
  trees: UnionFind,

  // Every node starts as a clump of its own.
  clumps: UnionFind,
}

pub fn Forests.new(graph: Graph, count: Size) -> Forests {
  require count > 0

  slots = Slots(graph, count)
  Forests {
    graph,
    count,
    forest_of: List<u32?>.filled(graph.edges.size, none),
    links: List<Link?>.filled(slots.size(), none),
    slots,
    trees: UnionFind(),
    clumps: UnionFind(),
  }
}

// The node that stands for a node's clump, which is its lowest.
pub fn Forests.clump_of(edit self, node: Size) -> Size { @clumps.find(node) }

// The clump of every node.
pub fn Forests.clump_list(self) -> List<Size> { @clumps.labels(@graph.node_count) }

// The clumps that an edge joins.
pub fn Forests.ends(edit self, edge: Size) -> (Size, Size) {
  (a, b) = @graph.edges[edge]
  (@clump_of(a), @clump_of(b))
}

// The link from a node, or none if it's the root of its tree.
pub fn Forests.link(edit self, forest: Size, node: Size) -> Link? {
  link = try @links[@slots.of(forest, node)]
  Link { edge: link.edge, parent: u32(@clump_of(link.parent)) }
}

fn Forests.connects(edit self, forest: Size, a: Size, b: Size) -> Bool {
  if a == b { return true }
  if forest >= min(@slots.count_for(a), @slots.count_for(b)) { return false }
  @trees.find(@slots.of(forest, a)) == @trees.find(@slots.of(forest, b))
}

// Whether some forest could take an edge between two nodes without closing a loop.
pub fn Forests.has_room(edit self, a: Size, b: Size) -> Bool { not @connects(@count - 1, a, b) }

// Adds an edge to the first forest that has room for it, which keeps the forests nested. Some
// forest has to have room.
pub fn Forests.add(edit self, edge: Size) {
  (a, b) = @ends(edge)
  forest = @first_with_room(a, b)
  if not @trees.union(@slots.of(forest, a), @slots.of(forest, b)) { panic("some forest has room") }
  @join(forest, edge)
}

fn Forests.first_with_room(edit self, a: Size, b: Size) -> Size {
  var low = 0, high = min(@slots.count_for(a), @slots.count_for(b)) - 1
  while low < high {
    decreases high - low

    middle = (low + high) / 2
    if @connects(middle, a, b) { low = middle + 1 } else { high = middle }
  }

  low
}

// Puts an edge in place of one that's on the loop that it would close. Each tree keeps the same
// nodes, so the forests stay nested. The caller finds the displaced edge another forest.
pub fn Forests.exchange(edit self, forest: Size, leaving: Size, entering: Size) {
  (a, b) = @ends(leaving)
  child = if @link(forest, a) is some(link) and link.edge == leaving { a } else { b }
  @links[@slots.of(forest, child)] = none
  @join(forest, entering)
}

// Joins two trees by an edge. The end that's nearer to its root becomes a child of the other end,
// and the links between it and that root are reversed.
fn Forests.join(edit self, forest: Size, edge: Size) {
  (a, b) = @ends(edge)
  (child, parent) = if @is_no_deeper(forest, a, b) { (a, b) } else { (b, a) }

  var node = child, link = Link { edge: u32(edge), parent: u32(parent) }
  while replace(edit @links[@slots.of(forest, node)], link) is some(reversed) {
    link = Link { edge: reversed.edge, parent: u32(node) }
    node = @clump_of(reversed.parent)
  }

  @forest_of[edge] = u32(forest)
}

// Compares two nodes' depths, in only as many steps as the lesser of them.
fn Forests.is_no_deeper(edit self, forest: Size, a: Size, b: Size) -> Bool {
  var above_a = a, above_b = b
  loop {
    above_a = @link(forest, above_a)?.parent else return true
    above_b = @link(forest, above_b)?.parent else return false
  }
}

// Makes one clump of some nodes that form a subtree in every forest, given the top of each subtree.
pub fn Forests.merge(edit self, nodes: [u32], tops: [u32]) {
  for node in nodes { _ = @clumps.union(nodes[0], node) }

  clump = @clump_of(nodes[0])
  for forest, top in tops {
    @links[@slots.of(forest, clump)] = @links[@slots.of(forest, top)]
  }
}

// The numbers of each forest's edges, in increasing order.
pub fn Forests.edge_lists(self) -> List<List<Size>> {
  var lists = List.filled(@count, List<Size>())
  for edge, holder in @forest_of {
    if holder is some(forest) { lists[forest].push(edge) }
  }

  lists
}
