// A fixed number of forests that share no edge, and that are nested: two nodes that one forest
// connects are connected in every earlier forest too.
//
// Nesting has two uses. The first forest with room for an edge can be found by binary search. And a
// node with d edges can only appear in the first d forests, so it only needs a slot in those. That
// keeps memory linear in the graph's size, even when parallel edges call for many forests.
//
// A clump is a set of nodes that every forest connects by edges inside the set. No swap can make
// room there, so its edges stay where they are, and from then on the whole clump is treated as one
// node. The methods that take a node expect one that stands for its clump, as `clump_of` returns.

import graph { UnionFind }
import ./multigraph { Graph }

// The way from a node toward the root of its tree.
pub data Link { edge: u32, parent: u32 }

pub type Forests {
  graph: read Graph,
  pub readonly count: Size,

  // The forest that holds each edge, if any does.
  pub readonly forest_of: List<u32?>,

  // A slot stands for one node in one forest. A node's slots run from its entry to the next one's.
  first_slot: List<u32>,

  // Each slot's link, or none at a root.
  links: List<Link?>,

  // Two slots are in the same set if they're in the same tree. A set's size is kept at its `find`.
  trees: UnionFind,
  tree_sizes: List<u32>,

  // Every node starts as a clump of its own.
  clumps: UnionFind,
}

pub fn Forests.new(graph: Graph, count: Size) -> Forests {
  var first_slot: List<u32> = [0], slot_count = 0
  for degree in graph.degrees() {
    slot_count += min(degree, count)
    first_slot.push(u32(slot_count))
  }

  Forests {
    graph,
    count,
    forest_of: List<u32?>.filled(graph.edges.size, none),
    first_slot,
    links: List<Link?>.filled(slot_count, none),
    trees: UnionFind(),
    tree_sizes: List.filled(slot_count, u32(1)),
    clumps: UnionFind(),
  }
}

// The node that stands for a node's clump, which is its lowest.
pub fn Forests.clump_of(edit self, node: Size) -> Size { @clumps.find(node) }

// The clump of every node.
pub fn Forests.clump_list(self) -> List<Size> { @clumps.labels(@graph.node_count) }

// The clumps that an edge joins.
pub fn Forests.ends(edit self, edge: Size) -> (Size, Size) {
  (a, b) = @graph.edges[edge]
  (@clump_of(a), @clump_of(b))
}

// The number of forests that a node can appear in.
fn Forests.slots_of(self, node: Size) -> Size { Int(@first_slot[node + 1]) - @first_slot[node] }

pub fn Forests.slot(self, forest: Size, node: Size) -> Size {
  require forest < @slots_of(node)

  @first_slot[node] + forest
}

pub fn Forests.slot_count(self) -> Size { @links.size }

// The link from a node that isn't its tree's root.
pub fn Forests.link(edit self, forest: Size, node: Size) -> Link {
  link = @links[@slot(forest, node)] else panic("only a root has no link")
  Link { edge: link.edge, parent: u32(@clump_of(link.parent)) }
}

fn Forests.connects(edit self, forest: Size, a: Size, b: Size) -> Bool {
  if a == b { return true }
  if forest >= min(@slots_of(a), @slots_of(b)) { return false }
  @trees.find(@slot(forest, a)) == @trees.find(@slot(forest, b))
}

// Whether some forest could take an edge between two nodes without closing a loop.
pub fn Forests.has_room(edit self, a: Size, b: Size) -> Bool {
  @count > 0 and not @connects(@count - 1, a, b)
}

// Adds an edge to the first forest that has room for it, which keeps the forests nested. Some
// forest has to have room.
pub fn Forests.add(edit self, edge: Size) {
  (a, b) = @ends(edge)
  forest = @first_with_room(a, b)
  tree_a = @trees.find(@slot(forest, a))
  tree_b = @trees.find(@slot(forest, b))
  if tree_a == tree_b { panic("an edge is only added when a forest has room for it") }

  // Turning the smaller tree around takes O(n log n) steps over all of a forest's edges.
  if @tree_sizes[tree_a] < @tree_sizes[tree_b] {
    @hang(forest, a, Link { edge: u32(edge), parent: u32(b) })
  } else {
    @hang(forest, b, Link { edge: u32(edge), parent: u32(a) })
  }

  _ = @trees.union(tree_a, tree_b)
  @tree_sizes[@trees.find(tree_a)] = @tree_sizes[tree_a] + @tree_sizes[tree_b]
}

fn Forests.first_with_room(edit self, a: Size, b: Size) -> Size {
  var low = 0, high = min(@slots_of(a), @slots_of(b)) - 1
  while low < high {
    decreases high - low

    middle = (low + high) / 2
    if @connects(middle, a, b) { low = middle + 1 } else { high = middle }
  }

  low
}

// Cuts the link from the node `cut`, and joins the two pieces again by a new link from `node`,
// which has to be at or below the cut. Each tree keeps the same nodes, so the forests stay nested.
pub fn Forests.swap_link(edit self, forest: Size, cut: Size, node: Size, link: Link) {
  @links[@slot(forest, cut)] = none
  @hang(forest, node, link)
}

// Hangs a node's tree from a node of another tree.
fn Forests.hang(edit self, forest: Size, node: Size, link: Link) {
  @make_root(forest, node)
  @links[@slot(forest, node)] = link
  @forest_of[link.edge] = u32(forest)
}

// Makes a node the root of its tree, by reversing the links between it and the old root.
pub fn Forests.make_root(edit self, forest: Size, node: Size) {
  var at = node, back: Link? = none
  while replace(edit @links[@slot(forest, at)], back) is some(link) {
    back = Link { edge: link.edge, parent: u32(at) }
    at = @clump_of(link.parent)
  }
}

// Merges a node into the clump at the root of its tree, and drops its link in one forest. To leave
// a sound clump, the caller does so for the same nodes in every forest.
pub fn Forests.merge_into_root(edit self, forest: Size, node: Size, root: Size) {
  @links[@slot(forest, node)] = none
  _ = @clumps.union(root, node)
}

// The numbers of each forest's edges, in increasing order.
pub fn Forests.edge_lists(self) -> List<List<Size>> {
  var lists = List.filled(@count, List<Size>())
  for edge, holder in @forest_of {
    if holder is some(forest) { lists[forest].push(edge) }
  }

  lists
}
