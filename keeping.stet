// Checks the tree that's in service, and sets it apart from the edges that are left to pack.

import graph { UnionFind }
import ./multigraph { Graph, NoSuchEdge }
import ./packing { Packing, Partition, TooFewNodes }
import ./proofs/counting
import ./rules { connects, has_no_loop }

pub data ClosesLoop { edge: Size }

ClosesLoop is Shown {
  fn text(self) -> Text { "edge {@edge} closes a loop, so the edges aren't a tree" }
}

pub data UnreachedNode { node: Size }

UnreachedNode is Shown {
  fn text(self) -> Text { "the tree doesn't join node {@node} to node 0" }
}

// The given tree leaves room for fewer trees than the graph has, so the caller has to choose.
// `trees` are the most that begin with it, and `best` is a packing that does without it. The
// partition's `crossing_count` leaves out the given tree's edges, and is too few for another tree.
pub data TreeInTheWay { trees: List<List<Size>>, partition: Partition, best: Packing }

TreeInTheWay is Shown {
  fn text(self) -> Text {
    "the graph has {@best.trees.size} trees, but only {@trees.size} if the given tree is kept"
  }
}

// Refuses a list that isn't a spanning tree of the graph.
pub fn check(graph: Graph, tree: [Int]) {
  spec edges = rules.edges_of(graph, tree)

  claim if graph.node_count < 2 {
    fails TooFewNodes
  } else if tree.first_where(number => not rules.is_edge(graph, number)) is some(first) {
    fails NoSuchEdge { edge } and edge == first
  } else if not has_no_loop(edges) {
    fails ClosesLoop { edge } and rules.closes_first_loop(graph, tree, edge)
  } else if not rules.is_spanning_tree(graph, tree) {
    fails UnreachedNode { node } and rules.is_first_unreached(graph, tree, node)
  } else {
    succeeds
  }

  claim never panics
  claim terminates

  if graph.node_count < 2 { fail TooFewNodes {} }
  if tree.first_where(edge => not 0 <= edge < graph.edges.size) is some(edge) {
    fail NoSuchEdge { edge }
  }

  var pieces = UnionFind()
  for at, edge in tree {
    invariant has_no_loop(edges[..at])
    invariant every x in 0..graph.node_count {
      every y in 0..graph.node_count {
        connects(edges[..at], x, y) == (pieces.smallest_in_set(x) == pieces.smallest_in_set(y))
      }
    }

    (a, b) = graph.edges[edge]
    if not pieces.union(a, b) { fail ClosesLoop { edge } }
  }

  for node in 1..graph.node_count {
    invariant every x in 0..graph.node_count {
      connects(edges, 0, x) == (pieces.smallest_in_set(0) == pieces.smallest_in_set(x))
    }

    if pieces.find(node) != pieces.find(0) { fail UnreachedNode { node } }
  }
}

// A tree's edges, in increasing order.
pub fn in_order(graph: Graph, tree: [Int]) -> List<Size> {
  proved require every edge in tree { rules.is_edge(graph, edge) }
  claim rules.has_same_edges(result, tree) and rules.is_increasing(result)
  claim result.all_distinct(edge => edge)
  claim never panics

  var is_listed = List.filled(graph.edges.size, false)
  for at, edge in tree {
    invariant every number in 0..is_listed.size { is_listed[number] == tree[..at].has(number) }

    is_listed[edge] = true
  }

  var numbers = List<Size>()
  for edge in 0..graph.edges.size {
    invariant every number in 0..edge {
      if tree.has(number) { numbers.has(number) }
    }

    if is_listed[edge] { numbers.push(edge) }
  }

  numbers
}
