// Packs trees around the one that's in service.

import graph { UnionFind }
import ./multigraph { Graph }
import ./packing { TooFewNodes }
import ./requests { NoSuchEdge }

pub data ClosesLoop { edge: Size }

ClosesLoop is Shown {
  fn text(self) -> Text { "edge {@edge} closes a loop, so the edges aren't a tree" }
}

pub data UnreachedNode { node: Size }

UnreachedNode is Shown {
  fn text(self) -> Text { "the tree doesn't join node {@node} to node 0" }
}

// Refuses a list that isn't a spanning tree of the graph.
pub fn check(graph: Graph, tree: [Int]) {
  if graph.node_count < 2 { fail TooFewNodes {} }
  if tree.first_where(edge => not 0 <= edge < graph.edges.size) is some(edge) {
    fail NoSuchEdge { edge }
  }

  var pieces = UnionFind()
  for edge in tree {
    (a, b) = graph.edges[edge]
    if not pieces.union(a, b) { fail ClosesLoop { edge } }
  }

  for node in 1..graph.node_count {
    if pieces.find(node) != pieces.find(0) { fail UnreachedNode { node } }
  }
}
