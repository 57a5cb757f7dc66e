// Trees that might be in service on a large graph, and how long it takes to keep them.

import forests { Graph }
import graph { UnionFind }
import random
import ./budget { Timer }

pub type Origin =
  | packed  // The first tree of an earlier packing.
  | listed  // The first edges that close no loop, which often use up a node's edges.
  | drawn   // The same, with the edges in a drawn order.

// The graph has to be connected.
fn Origin.tree(self, graph: Graph) -> List<Int> {
  if self is :packed {
    return forests.pack_trees(graph).trees[0].map(edge => Int(edge))
  }

  var order = List.filled_by(graph.edges.size, edge => edge), rng = random.new(1)
  if self is :drawn { rng.shuffle(edit order) }

  var pieces = UnionFind(), tree = List<Int>()
  for edge in order {
    (a, b) = graph.edges[edge]
    if pieces.union(a, b) { tree.push(edge) }
  }

  tree
}

// Times keeping a tree of each origin.
pub fn time_keeping(edit timer: Timer, name: Str, graph: Graph, time: Duration) {
  for origin in Origin.all {
    tree = origin.tree(graph)
    timer.time("{name}, keeping a {origin.name} tree", time, () => {
      _ = forests.pack_trees_keeping(graph, tree) catch forests.TreeInTheWay(_) {
        if origin is :packed { panic("{name}: a packing's own tree was refused") }
        return
      }
    })
  }
}
