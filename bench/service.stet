// Trees that might be in service on a large graph, and how long it takes to keep them.

import forests { Graph }
import graph { UnionFind }
import random
import ./budget

pub type Origin =
  | packed  // The first tree of an earlier packing.
  | listed  // The first edges that close no loop, which often use up a node's edges.
  | drawn   // The same, with the edges in a drawn order.

// The graph has to be connected.
fn Origin.tree(self, graph: Graph) -> List<Int> {
  if self is :packed {
    return forests.pack_trees(graph).trees[0].map(edge => Int(edge))
  }

  var order = List.filled_by(graph.edges.size, edge => edge), rng = random.new(1)
  if self is :drawn { rng.shuffle(edit order) }

  var pieces = UnionFind(), tree = List<Int>()
  for edge in order {
    (a, b) = graph.edges[edge]
    if pieces.union(a, b) { tree.push(edge) }
  }

  tree
}

// Times keeping a tree of each origin, and returns whether they all kept to the budget.
pub fn are_kept_in_time(name: Str, graph: Graph, time: Duration) -> Bool {
  results = Origin.all.map(origin => {
    tree = origin.tree(graph)
    budget.is_in_time("{name}, keeping a {origin.name} tree", time, () => {
      _ = forests.pack_trees_keeping(graph, tree) catch forests.TreeInTheWay(_) {
        if origin is :packed { panic("a packing's own tree was refused") }
        return
      }
    })
  })

  not results.has(false)
}
