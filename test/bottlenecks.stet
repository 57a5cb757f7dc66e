// Fails if packing is slow on a graph that one weak spot holds to a few trees. The rest of the
// graph could hold many more, and it would take long to find out just how many.

import forests { Graph }
import ../bench/budget
import ../bench/shapes { Shape }

fn main() -> u8 {
  mesh = shapes.shuffled(Shape.cables.graph(300_000))
  graph = Graph(mesh.node_count + 1, mesh.edges)
  has_passed = budget.is_in_time("a stray node", 250ms, () => {
    if not forests.pack_trees(graph).trees.is_empty() { panic("a stray node has no trees") }
  })

  if has_passed { 0 } else { 1 }
}
