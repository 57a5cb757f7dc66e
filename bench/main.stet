// Times both searches on graphs of many shapes, each with its edges in order and then shuffled.
//
//     bench EDGES [SHAPE...]

import forests { Graph }
import ./shapes

fn time_searches(name: Str, graph: Graph) {
  start = Clock.monotonic()
  tree_count = forests.pack_trees(graph).trees.size
  packed = Clock.monotonic()
  layer_count = forests.split_into_layers(graph).layers.size
  layered = Clock.monotonic()

  sizes = "{graph.node_count} nodes, {graph.edges.size} edges"
  trees = "{tree_count} trees in {(packed - start).ms()} ms"
  layers = "{layer_count} layers in {(layered - packed).ms()} ms"
  Console.print("{name.pad_end(20)}{sizes.pad_end(32)}{trees.pad_end(28)}{layers}")
  _ = Stdout.flush()
}

fn usage() -> u8 {
  Log.line("usage: bench EDGES [SHAPE...], with at least 100 edges")
  2
}

fn main() -> u8 {
  args = Env.args()
  size = args.first()?.to_int() else return usage()
  chosen = shapes.Shape.all.filter(shape => args.size == 1 or args.any(arg => arg == shape.name))
  if size < 100 or chosen.size < args.size - 1 { return usage() }

  for shape in chosen {
    graph = shape.graph(size)
    time_searches(shape.name, graph)
    time_searches("{shape.name}, shuffled", shapes.shuffled(graph))
  }

  0
}
