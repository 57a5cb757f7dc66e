// Fails if being told that a graph has too few edges takes much longer than packing it.

import forests { Edge, Graph }
import random
import ../bench/budget { Timer }
import ../bench/prices { Pricing }
import ../bench/shapes { Shape }

fn time_refusals(edit timer: Timer, name: Str, graph: Graph, pricings: [Pricing], tree_count: Int) {
  packing_time = budget.cpu_time(() => { _ = forests.pack_trees(graph) })
  for pricing in pricings {
    plan = pricing.plan(graph)
    timer.time_shortage("{name}, {pricing.name}", plan, tree_count, packing_time + 10ms)
  }
}

// The graph gets one more node, with too few links for the trees that the rest could hold. They
// are the most that its edges allow, or just over half as many, so counting the edges won't do.
fn time_weak_spot(edit timer: Timer, edit rng: random.Rng, name: Str, graph: Graph) {
  most = graph.edges.size / graph.node_count
  for tree_count in [most, most / 2 + 1] {
    link_count = if rng.chance(0.5) { tree_count - 1 } else { rng.below(tree_count) }
    links = List<Edge>.filled_by(link_count, _ => (rng.below(graph.node_count), graph.node_count))
    weakened = Graph(graph.node_count + 1, copy graph.edges + links)
    time_refusals(edit timer, name, weakened, prices.for_graphs, tree_count)
  }
}

fn main() -> u8 {
  var rng = random.new(1), timer = Timer()
  clique = shapes.clique(700)
  time_refusals(edit timer, "the clique", clique, [:by_ends], 351)
  time_refusals(edit timer, "the clique and a lone node", Graph(701, clique.edges), [:by_ends], 350)
  time_refusals(edit timer, "the ring", shapes.uneven_ring(edit rng, 250_000, 750_000), [:drawn], 3)

  time_weak_spot(edit timer, edit rng, "a clique", shapes.clique(450))
  time_weak_spot(edit timer, edit rng, "a fabric", shapes.fabric(200, 500))
  time_weak_spot(edit timer, edit rng, "a line", shapes.trunk_line(40, 2_500))
  time_weak_spot(edit timer, edit rng, "grown", shapes.grown_trunks(edit rng, 20_000, 5))
  time_weak_spot(edit timer, edit rng, "cables", Shape.cables.graph(100_000))
  time_weak_spot(edit timer, edit rng, "chords", Shape.sparse.graph(100_000))
  timer.exit_code()
}
