// Fails if being told that a graph has too few edges takes much longer than packing it.

import forests { Edge, Graph, Partition }
import random
import ../bench/budget
import ../bench/prices { Pricing }
import ../bench/shapes { Shape }

fn is_too_sparse(graph: Graph, partition: Partition, tree_count: Int) -> Bool {
  part_of = partition.part_of
  graph.edges.count(((a, b)) => part_of[a] != part_of[b]) < tree_count * (Set.of(part_of).size - 1)
}

fn is_refused_in_time(name: Str, graph: Graph, pricings: [Pricing], tree_count: Int) -> Bool {
  packing_time = budget.cpu_time(() => { _ = forests.pack_trees(graph) })
  results = pricings.map(pricing => {
    costs = pricing.plan(graph).costs
    budget.is_in_time("{name}, {pricing.name}, {tree_count} trees", packing_time + 10ms, () => {
      _ = forests.cheapest_trees(graph, costs, tree_count) catch forests.TooFewEdges { partition } {
        if not is_too_sparse(graph, partition, tree_count) { panic("the partition shows nothing") }
        return
      }

      panic("there are too few edges for that many trees")
    })
  })

  not results.has(false)
}

// The graph gets one more node, with too few links for the trees that the rest could hold. They
// are the most that its edges allow, or just over half as many, so counting the edges won't do.
fn is_weak_spot_found_in_time(edit rng: random.Rng, name: Str, graph: Graph) -> Bool {
  most = graph.edges.size / graph.node_count
  results = [most, most / 2 + 1].map(tree_count => {
    link_count = if rng.chance(0.5) { tree_count - 1 } else { rng.below(tree_count) }
    links = List<Edge>.filled_by(link_count, _ => (rng.below(graph.node_count), graph.node_count))
    weakened = Graph(graph.node_count + 1, copy graph.edges + links)
    is_refused_in_time(name, weakened, prices.for_graphs, tree_count)
  })

  not results.has(false)
}

fn main() -> u8 {
  var rng = random.new(1)
  clique = shapes.clique(700)
  results = [
    is_refused_in_time("the clique", clique, [:by_ends], 351),
    is_refused_in_time("the clique and a lone node", Graph(701, clique.edges), [:by_ends], 350),
    is_refused_in_time("the ring", shapes.uneven_ring(edit rng, 250_000, 750_000), [:drawn], 3),
    is_weak_spot_found_in_time(edit rng, "a clique", shapes.clique(450)),
    is_weak_spot_found_in_time(edit rng, "a fabric", shapes.fabric(200, 500)),
    is_weak_spot_found_in_time(edit rng, "a line", shapes.trunk_line(40, 2_500)),
    is_weak_spot_found_in_time(edit rng, "grown", shapes.grown_trunks(edit rng, 20_000, 5)),
    is_weak_spot_found_in_time(edit rng, "cables", Shape.cables.graph(100_000)),
    is_weak_spot_found_in_time(edit rng, "chords", Shape.sparse.graph(100_000)),
  ]

  if results.has(false) { 1 } else { 0 }
}
