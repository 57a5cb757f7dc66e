// Fails if some price list makes the cheapest trees slow, or if a known total changes.

import forests { Graph }
import random
import ../bench/budget { Timer }
import ../bench/prices { Pricing }
import ../bench/shapes { Shape }

// Asks for all the trees that a graph has, and then for a drawn number, with every price list.
fn time_every_pricing(edit timer: Timer, edit rng: random.Rng, name: Str, graph: Graph) {
  most = forests.pack_trees(graph).trees.size
  for tree_count in [most, rng.between(most / 2, most - 1)] {
    for pricing in prices.for_graphs {
      timer.time_cheapest("{name}, {pricing.name}", pricing.plan(graph), tree_count, 400ms)
    }
  }
}

// Graphs of about 200,000 edges, from sparse to dense.
fn time_drawn_graphs(edit timer: Timer, edit rng: random.Rng) {
  degree = rng.between(2, 8)
  spine_count = rng.between(100, 400)
  width = rng.between(1_000, 10_000)
  graphs = [
    ("grown", shapes.grown(edit rng, Size(200_000 / degree), degree)),
    ("chords", Shape.sparse.graph(200_000)),
    ("a clique", shapes.clique(Size(rng.between(600, 650)))),
    ("a fabric", shapes.fabric(spine_count, 200_000 / spine_count)),
    ("a trunk line", shapes.trunk_line(Size(200_000 / width), width)),
    ("grown trunks", shapes.grown_trunks(edit rng, Size(200_000 / width), width)),
    ("a ring of trunks", Shape.trunks.graph(200_000)),
  ]

  for (name, graph) in graphs { time_every_pricing(edit timer, edit rng, name, graph) }
}

fn main() -> u8 {
  var rng = random.new(1), timer = Timer()
  grown = Pricing.falling.plan(shapes.grown(edit rng, 100_000, 3))
  spared = Pricing.falling.plan(Graph(100_000, [(0, 1)] + grown.graph.edges))
  denser = Pricing.falling.plan(shapes.grown(edit rng, 100_000, 4))
  clique = Pricing.by_ends.plan(shapes.clique(700))
  cables = Shape.cables.graph(400_000)

  timer.time_cheapest("the grown network", grown, 3, 600ms, 44_999_250_003)
  timer.time_cheapest("with a spare edge", spared, 3, 600ms, 44_999_250_003)
  timer.time_cheapest("with four edges for each node", denser, 3, 900ms)
  timer.time_cheapest("the clique", clique, 350, 400ms, 171_010_350)
  timer.time_cheapest("the clique", clique, 349, 400ms, 170_057_445)
  timer.time_cheapest("cables, with many ties", Pricing.distance.plan(cables), 12, 300ms)
  timer.time_cheapest("cables, row by row", Pricing.rising.plan(cables), 14, 300ms)
  time_drawn_graphs(edit timer, edit rng)
  timer.exit_code()
}
