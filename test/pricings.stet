// Fails if some price list makes the cheapest trees slow, or if a known total changes.

import forests { Graph }
import random
import ../bench/budget
import ../bench/prices { Plan, Pricing }
import ../bench/shapes { Shape }
import ../demo/confirm { confirms }

// Any total will do if none is given, since the groups are confirmed too.
fn is_in_time(name: Str, plan: Plan, tree_count: Int, time: Duration, total: Int? = none) -> Bool {
  budget.is_in_time("{name}, {tree_count} trees", time, () => {
    found = forests.cheapest_trees(plan.graph, plan.costs, tree_count)
    if not confirms(plan.graph, plan.costs, [], found) { panic("the groups weren't confirmed") }
    if total is some(known) and found.total_cost != known { panic("a known answer changed") }
  })
}

// Asks for all the trees that a graph has, and then for a drawn number, with every price list.
fn is_every_pricing_in_time(edit rng: random.Rng, name: Str, graph: Graph, time: Duration) -> Bool {
  most = forests.pack_trees(graph).trees.size
  var has_passed = true
  for tree_count in [most, rng.between(most / 2, most - 1)] {
    for pricing in prices.for_graphs {
      in_time = is_in_time("{name}, {pricing.name}", pricing.plan(graph), tree_count, time)
      has_passed = has_passed and in_time
    }
  }

  has_passed
}

// Graphs of about 200,000 edges, from sparse to dense.
fn are_drawn_graphs_in_time(edit rng: random.Rng) -> Bool {
  degree = rng.between(2, 8)
  spine_count = rng.between(100, 400)
  width = rng.between(1_000, 10_000)
  graphs = [
    ("grown", shapes.grown(edit rng, Size(200_000 / degree), degree)),
    ("chords", Shape.sparse.graph(200_000)),
    ("a clique", shapes.clique(Size(rng.between(600, 650)))),
    ("a fabric", shapes.fabric(spine_count, 200_000 / spine_count)),
    ("a trunk line", shapes.trunk_line(Size(200_000 / width), width)),
    ("grown trunks", shapes.grown_trunks(edit rng, Size(200_000 / width), width)),
    ("a ring of trunks", Shape.trunks.graph(200_000)),
  ]

  results = graphs.map(((name, graph)) => is_every_pricing_in_time(edit rng, name, graph, 400ms))
  not results.has(false)
}

fn main() -> u8 {
  var rng = random.new(1)
  grown = Pricing.falling.plan(shapes.grown(edit rng, 100_000, 3))
  spared = Pricing.falling.plan(Graph(100_000, [(0, 1)] + grown.graph.edges))
  denser = Pricing.falling.plan(shapes.grown(edit rng, 100_000, 4))
  clique = Pricing.by_ends.plan(shapes.clique(700))
  cables = Shape.cables.graph(400_000)
  results = [
    is_in_time("the grown network", grown, 3, 600ms, 44_999_250_003),
    is_in_time("with a spare edge", spared, 3, 600ms, 44_999_250_003),
    is_in_time("with four edges for each node", denser, 3, 900ms),
    is_in_time("the clique", clique, 350, 400ms, 171_010_350),
    is_in_time("the clique", clique, 349, 400ms, 170_057_445),
    is_in_time("cables, with many ties", Pricing.distance.plan(cables), 12, 300ms),
    is_in_time("cables, row by row", Pricing.rising.plan(cables), 14, 300ms),
    are_drawn_graphs_in_time(edit rng),
  ]

  if results.has(false) { 1 } else { 0 }
}
