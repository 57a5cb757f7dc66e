// Fails if some price list makes the cheapest trees slow, or if a known total changes.

import forests { Graph }
import random
import ../bench/budget
import ../bench/maps { Plan }
import ../bench/networks { Tariff }
import ../demo/confirm { confirms }

// Any total will do if none is given, since the groups are confirmed too.
fn is_in_time(name: Str, plan: Plan, tree_count: Int, time: Duration, total: Int? = none) -> Bool {
  budget.is_in_time("{name}, {tree_count} trees", time, () => {
    found = forests.cheapest_trees(plan.graph, plan.costs, tree_count)
    if not confirms(plan.graph, plan.costs, [], found) { panic("the groups weren't confirmed") }
    if total is some(known) and found.total_cost != known { panic("a known answer changed") }
  })
}

fn main() -> u8 {
  var rng = random.new(1)
  grown = Tariff.falling.plan(networks.grown(edit rng, 100_000, 3))
  spared = Tariff.falling.plan(Graph(100_000, [(0, 1)] + grown.graph.edges))
  denser = Tariff.falling.plan(networks.grown(edit rng, 100_000, 4))
  clique = Tariff.by_ends.plan(networks.clique(700))
  results = [
    is_in_time("the grown network", grown, 3, 600ms, 44_999_250_003),
    is_in_time("with a spare edge", spared, 3, 600ms, 44_999_250_003),
    is_in_time("with four edges for each node", denser, 3, 900ms),
    is_in_time("the clique", clique, 350, 400ms, 171_010_350),
    is_in_time("the clique", clique, 349, 400ms, 170_057_445),
  ]

  if results.has(false) { 1 } else { 0 }
}
