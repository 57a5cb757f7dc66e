// Fails if the cheapest trees take several times as long as README.md says, at 100,000 edges, or if
// a known total changes.

import forests
import ../bench/budget { MapBudget }
import ../bench/prices { Plan, Pricing }
import ../bench/shapes { Shape }

const budgets: List<MapBudget> = [
  MapBudget { layout: :country, time: 50ms },
  MapBudget { layout: :far_links, time: 40ms },
  MapBudget { layout: :grid, time: 40ms },
  MapBudget { layout: :coast, time: 40ms },
  MapBudget { layout: :ring_road, time: 40ms },
  MapBudget { layout: :towns, time: 50ms },
  MapBudget { layout: :line, time: 40ms },
]

fn check_line() {
  Plan { graph, costs } = Pricing.distance.plan_map(:line, 10_000)
  found = forests.cheapest_trees(graph, costs, 3)
  chosen_costs = found.trees.flat_map(tree => tree.map(edge => costs[edge]))
  counts = [1, 2, 3, 4].map(cost => chosen_costs.count(each => each == cost))
  if graph.edges.size != 99_945
      or found.total_cost != 59_998
      or counts != [9_999, 9_998, 9_997, 3] {
    panic("a known answer changed")
  }

  if forests.cheapest_trees(graph, costs.map(_ => 7), 3).total_cost != 209_979 {
    panic("a known answer changed")
  }
}

// Taking tied edges in the order that they're listed makes this hundreds of times slower.
fn are_ties_in_time() -> Bool {
  clique = Shape.clique.graph(100_000)
  budget.is_in_time("every tree of a clique, at equal costs", 40ms, () => {
    _ = forests.cheapest_trees(clique, clique.edges.map(_ => 7), clique.node_count / 2)
  })
}

// Anything that took memory or time for each tree at each node would never finish.
fn are_huge_counts_in_time() -> Bool {
  plan = Pricing.drawn_widely.plan_map(:line, 10_000)
  required = List.filled_by(plan.costs.size, edge => edge)
  [plan.costs.size, 10.pow(18)].all(count => budget.is_in_time("{count} trees", 40ms, () => {
    _ = forests.cheapest_trees(
      plan.graph, plan.costs, count, required,
    ) catch forests.TooFewEdges(_) {
      return
    }

    panic("there are too few edges for that many trees")
  }))
}

fn main() -> u8 {
  check_line()
  results = [budget.check_maps(10_000, budgets), are_ties_in_time(), are_huge_counts_in_time()]
  if results.has(false) { 1 } else { 0 }
}
