// Fails if the cheapest trees take several times as long as README.md says, at 100,000 edges, or if
// a known total changes.

import forests
import ../bench/budget { MapBudget, Timer }
import ../bench/known { expect_known }
import ../bench/prices { Plan, Pricing }
import ../bench/shapes { Shape }

const budgets: List<MapBudget> = [
  MapBudget { layout: :country, time: 50ms },
  MapBudget { layout: :far_links, time: 40ms },
  MapBudget { layout: :grid, time: 40ms },
  MapBudget { layout: :coast, time: 40ms },
  MapBudget { layout: :ring_road, time: 40ms },
  MapBudget { layout: :towns, time: 50ms },
  MapBudget { layout: :line, time: 40ms },
]

fn check_line() {
  Plan { graph, costs } = Pricing.distance.plan_map(:line, 10_000)
  found = forests.cheapest_trees(graph, costs, 3)
  chosen_costs = found.trees.flat_map(tree => tree.map(edge => costs[edge]))
  counts = [1, 2, 3, 4].map(cost => chosen_costs.count(each => each == cost))
  expect_known("the line's edges", graph.edges.size, 99_945)
  expect_known("the line's total by distance", found.total_cost, 59_998)
  expect_known("the line's chosen edges of each length", counts, [9_999, 9_998, 9_997, 3])

  at_equal_costs = forests.cheapest_trees(graph, costs.map(_ => 7), 3)
  expect_known("the line's total at equal costs", at_equal_costs.total_cost, 209_979)
}

// Taking tied edges in the order that they're listed makes this hundreds of times slower.
fn time_ties(edit timer: Timer) {
  clique = Shape.clique.graph(100_000)
  timer.time_cheapest("a clique, equal", Pricing.equal.plan(clique), clique.node_count / 2, 40ms)
}

// Anything that took memory or time for each tree at each node would never finish.
fn time_huge_counts(edit timer: Timer) {
  plan = Pricing.drawn_widely.plan_map(:line, 10_000)
  required = List.filled_by(plan.costs.size, edge => edge)
  for tree_count in [plan.costs.size, 10.pow(18)] {
    timer.time_shortage("the line", plan, tree_count, 40ms, required)
  }
}

fn main() -> u8 {
  check_line()

  var timer = Timer()
  timer.time_maps(10_000, budgets)
  time_ties(edit timer)
  time_huge_counts(edit timer)
  timer.exit_code()
}
