// Fails if README.md's way to confirm the groups is slow, however deeply they nest.

import forests
import random
import ../bench/budget { Timer }
import ../bench/known { expect_known }
import ../bench/maps { Layout }
import ../bench/prices { Plan, Pricing }
import ../bench/shapes
import ../demo/confirm { confirms }

fn time_fabric(edit timer: Timer) {
  Plan { graph, costs } = Pricing.by_ends.plan(shapes.fabric(10, 100_000))
  found = forests.cheapest_trees(graph, costs, 3)
  expect_known("the fabric's total", found.total_cost, 15_003_150_461)

  // The last leaf's edge to spine 9 takes the place of its edge to spine 0.
  last = Size(graph.edges.size - 1)
  trees = found.trees.map(tree => tree.map(edge => if edge == last - 9 { last } else { edge }))
  dearer = forests.CheapestTrees { ..found, trees }
  timer.time("the fabric, twice", 100ms, () => {
    if not confirms(graph, costs, [], found) { panic("the cheapest trees weren't confirmed") }
    if confirms(graph, costs, [], dearer) { panic("dearer trees were confirmed") }
  })
}

// The edges of some fabrics take turns in cost, so the groups form that many chains, whose numbers
// interleave. The dearest edges join drawn nodes, so their ends' groups are far apart.
fn drawn_nest(edit rng: random.Rng, chain_count: Int) -> Plan {
  one = shapes.fabric(4, 50_000 / chain_count)
  var edges = one.edges.flat_map(((a, b)) => {
    List.filled_by(chain_count, chain => (a * chain_count + chain, b * chain_count + chain))
  })

  node_count = one.node_count * chain_count
  for _ in 0..200_000 { edges.push((rng.below(node_count), rng.below(node_count))) }

  Plan { graph: forests.Graph(node_count, edges), costs: List.filled_by(edges.size, edge => edge) }
}

fn time_confirming(edit timer: Timer, name: Str, plan: Plan, tree_count: Int) {
  found = forests.cheapest_trees(plan.graph, plan.costs, tree_count)
  timer.time(name, 60ms, () => {
    if not confirms(plan.graph, plan.costs, [], found) { panic("{name}: the groups show nothing") }
  })
}

fn main() -> u8 {
  var rng = random.new(1), timer = Timer()
  time_fabric(edit timer)
  for chain_count in [1, 2, rng.between(3, 30), rng.between(30, 3_000)] {
    plan = drawn_nest(edit rng, chain_count)
    time_confirming(edit timer, "{chain_count} chains", plan, rng.between(1, 3))
  }

  for layout in Layout.all {
    plan = prices.for_maps[rng.below(prices.for_maps.size)].plan_map(layout, 10_000)
    time_confirming(edit timer, layout.name, plan, rng.between(1, 3))
  }

  timer.exit_code()
}
