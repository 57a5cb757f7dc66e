// Times the cheapest trees on maps of every layout, with every pricing.
//
//     cheapest SITES TREES

import forests
import ./maps { Layout }
import ./prices { Plan }

fn usage() -> u8 {
  Log.line("usage: cheapest SITES TREES, with at least 100 sites")
  2
}

fn outcome(plan: Plan, tree_count: Int) -> Text {
  found = forests.cheapest_trees(plan.graph, plan.costs, tree_count) catch e { return "{e}" }
  "a total of {found.total_cost}"
}

fn main() -> u8 {
  [sites, trees] = Env.args() else return usage()
  site_count = sites.to_int() else return usage()
  tree_count = trees.to_int() else return usage()
  if site_count < 100 { return usage() }

  for layout in Layout.all {
    for pricing in prices.for_maps {
      plan = pricing.plan_map(layout, site_count)
      start = Clock.monotonic()
      said = outcome(plan, tree_count)
      time = "{(Clock.monotonic() - start).ms()} ms"
      name = "{layout.name}, {pricing.name}"
      Console.print("{name.pad_end(22)}{plan.graph.edges.size} edges{time.pad_start(12)}  {said}")
      _ = Stdout.flush()
    }
  }

  0
}
