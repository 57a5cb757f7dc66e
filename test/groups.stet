// Fails if README.md's way to confirm the groups is slow, however deeply they nest.

import forests
import ../bench/budget
import ../bench/maps { Plan }
import ../bench/networks
import ../demo/confirm { confirms }

fn is_fabric_confirmed_in_time() -> Bool {
  Plan { graph, costs } = networks.priced_by_ends(networks.fabric(10, 100_000))
  found = forests.cheapest_trees(graph, costs, 3)
  if found.total_cost != 15_003_150_461 { panic("a known answer changed") }

  // The last leaf's edge to spine 9 takes the place of its edge to spine 0.
  last = Size(graph.edges.size - 1)
  trees = found.trees.map(tree => tree.map(edge => if edge == last - 9 { last } else { edge }))
  dearer = forests.CheapestTrees { ..found, trees }
  budget.is_in_time("the fabric, twice", 100ms, () => {
    if not confirms(graph, costs, [], found) { panic("the cheapest trees weren't confirmed") }
    if confirms(graph, costs, [], dearer) { panic("dearer trees were confirmed") }
  })
}

fn main() -> u8 {
  if is_fabric_confirmed_in_time() { 0 } else { 1 }
}
