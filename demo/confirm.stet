// Confirms the cheapest trees' groups, by counting edges and comparing costs.

import forests { CheapestTrees, Graph, Groups }

// What's inside a group. `dearest` is the highest cost of its chosen edges that aren't required.
data Tally { nodes: Int = 0, chosen: Int = 0, dearest: Int = Int.min_value() }

pub fn confirms(graph: Graph, costs: [Int], required: [Int], plan: CheapestTrees) -> Bool {
  Groups { group_of, parent_of } = plan.groups
  var tallies = List.filled(parent_of.size, Tally {})
  for smallest in group_of {
    if smallest is some(group) { tallies[group].nodes += 1 }
  }

  for group, parent in parent_of {
    outer = parent else continue
    if outer <= group { return false }
    tallies[outer].nodes += tallies[group].nodes
  }

  // A group is on its parent's chain if it has more than half of the parent's nodes.
  var top_of = List<Size>.filled_by(parent_of.size, group => group)
  for group, parent in reverse parent_of {
    if parent is some(outer) and 2 * tallies[group].nodes > tallies[outer].nodes {
      top_of[group] = top_of[outer]
    }
  }

  // Tally each chosen edge in its smallest group, and then pass each group's tally to its parent.
  homes = graph.edges.map(((a, b)) => smallest_with(plan.groups, top_of, a, b))
  var is_chosen = List.filled(graph.edges.size, false)
  required_edges = Set.of(required)
  for edge in plan.trees.flat_map(tree => tree) {
    is_chosen[edge] = true
    group = homes[edge] else continue
    tallies[group].chosen += 1
    if not required_edges.has(edge) {
      tallies[group].dearest = max(tallies[group].dearest, costs[edge])
    }
  }

  for group, parent in parent_of {
    outer = parent else continue
    tallies[outer].chosen += tallies[group].chosen
    tallies[outer].dearest = max(tallies[outer].dearest, tallies[group].dearest)
  }

  // An unused edge only needs comparing with its smallest group.
  for edge, (a, b) in graph.edges {
    if is_chosen[edge] or a == b { continue }
    group = homes[edge] else return false
    if tallies[group].dearest > costs[edge] { return false }
  }

  tallies.all(tally => tally.chosen == plan.trees.size * (tally.nodes - 1))
}

// The smallest group that has both of two nodes. It leaves a whole chain at each step.
fn smallest_with(groups: Groups, top_of: [Size], a: Int, b: Int) -> Size? {
  var ours = try groups.group_of[a], theirs = try groups.group_of[b]
  while top_of[ours] != top_of[theirs] {
    if top_of[ours] > top_of[theirs] { swap(edit ours, edit theirs) }
    ours = try groups.parent_of[top_of[ours]]
  }

  max(ours, theirs)
}
