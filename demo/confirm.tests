import random
import ../model

test "it passes just what the two checks pass, when an edge or a cost is changed" {
  tree_count = each(1, 2)
  var verdicts = Set<Bool>()
  for seed in 0..10 {
    var rng = random.new(u64(seed))
    path = List.filled_by(15, node => (node, node + 1))
    graph = Graph(16, path + path + [(3, 3)] + model.random_graph(u64(seed), 16, 30).edges)
    costs = graph.edges.map(_ => rng.between(-20, 20))
    required = [rng.below(15)]
    plan = forests.cheapest_trees(graph, costs, tree_count, required)
    expect confirms(graph, costs, required, plan)

    groups = model.group_nodes(plan.groups.group_of, plan.groups.parent_of)
    for _ in 0..10 {
      var changed = copy plan, new_costs = copy costs
      edge = Size(rng.below(costs.size))
      if plan.trees.any(tree => tree.has(edge)) or rng.chance(0.3) {
        new_costs[edge] = rng.between(-20, 20)
      } else {
        changed.trees[0][rng.below(15)] = edge
      }

      verdict = confirms(graph, new_costs, required, changed)
      expect verdict == model.shows_cheapest(graph, new_costs, required, changed.trees, groups)
      verdicts.add(verdict)
    }
  }

  expect verdicts.size == 2
}

test "it confirms the trees where the draft has too many edges in a dense part" {
  tree_count = each(2, 7, 300)
  spread = each(1, 1_000)
  var rng = random.new(1)

  // The draft's root is only in one of the triangles.
  pairs = model.clique(0, 3) + model.clique(3, 6) + model.clique(6, 9) + [(2, 3), (5, 6)]
  graph = Graph(9, pairs.flat_map(pair => List.filled(tree_count + 1, pair)))
  costs = graph.edges.map(_ => rng.between(-spread, spread))
  found = forests.cheapest_trees(graph, costs, tree_count, [0, tree_count])
  expect confirms(graph, costs, [0, tree_count], found)
}

test "groups that don't nest confirm nothing" {
  graph = Graph(2, [(0, 1), (0, 1)])
  groups = Groups { group_of: [1, 1], parent_of: [1, 0] }
  expect not confirms(graph, [1, 1], [], CheapestTrees { trees: [[0]], total_cost: 1, groups })
}

const readme: Str = embed "../README.md"
const source: Str = embed "confirm.stet"

test "README.md shows this very code" {
  expect readme.contains("```stet\n{source.replace("import forests", "import lib/forests")}```")
}
