// Proves that the evidence settles the cheapest trees: no other trees, however they're found, cost
// less, and none fit where they're refused.

import ../groups { Groups }
import ../layering { Cluster }
import ../multigraph { Graph }
import ../packing { Partition }
import ../rules { cost_of, edges_of, is_choice, is_chosen, is_inside, picked_count, times_used }
import ./best
import ./counting
import ./nesting { gain_on, is_covered }

// Forests of the graph that share no edge.
pub spec fn are_apart(graph: Graph, forests: [List<Size>]) -> Bool {
  (every forest in forests { rules.is_forest(graph, forest) })
    and every edge in 0..graph.edges.size { times_used(forests, edge) <= 1 }
}

// A weight can be added up forest by forest, or edge by edge.
pub proof fn weigh_by_edge(graph: Graph, forests: [List<Size>], weight: fn(Int) -> Int) {
  require are_apart(graph, forests)
  decreases forests.size
  claim forests.sum(forest => forest.sum(edge => weight(edge)))
    == gain_on(graph.edges.size, weight, edge => is_chosen(forests, edge))

  last = forests.last() else return
  earlier = forests[..forests.size - 1]
  prove every edge in 0..graph.edges.size {
    times_used(forests, edge) == times_used(earlier, edge) + last.count(number => number == edge)
      and times_used(earlier, edge) >= 0
  }

  weigh_by_edge(graph, earlier, weight)
  weigh_one_by_edge(graph.edges.size, last, weight)
}

proof fn weigh_one_by_edge(size: Int, forest: [Size], weight: fn(Int) -> Int) {
  require size >= 0, every edge in forest { edge < size }
  require every edge in 0..size { forest.count(number => number == edge) <= 1 }
  decreases forest.size
  claim forest.sum(edge => weight(edge))
    == gain_on(size, weight, edge => forest.count(number => number == edge) > 0)

  last = forest.last() else return
  earlier = forest[..forest.size - 1]
  weigh_one_by_edge(size, earlier, weight)
  sum_differs_at(
    range_list(0, size),
    last,
    edge => if forest.count(number => number == edge) > 0 { weight(edge) } else { 0 },
    edge => if earlier.count(number => number == edge) > 0 { weight(edge) } else { 0 },
  )
}

spec fn is_between(graph: Graph, nodes: [Int], edge: Int) -> Bool {
  graph.edges.get(edge) is some((a, b)) and nodes.has(a) and nodes.has(b)
}

// Each forest holds at most `nodes.size - 1` of the edges among some nodes.
pub proof fn forests_have_a_capacity(graph: Graph, forests: [List<Size>], nodes: [Int]) {
  require are_apart(graph, forests), nodes.size > 0
  claim picked_count(graph, nodes, edge => is_chosen(forests, edge))
    <= forests.size * (nodes.size - 1)

  prove every forest in forests {
    0 <= forest.sum(edge => Int(is_between(graph, nodes, edge))) <= nodes.size - 1
  } by {
    counting.forest_is_sparse(edges_of(graph, forest), nodes)
  }

  sum_bounds(
    forests,
    forest => forest.sum(edge => Int(is_between(graph, nodes, edge))),
    0,
    nodes.size - 1,
  )
  weigh_by_edge(graph, forests, edge => Int(is_between(graph, nodes, edge)))
}

// So forests that hold the required edges rule out a cluster with too many.
pub proof fn chosen_edges_fit(graph: Graph, forests: [List<Size>], required: [Int]) {
  require are_apart(graph, forests), every edge in required { is_chosen(forests, edge) }
  claim rules.required_edges_fit(graph, forests.size, required)

  prove every cluster: Cluster {
    not rules.is_overloaded(graph, forests.size, required, cluster)
  } by {
    if cluster.nodes.size > 0 { forests_have_a_capacity(graph, forests, cluster.nodes) }
  }
}

pub proof fn few_edges_fit(graph: Graph, tree_count: Int, required: [Int]) {
  require tree_count >= graph.edges.size
  claim rules.required_edges_fit(graph, tree_count, required)
}

// There's no evidence that the trees can't be had.
pub spec fn has_no_obstacle(graph: Graph, tree_count: Int, required: [Int]) -> Bool {
  rules.required_edges_fit(graph, tree_count, required)
    and every partition: Partition { not rules.is_too_sparse(graph, partition, tree_count - 1) }
}

pub proof fn trees_leave_no_obstacle(graph: Graph, required: [Int], trees: [List<Size>]) {
  require is_choice(graph, trees.size, required, trees)
  claim has_no_obstacle(graph, trees.size, required)

  chosen_edges_fit(graph, trees, required)
  prove every partition: Partition {
    not rules.is_too_sparse(graph, partition, trees.size - 1)
  } by {
    if rules.is_too_sparse(graph, partition, trees.size - 1) {
      best.trees_need_crossings(graph, partition.part_of, partition.part_count, trees)
    }
  }
}

proof fn no_self_loop_is_chosen(graph: Graph, forests: [List<Size>], edge: Int) {
  require are_apart(graph, forests), 0 <= edge < graph.edges.size
  claim if graph.edges[edge].0 == graph.edges[edge].1 { not is_chosen(forests, edge) }

  forests_have_a_capacity(graph, forests, [graph.edges[edge].0])
  prove range_list(0, graph.edges.size)[edge] == edge
}

proof fn packings_have_a_size(graph: Graph, trees: [List<Size>]) {
  require rules.is_packing(graph, trees), graph.node_count > 0
  claim gain_on(graph.edges.size, _ => 1, edge => is_chosen(trees, edge))
    == trees.size * (graph.node_count - 1)

  prove every tree in trees { tree.sum(_ => 1) == graph.node_count - 1 } by {
    counting.spanning_tree_is_full(graph, tree)
  }

  sum_bounds(trees, tree => tree.sum(_ => 1), graph.node_count - 1, graph.node_count - 1)
  weigh_by_edge(graph, trees, _ => 1)
}

// 1 for an edge that only the rival has, and -1 for one that only the trees have.
spec fn surplus(trees: [List<Size>], rival: [List<Size>], edge: Int) -> Int {
  Int(is_chosen(rival, edge)) - Int(is_chosen(trees, edge))
}

proof fn weigh_surplus(
  size: Int,
  trees: [List<Size>],
  rival: [List<Size>],
  weight: fn(Int) -> Int,
  weighed: fn(Int) -> Int,
) {
  require size >= 0
  require every edge in 0..size { weighed(edge) == weight(edge) * surplus(trees, rival, edge) }
  decreases size
  claim range_list(0, size).sum(weighed)
    == gain_on(size, weight, edge => is_chosen(rival, edge))
      - gain_on(size, weight, edge => is_chosen(trees, edge))

  if size > 0 { weigh_surplus(size - 1, trees, rival, weight, weighed) }
}

proof fn no_rival_has_more_in_a_group(
  graph: Graph,
  trees: [List<Size>],
  rival: [List<Size>],
  groups: Groups,
  group: Int,
) {
  require are_apart(graph, rival), rival.size == trees.size
  require rules.is_full(graph, trees, groups, group)
  claim gain_on(
    graph.edges.size,
    edge => surplus(trees, rival, edge),
    edge => is_inside(graph, groups, group, edge),
  ) <= 0

  nodes = rules.group_nodes(groups, group)
  prove every node in 0..graph.node_count {
    nodes.has(node) == rules.is_in_group(groups, group, node)
  } by {
    nesting.listed_nodes_are_in_the_group(groups, group, node)
  }

  if nodes.size > 0 { forests_have_a_capacity(graph, rival, nodes) }
  prove gain_on(
    graph.edges.size,
    edge => surplus(trees, rival, edge),
    edge => is_inside(graph, groups, group, edge),
  )
    == picked_count(graph, nodes, edge => is_chosen(rival, edge))
      - picked_count(graph, nodes, edge => is_chosen(trees, edge))
}

// Take the groups whose chosen edges are all within a limit. They're full, and outside them the
// trees have every edge that's within it. So no rival has more such edges.
proof fn no_rival_has_more_cheap_edges(
  graph: Graph,
  costs: [Int],
  required: [Int],
  trees: [List<Size>],
  groups: Groups,
  rival: [List<Size>],
  limit: Int,
) {
  spec size = graph.edges.size

  require is_choice(graph, trees.size, required, trees),
    is_choice(graph, trees.size, required, rival)
  require rules.shows_cheapest(graph, costs, required, trees, groups)

  claim gain_on(size, edge => surplus(trees, rival, edge), edge => cost_of(costs, edge) <= limit)
    <= 0

  prove every group in 0..groups.parent_of.size {
    gain_on(
      size,
      edge => surplus(trees, rival, edge),
      edge => is_inside(graph, groups, group, edge),
    ) <= 0
  } by {
    no_rival_has_more_in_a_group(graph, trees, rival, groups, group)
  }

  nesting.no_union_gains(
    graph,
    groups,
    edge => surplus(trees, rival, edge),
    group => rules.is_within_cost(graph, costs, required, trees, groups, group, limit),
    0,
  )

  prove every edge in 0..size {
    is_cheap = cost_of(costs, edge) <= limit
    if is_covered(
      graph,
      groups,
      group => rules.is_within_cost(graph, costs, required, trees, groups, group, limit),
      0,
      edge,
    ) {
      is_cheap or surplus(trees, rival, edge) >= 0
    } else {
      not is_cheap or surplus(trees, rival, edge) <= 0
    }
  } by {
    no_self_loop_is_chosen(graph, rival, edge)
  }
}

// Each edge's cost is cut off at a limit, which rises by one at a time.
proof fn fewer_cheap_edges_cost_more(costs: [Int], gain: fn(Int) -> Int, low: Int, limit: Int) {
  spec size = costs.size

  require low <= limit, every cost in costs { low <= cost }
  require gain_on(size, gain, _ => true) == 0
  require every each in low..limit {
    gain_on(size, gain, edge => cost_of(costs, edge) <= each) <= 0
  }

  decreases limit - low

  claim range_list(0, size).sum(edge => min(cost_of(costs, edge), limit) * gain(edge)) >= 0

  if limit == low {
    sum_scaled(
      range_list(0, size),
      low,
      gain,
      edge => min(cost_of(costs, edge), limit) * gain(edge),
    )
    return
  }

  fewer_cheap_edges_cost_more(costs, gain, low, limit - 1)
  nesting.gains_add_up(
    size,
    gain,
    _ => true,
    edge => cost_of(costs, edge) <= limit - 1,
    edge => cost_of(costs, edge) >= limit,
  )
  prove range_list(0, size).sum(edge => min(cost_of(costs, edge), limit) * gain(edge))
    == range_list(0, size).sum(edge => min(cost_of(costs, edge), limit - 1) * gain(edge))
      + gain_on(size, gain, edge => cost_of(costs, edge) >= limit)
}

// No cost is further from zero than this. A list's own `min` and `max` only take numbers that fit
// in an Int, which a proof's needn't.
spec fn reach(costs: [Int]) -> Int {
  claim result >= 0 and every cost in costs { -result <= cost <= result }

  last = costs.last() else return 0
  max(reach(costs[..costs.size - 1]), max(last, -last))
}

pub proof fn no_rival_is_cheaper(
  graph: Graph,
  costs: [Int],
  required: [Int],
  trees: [List<Size>],
  groups: Groups,
  rival: [List<Size>],
) {
  require is_choice(graph, trees.size, required, trees),
    is_choice(graph, trees.size, required, rival)
  require rules.shows_cheapest(graph, costs, required, trees, groups),
    costs.size == graph.edges.size
  claim rules.total_cost(costs, rival) >= rules.total_cost(costs, trees)

  size = costs.size
  (low, high) = (-reach(costs), reach(costs))
  packings_have_a_size(graph, trees)
  packings_have_a_size(graph, rival)
  weigh_surplus(size, trees, rival, _ => 1, edge => surplus(trees, rival, edge))
  prove every limit in low..high {
    gain_on(size, edge => surplus(trees, rival, edge), edge => cost_of(costs, edge) <= limit) <= 0
  } by {
    no_rival_has_more_cheap_edges(graph, costs, required, trees, groups, rival, limit)
  }

  fewer_cheap_edges_cost_more(costs, edge => surplus(trees, rival, edge), low, high)
  weigh_by_edge(graph, trees, edge => cost_of(costs, edge))
  weigh_by_edge(graph, rival, edge => cost_of(costs, edge))
  weigh_surplus(
    size,
    trees,
    rival,
    edge => cost_of(costs, edge),
    edge => min(cost_of(costs, edge), high) * surplus(trees, rival, edge),
  )
}
