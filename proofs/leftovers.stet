// The packings that begin with a given tree are just the packings of the edges that it leaves.

import ../multigraph { Graph, is_without }
import ../packing { Packing }
import ../rules { connects, edges_of, has_same_edges, is_packing, is_spanning_tree, times_used }
import ./best
import ./counting
import ./lists { count_by_number }

// A spanning tree is still one in another order.
pub proof fn order_is_ignored(graph: Graph, list: [Int], tree: [Size]) {
  require is_spanning_tree(graph, list), graph.node_count > 0
  require has_same_edges(tree, list), tree.all_distinct(edge => edge)
  claim is_spanning_tree(graph, tree)

  listed = edges_of(graph, list)
  edges = edges_of(graph, tree)
  prove every node in 0..graph.node_count { connects(edges, 0, node) } by {
    counting.more_edges_connect(listed, edges, 0, node)
  }

  nodes = range_list(0, graph.node_count)
  prove every node in 0..graph.node_count { nodes.has(node) } by { prove nodes[node] == node }
  counting.forest_is_sparse(listed, nodes)
  pigeonhole(tree, edge => Int(edge), list)
  counting.few_spanning_edges_have_no_loop(edges, graph.node_count)
}

pub proof fn kept_tree_joins_the_others(
  graph: Graph,
  kept: [Size],
  rest: Graph,
  others: [List<Size>],
) {
  require is_spanning_tree(graph, kept), kept.all_distinct(edge => edge)
  require is_without(rest, graph, kept), is_packing(rest, others)
  claim is_packing(graph, [kept] + others)

  // The kept edges are self-loops in the rest, so the other trees can't have them.
  prove every tree in others {
    (every edge in tree { not kept.has(edge) }) and edges_of(rest, tree) == edges_of(graph, tree)
  } by {
    counting.forest_has_no_self_loop(edges_of(rest, tree))
  }
}

pub proof fn no_rival_has_more(
  graph: Graph,
  list: [Int],
  kept: [Size],
  rest: Graph,
  others: Packing,
  rival: [List<Size>],
) {
  require has_same_edges(kept, list), is_without(rest, graph, kept)
  require rules.is_too_sparse(rest, others.partition, others.trees.size)
  require rules.is_packing_from(graph, list, rival)
  claim rival.size <= 1 + others.trees.size

  later_trees_pack_the_rest(graph, list, kept, rest, rival)
  best.trees_need_crossings(rest, others.partition.part_of, others.partition.part_count, rival[1..])
}

proof fn later_trees_pack_the_rest(
  graph: Graph,
  list: [Int],
  kept: [Size],
  rest: Graph,
  trees: [List<Size>],
) {
  require rules.is_packing_from(graph, list, trees),
    has_same_edges(kept, list),
    is_without(rest, graph, kept)
  claim is_packing(rest, trees[1..])

  others = trees[1..]
  prove every at, tree in others { edges_of(rest, tree) == edges_of(graph, tree) } by {
    prove every edge in tree { not kept.has(edge) } by {
      counting.held_edge_is_used(others, edge, at)
    }
  }
}

// A self-loop crosses no partition, so the kept edges aren't counted.
pub proof fn kept_edges_never_cross(
  graph: Graph,
  list: [Int],
  kept: [Size],
  rest: Graph,
  others: Packing,
) {
  require has_same_edges(kept, list),
    is_without(rest, graph, kept),
    rules.is_too_sparse(rest, others.partition, others.trees.size)
  claim rules.is_too_sparse_without(graph, list, others.partition, others.trees.size + 1)

  part_of = others.partition.part_of
  count_by_number(rest.edges, ((a, b)) => part_of.get(a) != part_of.get(b))
}
