// Proves that the evidence settles the matter: no other answer, however it's found, does better.

import ../multigraph { Edge, Graph }
import ../rules {
  crossing_count, edges_of, has_parts, inner_count, is_layering, is_packing, times_used,
}
import ./counting
import ./lists { count_by_number }

// Each tree has at least `part_count - 1` of the edges that cross a partition, and no two share
// one.
pub proof fn trees_need_crossings(
  graph: Graph,
  part_of: [Int],
  part_count: Int,
  trees: [List<Size>],
) {
  require is_packing(graph, trees), part_of.size == graph.node_count, has_parts(part_of, part_count)
  claim crossing_count(graph.edges, part_of) >= trees.size * (part_count - 1)

  prove every tree in trees {
    crossing_count(edges_of(graph, tree), part_of) >= part_count - 1
  } by {
    counting.spanning_edges_cross(edges_of(graph, tree), part_of, part_count)
  }

  count_by_forest(graph, trees, ((a, b)) => part_of.get(a) != part_of.get(b))
}

// Each layer holds at most `nodes.size - 1` of the edges inside a cluster, and some layer holds
// each.
pub proof fn cluster_needs_layers(graph: Graph, nodes: [Int], layers: [List<Size>]) {
  require is_layering(graph, layers), nodes.size > 0
  claim inner_count(graph.edges, nodes) <= layers.size * (nodes.size - 1)

  prove every layer in layers { inner_count(edges_of(graph, layer), nodes) <= nodes.size - 1 } by {
    counting.forest_is_sparse(edges_of(graph, layer), nodes)
  }

  sum_bounds(layers, layer => inner_count(edges_of(graph, layer), nodes), 0, nodes.size - 1)
  count_by_forest(graph, layers, ((a, b)) => nodes.has(a) and nodes.has(b))
}

// Forests that share no edge hold at most the graph's edges of any kind, and a layering holds them
// all.
proof fn count_by_forest(graph: Graph, forests: [List<Size>], counts: fn(Edge) -> Bool) {
  spec held = forests.sum(forest => edges_of(graph, forest).count(counts))

  require every forest in forests {
    every edge in forest { edge < graph.edges.size }
  }

  require every edge in 0..graph.edges.size { times_used(forests, edge) <= 1 }

  claim held <= graph.edges.count(counts)
  claim if every edge in 0..graph.edges.size { times_used(forests, edge) == 1 } {
    held == graph.edges.count(counts)
  }

  count_by_edge(graph, forests, counts)
  count_by_number(graph.edges, counts)
}

// Edges of some kind can be counted forest by forest, or edge by edge.
proof fn count_by_edge(graph: Graph, forests: [List<Size>], counts: fn(Edge) -> Bool) {
  require every forest in forests {
    every edge in forest { edge < graph.edges.size }
  }

  claim forests.sum(forest => edges_of(graph, forest).count(counts))
    == range_list(0, graph.edges.size)
      .sum(edge => if counts(graph.edges[edge]) { times_used(forests, edge) } else { 0 })

  last = forests.last() else return
  count_by_edge(graph, forests[..forests.size - 1], counts)
  count_one_by_edge(graph, last, counts)
}

proof fn count_one_by_edge(graph: Graph, forest: [Size], counts: fn(Edge) -> Bool) {
  require every edge in forest { edge < graph.edges.size }
  claim edges_of(graph, forest).count(counts)
    == range_list(0, graph.edges.size).sum(edge => if counts(graph.edges[edge]) {
      forest.count(number => number == edge)
    } else {
      0
    })

  last = forest.last() else return
  earlier = forest[..forest.size - 1]
  count_one_by_edge(graph, earlier, counts)
  sum_differs_at(
    range_list(0, graph.edges.size),
    last,
    edge => if counts(graph.edges[edge]) { forest.count(number => number == edge) } else { 0 },
    edge => if counts(graph.edges[edge]) { earlier.count(number => number == edge) } else { 0 },
  )
}
