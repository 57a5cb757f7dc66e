// Finds the fewest loop-free layers that hold every edge.

import ./multigraph { Graph }
import ./swaps

// The layers, and a cluster that's too dense for fewer. Each layer is the numbers of its edges, in
// increasing order. A graph with no edges has no layers, and needs no cluster.
pub data Layering { layers: List<List<Size>>, cluster: Cluster? }

// Two or more nodes, in increasing order. A layer can hold at most `nodes.size - 1` of the
// `edge_count` edges that have both ends among them.
pub data Cluster { nodes: List<Int>, edge_count: Size }

// An edge from a node to itself is a loop, so no layer can hold it.
pub data SelfLoop { edge: Size }

SelfLoop is Shown {
  fn text(self) -> Text {
    "edge {@edge} joins a node to itself, so no layer can hold it"
  }
}

// Tries as few layers as a cluster allows. If some edges don't fit, the densest clump is a cluster
// that needs more. This is Newton's method, and takes O(log edges) rounds.
pub fn search(graph: Graph) -> Layering {
  require graph.edges.all(((a, b)) => a != b)

  if graph.edges.is_empty() { return Layering { layers: [], cluster: none } }

  var cluster = Cluster {
    nodes: List.filled_by(graph.node_count, node => node),
    edge_count: graph.edges.size,
  }

  loop {
    forests = swaps.fill(graph, cluster.fewest_layers())
    if not forests.forest_of.has(none) { return Layering { layers: forests.edge_lists(), cluster } }

    cluster = densest_clump(graph, forests.clump_list())
    if cluster.fewest_layers() <= forests.count { panic("a clump shows why an edge didn't fit") }
  }
}

fn Cluster.fewest_layers(self) -> Size { layers_for(@edge_count, @nodes.size) }

fn layers_for(edge_count: Size, node_count: Size) -> Size {
  if edge_count == 0 { 0 } else { edge_count.ceil_div(node_count - 1) }
}

// The clump that needs the most layers, given every node's clump.
fn densest_clump(graph: Graph, clump_of: [Size]) -> Cluster {
  var node_counts = List<Size>.filled(graph.node_count, 0)
  for clump in clump_of { node_counts[clump] += 1 }

  var edge_counts = List<Size>.filled(graph.node_count, 0)
  for (a, b) in graph.edges {
    if clump_of[a] == clump_of[b] { edge_counts[clump_of[a]] += 1 }
  }

  densest = clump_of.max_by(clump => layers_for(edge_counts[clump], node_counts[clump]))
    else panic("a graph with edges has nodes")

  var nodes = List<Int>()
  for node, clump in clump_of {
    if clump == densest { nodes.push(node) }
  }

  Cluster { nodes, edge_count: edge_counts[densest] }
}
