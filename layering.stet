// Finds the fewest loop-free layers that hold every edge.

import ./filling
import ./multigraph { Graph }
import ./ordering
import ./proofs/tallies { edges_in, nodes_in }
import ./rules

// The layers, and a cluster that's too dense for fewer. Each layer is the numbers of its edges, in
// increasing order. A graph with no edges has no layers, and needs no cluster.
pub data Layering { layers: List<List<Size>>, cluster: Cluster? }

// Two or more nodes, in increasing order, with a count of edges that have both ends among them. A
// forest can hold at most `nodes.size - 1` of those. In a `Layering` the count is of all such
// edges, and in `TooManyRequired` it's of just the required ones.
pub data Cluster { nodes: List<Int>, edge_count: Size }

// An edge from a node to itself is a loop, so no layer can hold it.
pub data SelfLoop { edge: Size }

SelfLoop is Shown {
  fn text(self) -> Text {
    "edge {@edge} joins a node to itself, so no layer can hold it"
  }
}

// Tries as few layers as a cluster allows. If some edges don't fit, the densest clump is a cluster
// that needs more. This is Newton's method, and takes O(log edges) rounds.
pub fn search(graph: Graph) -> Layering {
  require graph.edges.all(((a, b)) => a != b)
  claim rules.is_layering(graph, result.layers)
    and every layer in result.layers { rules.is_increasing(layer) }
  claim match result.cluster {
    some(cluster) => rules.is_too_dense(graph, cluster, result.layers.size)
    none => result.layers.is_empty()
  }

  claim result.layers.is_empty() == graph.edges.is_empty()
  claim never panics
  claim terminates

  if graph.edges.is_empty() { return Layering { layers: [], cluster: none } }

  order = ordering.insertion_order(graph)
  var cluster = Cluster {
    nodes: List.filled_by(graph.node_count, node => node),
    edge_count: graph.edges.size,
  }

  prove graph.edges[0].0 != graph.edges[0].1 and graph.node_count >= 2
  prove every node in 0..graph.node_count { cluster.nodes.has(node) } by {
    prove cluster.nodes[node] == node
  }

  loop {
    invariant cluster.is_of(graph) and cluster.nodes.size >= 2 and cluster.edge_count > 0
    decreases graph.edges.size - cluster.fewest_layers()

    forests = filling.fill(graph, order, cluster.fewest_layers())
    spare = forests.forest_of.find(none) else {
      layers = forests.edge_lists()
      proof tallies.lists_are_forests(forests.state(), layers)
      return Layering { layers, cluster }
    }

    clump_of = forests.clump_list()
    spec clump = forests.state().ends(spare).0
    proof tallies.a_spare_edge_is_in_a_cluster(forests.state(), spare)
    cluster = densest_clump(graph, clump_of)
    prove clump_of[clump] == clump
    prove cluster.fewest_layers() > forests.count
  }
}

fn Cluster.fewest_layers(self) -> Size {
  require @edge_count == 0 or @nodes.size >= 2

  layers_for(@edge_count, @nodes.size)
}

// It lists nodes of the graph in increasing order, and its count is true.
spec fn Cluster.is_of(self, graph: Graph) -> Bool {
  (every node in @nodes { 0 <= node < graph.node_count })
    and (every at in 1..@nodes.size { @nodes[at - 1] < @nodes[at] })
    and @edge_count == rules.inner_count(graph.edges, @nodes)
}

fn layers_for(edge_count: Size, node_count: Size) -> Size {
  require edge_count == 0 or node_count >= 2

  if edge_count == 0 { 0 } else { edge_count.ceil_div(node_count - 1) }
}

// The clump that needs the most layers, given every node's clump.
fn densest_clump(graph: Graph, clump_of: [Size]) -> Cluster {
  proved require clump_of.size == graph.node_count, graph.node_count > 0
  proved require every clump in clump_of { clump < graph.node_count }
  proved require every (a, b) in graph.edges { a != b }
  claim result.is_of(graph) and (result.edge_count == 0 or result.nodes.size >= 2)
  claim every clump in clump_of {
    edges_in(graph.edges, clump_of, clump)
      <= result.fewest_layers() * (nodes_in(clump_of, clump) - 1)
  }

  claim never panics

  var node_counts = List<Size>.filled(graph.node_count, 0)
  for node, its_clump in clump_of {
    invariant every clump, count in node_counts { count == nodes_in(clump_of[..node], clump) }

    node_counts[its_clump] += 1
  }

  var edge_counts = List<Size>.filled(graph.node_count, 0)
  for edge, (a, b) in graph.edges {
    invariant every clump, count in edge_counts {
      count == edges_in(graph.edges[..edge], clump_of, clump)
    }

    if clump_of[a] == clump_of[b] { edge_counts[clump_of[a]] += 1 }
  }

  prove every clump, count in edge_counts { count == 0 or node_counts[clump] >= 2 }

  densest = clump_of.max_by(clump => layers_for(edge_counts[clump], node_counts[clump])) else never
  Cluster { nodes: members_of(clump_of, densest), edge_count: edge_counts[densest] }
}

// The list has just a clump's nodes, in increasing order.
pub spec fn are_members(nodes: [Int], clump_of: [Int], clump: Int) -> Bool {
  nodes.size == nodes_in(clump_of, clump)
    and (every at in 1..nodes.size { nodes[at - 1] < nodes[at] })
    and (every member in nodes { 0 <= member < clump_of.size and clump_of[member] == clump })
    and every node, its_clump in clump_of { its_clump != clump or nodes.has(node) }
}

pub fn members_of(clump_of: [Size], clump: Size) -> List<Int> {
  claim are_members(result, clump_of, clump)
  claim never panics

  var nodes = List<Int>()
  for node, its_clump in clump_of {
    if its_clump == clump { nodes.push(node) }
  }

  nodes
}
