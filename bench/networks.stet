// Networks that were once slow, as their owner described them.

import forests { Edge, Graph }
import random
import ./maps { Plan }
import ./shapes

// Each leaf in turn is joined to every spine.
pub fn fabric(spine_count: Int, leaf_count: Int) -> Graph {
  edges = List<Edge>.filled_by(spine_count * leaf_count, at => {
    (spine_count + at / spine_count, at % spine_count)
  })

  Graph(spine_count + leaf_count, edges)
}

// A line of nodes, each with about `width` edges to the five before it.
pub fn trunk_line(node_count: Size, width: Int) -> Graph {
  var edges = List<Edge>()
  for node in 1..node_count {
    for at in 0..width - node / 4 { edges.push((node, node - 1 - at % min(node, 5))) }
  }

  Graph(node_count, edges)
}

// Each node after the first has `degree` edges to drawn earlier nodes.
pub fn grown_trunks(edit rng: random.Rng, node_count: Size, degree: Int) -> Graph {
  edges = List<Edge>.filled_by((node_count - 1) * degree, at => {
    (1 + at / degree, rng.below(1 + at / degree))
  })

  Graph(node_count, edges)
}

// The same, but with no parallel edges once there are enough earlier nodes.
pub fn grown(edit rng: random.Rng, node_count: Size, degree: Int) -> Graph {
  var edges = List<Edge>()
  for node in 1..node_count {
    start = edges.size
    while edges.size < start + degree {
      edge = (node, rng.below(node))
      if node < degree or not edges[start..].has(edge) { edges.push(edge) }
    }
  }

  Graph(node_count, edges)
}

// A ring, and then chords between drawn pairs, so some nodes have no chord.
pub fn uneven_ring(edit rng: random.Rng, node_count: Size, chord_count: Size) -> Graph {
  ring = List<Edge>.filled_by(node_count, node => (node, (node + 1) % node_count))
  chords = List<Edge>.filled_by(chord_count, _ => {
    from = rng.below(node_count)
    (from, (from + rng.between(1, node_count - 1)) % node_count)
  })

  Graph(node_count, ring + chords)
}

pub fn clique(node_count: Size) -> Graph { Graph(node_count, shapes.clique(0, node_count)) }

// Price lists for any graph.
pub type Tariff =
  | drawn    // From 0 to a million.
  | by_ends  // The edge (a, b) costs a + b, as when each site has a price for a port.
  | by_span  // The edge (a, b) costs the gap between a and b, so that many costs tie.
  | rising   // Edge i costs i.
  | falling  // Of m edges, edge i costs m - i, so newer links are cheaper.

pub fn Tariff.plan(self, graph: Graph) -> Plan {
  var rng = random.new(1)
  costs = List.filled_by(graph.edges.size, edge => match self {
    :drawn => rng.between(0, 1_000_000)
    :by_ends => graph.edges[edge].0 + graph.edges[edge].1
    :by_span => (graph.edges[edge].0 - graph.edges[edge].1).abs()
    :rising => edge
    :falling => graph.edges.size - edge
  })

  Plan { graph, costs }
}
