// Networks that were once slow, as their owner described them.

import forests { Edge, Graph }
import random
import ./maps { Plan }

// Each leaf in turn is joined to every spine.
pub fn fabric(spine_count: Int, leaf_count: Int) -> Graph {
  edges = List<Edge>.filled_by(spine_count * leaf_count, at => {
    (spine_count + at / spine_count, at % spine_count)
  })

  Graph(spine_count + leaf_count, edges)
}

// The edge (a, b) costs a + b, as when each site has a price for a port.
pub fn priced_by_ends(graph: Graph) -> Plan {
  Plan { graph, costs: graph.edges.map(((a, b)) => a + b) }
}

// A line of nodes, each with about `width` edges to the five before it.
pub fn trunk_line(node_count: Size, width: Int) -> Graph {
  var edges = List<Edge>()
  for node in 1..node_count {
    for at in 0..width - node / 4 { edges.push((node, node - 1 - at % min(node, 5))) }
  }

  Graph(node_count, edges)
}

// Each node after the first has `degree` edges to drawn earlier nodes.
pub fn grown_trunks(edit rng: random.Rng, node_count: Size, degree: Int) -> Graph {
  edges = List<Edge>.filled_by((node_count - 1) * degree, at => {
    (1 + at / degree, rng.below(1 + at / degree))
  })

  Graph(node_count, edges)
}
