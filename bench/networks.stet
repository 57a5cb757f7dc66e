// Networks that were once slow, as their owner described them.

import forests { Edge, Graph }
import ./maps { Plan }

// Each leaf in turn is joined to every spine.
pub fn fabric(spine_count: Int, leaf_count: Int) -> Graph {
  edges = List<Edge>.filled_by(spine_count * leaf_count, at => {
    (spine_count + at / spine_count, at % spine_count)
  })

  Graph(spine_count + leaf_count, edges)
}

// The edge (a, b) costs a + b, as when each site has a price for a port.
pub fn priced_by_ends(graph: Graph) -> Plan {
  Plan { graph, costs: graph.edges.map(((a, b)) => a + b) }
}
