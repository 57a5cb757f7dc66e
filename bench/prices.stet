// Ways to price a graph's edges.

import forests { Graph }
import random
import ./maps { Layout, Site }

pub type Pricing =
  | drawn         // From 0 to a million.
  | drawn_widely  // From the whole range of costs.
  | equal
  | distance  // Between the edge's ends. Off a map it's the gap between their numbers, so many tie.
  | by_ends   // The edge (a, b) costs a + b, as when each site has a price for a port.
  | rising    // Edge i costs i.
  | falling   // Of m edges, edge i costs m - i, so newer links are cheaper.

// The pricings that each map is timed with, and those for any other graph.
pub const for_maps: List<Pricing> = [:drawn_widely, :equal, :distance]
pub const for_graphs: List<Pricing> = [:drawn, :by_ends, :distance, :rising, :falling]

pub data Plan { graph: Graph, costs: List<Int> }

// The nodes are taken to stand in a line, one apart.
pub fn Pricing.plan(self, graph: Graph) -> Plan {
  var rng = random.new(1)
  @priced(edit rng, graph, List.filled_by(graph.node_count, node => Site { x: node, y: 0 }))
}

pub fn Pricing.plan_map(self, layout: Layout, site_count: Int) -> Plan {
  var rng = random.new(1)
  maps.SiteMap { graph, sites } = layout.draw(edit rng, site_count)
  @priced(edit rng, graph, sites)
}

fn Pricing.priced(self, edit rng: random.Rng, graph: Graph, sites: [Site]) -> Plan {
  costs = List.filled_by(graph.edges.size, edge => {
    (a, b) = graph.edges[edge]
    match self {
      :drawn => rng.between(0, 1_000_000)
      :drawn_widely => rng.between(-(1 << 32), 1 << 32)
      :equal => 7
      :distance => maps.distance(sites[a], sites[b])
      :by_ends => a + b
      :rising => edge
      :falling => graph.edges.size - edge
    }
  })

  Plan { graph, costs }
}
