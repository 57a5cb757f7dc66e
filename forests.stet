// Divides an undirected graph's edges among forests.

pub module

import ./multigraph
import ./packing

pub type Edge = multigraph.Edge
pub type Graph = multigraph.Graph
pub type NoSuchNode = multigraph.NoSuchNode
pub type TooLarge = multigraph.TooLarge

pub type Packing = packing.Packing
pub type Partition = packing.Partition
pub type TooFewNodes = packing.TooFewNodes

// Returns the most spanning trees that share no edge, with a partition of the nodes that has too
// few crossing edges for another. A graph that isn't connected has no trees.
pub fn pack_trees(graph: Graph) -> Packing fails TooFewNodes {
  if graph.node_count < 2 { fail TooFewNodes {} }
  packing.search(graph)
}
