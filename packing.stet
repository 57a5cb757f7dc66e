// Finds the most spanning trees that share no edge.

import ./multigraph { Graph }
import ./swaps

// The trees, and a partition that has too few crossing edges for one more. Each tree is the numbers
// of its edges, in increasing order.
pub data Packing { trees: List<List<Size>>, partition: Partition }

// A division of the nodes into two or more parts, which are numbered in order of their lowest
// nodes. A spanning tree needs `part_count - 1` of the `crossing_count` edges that join different
// parts.
pub data Partition { part_of: List<Int>, part_count: Size, crossing_count: Size }

// With fewer than two nodes, a tree needs no edges, so there would be no end to the trees.
pub data TooFewNodes {}

TooFewNodes is Shown {
  fn text(self) -> Text { "trees can only be packed in a graph of two or more nodes" }
}

// Tries for as many trees as a partition allows. If they don't fit, the clumps that got in the way
// are a partition that allows fewer. This is Newton's method, and takes O(log edges) rounds.
pub fn search(graph: Graph) -> Packing {
  require graph.node_count >= 2

  var partition = partition_by(graph, List<Size>.filled_by(graph.node_count, node => node))
  while partition.most_trees() > 0 {
    forests = swaps.fill(graph, partition.most_trees())
    trees = forests.edge_lists()
    if trees.all(tree => tree.size == graph.node_count - 1) { return Packing { trees, partition } }

    tighter = partition_by(graph, forests.clump_list())
    if tighter.most_trees() >= trees.size { panic("the clumps show why the trees didn't fit") }
    partition = tighter
  }

  Packing { trees: [], partition }
}

fn Partition.most_trees(self) -> Size { @crossing_count / (@part_count - 1) }

// Makes a part of each clump, given the lowest node in every node's clump.
fn partition_by(graph: Graph, clump_of: [Size]) -> Partition {
  var part_of = List<Int>(), part_count = 0
  for node, lowest in clump_of {
    if lowest == node {
      part_of.push(part_count)
      part_count += 1
    } else {
      part_of.push(part_of[lowest])
    }
  }

  crossing_count = graph.edges.count(((a, b)) => part_of[a] != part_of[b])
  Partition { part_of, part_count, crossing_count }
}
