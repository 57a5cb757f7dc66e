// Finds the most spanning trees that share no edge.

import ./filling
import ./multigraph { Graph, max_count }
import ./nested { Forests }
import ./ordering
import ./proofs/counting
import ./proofs/tallies { clump_count }
import ./rules

// The trees, and a partition that has too few crossing edges for one more. Each tree is the numbers
// of its edges, in increasing order.
pub data Packing { trees: List<List<Size>>, partition: Partition }

// A division of the nodes into two or more parts, which are numbered in order of their lowest
// nodes. A spanning tree needs `part_count - 1` of the `crossing_count` edges that join different
// parts.
pub data Partition { part_of: List<Int>, part_count: Size, crossing_count: Size }

// With fewer than two nodes, a tree needs no edges, so there would be no end to the trees.
pub data TooFewNodes {}

TooFewNodes is Shown {
  fn text(self) -> Text { "trees can only be packed in a graph of two or more nodes" }
}

// Tries for as many trees as a partition allows. If they don't fit, the clumps that got in the way
// are a partition that allows fewer. This is Newton's method, and takes O(log edges) rounds.
pub fn search(graph: Graph) -> Packing {
  require graph.node_count >= 2
  claim rules.is_packing(graph, result.trees)
    and every tree in result.trees { rules.is_increasing(tree) }
  claim rules.is_too_sparse(graph, result.partition, result.trees.size)
  claim rules.is_numbered_in_order(result.partition.part_of)
  claim never panics
  claim terminates

  order = ordering.insertion_order(graph)
  var partition = each_node_alone(graph)

  // It's slow to try for nearly as many trees as the edges allow, and wasted if there's a weak
  // spot. Trying for half as many finds one quickly.
  guess = partition.most_trees()
  if guess > 1 and try_trees(graph, order, guess.ceil_div(2)) is :blocked(weak_spot) {
    partition = weak_spot
  }

  while partition.most_trees() > 0 {
    invariant partition.is_of(graph) and partition.part_count >= 2
    decreases partition.crossing_count / (partition.part_count - 1)

    match try_trees(graph, order, partition.most_trees()) {
      :packed(trees) => return Packing { trees, partition }
      :blocked(clumps) => partition = clumps
    }
  }

  Packing { trees: [], partition }
}

pub type Attempt = packed(List<List<Size>>) | blocked(Partition)

// Packs `count` trees, or else finds a partition that allows fewer.
fn try_trees(graph: Graph, order: [u32], count: Size) -> Attempt {
  proved require graph.node_count >= 2, ordering.is_order_of(graph, order), 0 < count <= max_count
  claim result.settles(graph, count)
  claim never panics
  claim terminates

  outcome(graph, filling.fill(graph, order, count))
}

pub spec fn Attempt.settles(self, graph: Graph, count: Int) -> Bool {
  match self {
    :packed(trees) => trees.size == count
      and rules.is_packing(graph, trees)
      and every tree in trees { rules.is_increasing(tree) }
    :blocked(partition) => partition.is_of(graph)
      and partition.part_count >= 2
      and partition.crossing_count < count * (partition.part_count - 1)
  }
}

// Full forests are either spanning trees, or have clumps with too few edges between them.
pub fn outcome(graph: Graph, forests: Forests) -> Attempt {
  proved require graph.node_count >= 2, forests.state().is_full(), forests.state().graph == graph
  claim result.settles(graph, forests.count)
  claim if result is :packed(trees) { tallies.are_lists_of(forests.state(), trees) }
  claim never panics
  claim terminates

  trees = forests.edge_lists()
  proof tallies.lists_are_forests(forests.state(), trees)
  if trees.all(tree => tree.size == graph.node_count - 1) {
    prove every tree in trees { rules.reaches_every_node(graph, tree) } by {
      counting.full_forest_spans(graph, tree)
    }

    return :packed(trees)
  }

  proof tallies.a_short_tree_shows_a_partition(forests.state(), trees)
  :blocked(partition_by(graph, forests.clump_list()))
}

pub fn Partition.most_trees(self) -> Size {
  require @part_count >= 2

  @crossing_count / (@part_count - 1)
}

// Its parts and its counts are true of the graph.
pub spec fn Partition.is_of(self, graph: Graph) -> Bool {
  @part_of.size == graph.node_count
    and rules.has_parts(@part_of, @part_count)
    and rules.is_numbered_in_order(@part_of)
    and @crossing_count == rules.crossing_count(graph.edges, @part_of)
}

pub fn each_node_alone(graph: Graph) -> Partition {
  claim result.is_of(graph) and result.part_count == graph.node_count
  claim never panics

  partition_by(graph, List<Size>.filled_by(graph.node_count, node => node))
}

// Makes a part of each clump, given the lowest node in every node's clump.
fn partition_by(graph: Graph, clump_of: [Size]) -> Partition {
  proved require clump_of.size == graph.node_count
  proved require every node, lowest in clump_of { lowest <= node and clump_of[lowest] == lowest }
  claim result.is_of(graph) and result.part_count == clump_count(clump_of)
  claim result.crossing_count == rules.crossing_count(graph.edges, clump_of)
  claim never panics

  var part_of = List<Int>(), part_count = 0
  for node, lowest in clump_of {
    invariant part_of.size == node
      and part_count == range_list(0, node).count(x => clump_of[x] == x)
    invariant rules.has_parts(part_of, part_count) and rules.is_numbered_in_order(part_of)
    invariant every a in 0..node {
      every b in 0..node { (part_of[a] == part_of[b]) == (clump_of[a] == clump_of[b]) }
    }

    if lowest == node {
      part_of.push(part_count)
      part_count += 1
    } else {
      part_of.push(part_of[lowest])
    }
  }

  crossing_count = graph.edges.count(((a, b)) => part_of[a] != part_of[b])
  Partition { part_of, part_count, crossing_count }
}
