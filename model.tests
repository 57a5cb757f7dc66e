// Slow, plain versions of the rules, written from SPEC.md and the tickets for the tests to compare
// with. They use nothing of the package's but its Graph.

import random
import ./multigraph { Edge, Graph }

// A graph's edges, drawn from so few nodes that they often overlap.
pub type SmallNode = Int where 0 <= it < 6
pub type SmallEdges = List<(SmallNode, SmallNode)>

pub fn small_graph(edges: SmallEdges) -> Graph {
  node_count = edges.map(((a, b)) => max(a, b) + 1).max() else 0
  Graph(node_count, edges.map(((a, b)) => (Int(a), Int(b))))
}

// A graph with no edge from a node to itself. Low nodes get more edges, so it has a dense core.
pub fn random_graph(seed: u64, node_count: Size, edge_count: Size) -> Graph {
  var rng = random.new(seed), edges = List<Edge>()
  while edges.size < edge_count {
    reach = rng.between(2, node_count * 2).clamp(2, node_count)
    edge = (rng.below(reach), rng.below(reach))
    if edge.0 != edge.1 { edges.push(edge) }
  }

  Graph(node_count, edges)
}

// The number of pieces that the nodes form when just the chosen edges join them.
pub fn piece_count(graph: Graph, chosen: [Size]) -> Int {
  var pieces = List.filled_by(graph.node_count, node => node)
  for edge in chosen {
    (a, b) = graph.edges[edge]
    (kept, dropped) = (pieces[a], pieces[b])
    pieces = pieces.map(piece => if piece == dropped { kept } else { piece })
  }

  Set.of(pieces).size
}

// Edges are free of loops if each of them leaves one piece fewer.
pub fn has_no_loop(graph: Graph, chosen: [Size]) -> Bool {
  piece_count(graph, chosen) == graph.node_count - chosen.size
}

// Every way to divide some nodes into parts, each given as the part of every node.
pub fn partitions(node_count: Size) -> List<List<Int>> {
  if node_count == 0 { return [[]] }
  partitions(node_count - 1).flat_map(start => {
    List.filled_by(Set.of(start).size + 1, part => start + [part])
  })
}

pub fn crossing_count(graph: Graph, part_of: [Int]) -> Int {
  graph.edges.count(((a, b)) => part_of[a] != part_of[b])
}

// The most edges that some forests can hold, by the matroid union theorem. At best they hold every
// edge that crosses a partition, and a tree each inside every part.
pub fn most_edges(graph: Graph, forest_count: Size) -> Int {
  bounds = partitions(graph.node_count).map(part_of => {
    crossing_count(graph, part_of) + forest_count * (graph.node_count - Set.of(part_of).size)
  })

  bounds.min() else panic("there's always a partition")
}

// The most spanning trees that share no edge, by the theorem of Tutte and Nash-Williams.
pub fn most_trees(graph: Graph) -> Int {
  bounds = partitions(graph.node_count)
    .filter(part_of => Set.of(part_of).size > 1)
    .map(part_of => crossing_count(graph, part_of) / (Set.of(part_of).size - 1))

  bounds.min() else panic("two nodes can be put in two parts")
}

pub fn inner_count(graph: Graph, nodes: [Int]) -> Int {
  graph.edges.count(((a, b)) => nodes.has(a) and nodes.has(b))
}

// The fewest loop-free layers that hold every edge, by the theorem of Nash-Williams.
pub fn fewest_layers(graph: Graph) -> Int {
  var subsets: List<List<Int>> = [[]]
  for node in 0..graph.node_count { subsets += subsets.map(nodes => nodes + [node]) }

  bounds = subsets
    .filter(nodes => nodes.size > 1)
    .map(nodes => inner_count(graph, nodes).ceil_div(nodes.size - 1))

  bounds.max() else 0
}

// The graph with just some of its edges.
pub fn subgraph(graph: Graph, chosen: [Size]) -> Graph {
  Graph(graph.node_count, chosen.map(edge => graph.edges[edge]))
}

// The least that some trees with the required edges can cost, by trying every choice of edges.
pub fn least_cost(graph: Graph, costs: [Int], tree_count: Int, required: [Size]) -> Int? {
  var choices: List<List<Size>> = [[]]
  for edge in 0..graph.edges.size { choices += choices.map(chosen => chosen + [edge]) }

  choices
    .filter(chosen => chosen.size == tree_count * (graph.node_count - 1))
    .filter(chosen => required.all(edge => chosen.has(edge)))
    .filter(chosen => most_trees(subgraph(graph, chosen)) == tree_count)
    .map(chosen => chosen.sum(edge => costs[edge]))
    .min()
}

// Each group's nodes, found by going up from every node through the groups around it.
pub fn group_nodes(group_of: [Size?], parent_of: [Size?]) -> List<List<Int>> {
  var groups = List.filled(parent_of.size, List<Int>())
  for node, smallest in group_of {
    var around = smallest
    while around is some(group) {
      groups[group].push(node)
      around = parent_of[group]
    }
  }

  groups
}

// README.md's two checks: each group is full, and each unused edge is accounted for.
pub fn shows_cheapest(
  graph: Graph,
  costs: [Int],
  required: [Int],
  trees: [List<Size>],
  groups: [List<Int>],
) -> Bool {
  chosen = trees.flat_map(tree => tree)
  edges = List<Size>.filled_by(graph.edges.size, edge => edge)
  var is_accounted_for = graph.edges.map(((a, b)) => a == b)
  for nodes in groups {
    inside = edges.filter(edge => nodes.has(graph.edges[edge].0) and nodes.has(graph.edges[edge].1))
    if inside.count(edge => chosen.has(edge)) != trees.size * (nodes.size - 1) { return false }

    compared = inside.filter(edge => chosen.has(edge) and not required.has(edge))
    for edge in inside {
      if compared.all(other => costs[other] <= costs[edge]) { is_accounted_for[edge] = true }
    }
  }

  edges.all(edge => is_accounted_for[edge] or chosen.has(edge))
}

// Why a list isn't a spanning tree.
pub type Fault = too_few_nodes | no_such_edge(Int) | closes_loop(Int) | unreached(Int)

pub fn first_fault(graph: Graph, list: [Int]) -> Fault? {
  if graph.node_count < 2 { return :too_few_nodes }
  for number in list {
    if graph.edges.get(number) is none { return :no_such_edge(number) }
  }

  chosen = list.map(number => Size(number))
  for at, edge in chosen {
    if not has_no_loop(graph, chosen[..at + 1]) { return :closes_loop(edge) }
  }

  // A node isn't joined to node 0 if an edge between them would close no loop.
  for node in 0..graph.node_count {
    linked = Graph(graph.node_count, graph.edges + [(0, node)])
    if has_no_loop(linked, chosen + [graph.edges.size]) { return :unreached(node) }
  }

  none
}

// The graph with all but some of its edges.
pub fn remainder(graph: Graph, taken: [Size]) -> Graph {
  numbers = List<Size>.filled_by(graph.edges.size, edge => edge)
  subgraph(graph, numbers.filter(edge => not taken.has(edge)))
}

// An edge between each two of the nodes `from..to`.
pub fn clique(from: Int, to: Int) -> List<Edge> {
  var edges = List<Edge>()
  for a in from..to {
    for b in a + 1..to { edges.push((a, b)) }
  }

  edges
}
