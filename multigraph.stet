// The undirected graph that the user supplies.

// The search stores node and edge numbers in 32 bits, and needs room for both ends of each edge.
pub const max_count = 1 << 30

// The two nodes that an edge joins, in either order.
pub type Edge = (Int, Int)

// Nodes are numbered from 0, and an edge's number is its index in `edges`.
pub type Graph { pub readonly node_count: Size, pub readonly edges: List<Edge> }
  claim @node_count <= max_count and @edges.size <= max_count
  claim every edge in @edges { has_ends_below(edge, @node_count) }

pub data NoSuchNode { edge: Size, node: Int }

NoSuchNode is Shown {
  fn text(self) -> Text {
    "edge {@edge} ends at node {@node}, which isn't in the graph"
  }
}

// A caller gave a number that isn't an edge's, in a kept tree or among the required edges.
pub data NoSuchEdge { edge: Int }

NoSuchEdge is Shown {
  fn text(self) -> Text { "edge {@edge} isn't in the graph" }
}

pub data TooLarge {}

TooLarge is Shown {
  fn text(self) -> Text {
    "a graph can have at most {max_count} nodes, and as many edges"
  }
}

pub spec fn has_ends_below(edge: Edge, node_count: Int) -> Bool {
  0 <= edge.0 < node_count and 0 <= edge.1 < node_count
}

// Makes a graph with the nodes `0..node_count`. Any number of edges may join the same two nodes.
pub fn Graph.new(node_count: Size, edges: [Edge]) -> Graph fails NoSuchNode | TooLarge {
  claim if succeeds { result.node_count == node_count and result.edges == edges }
  claim succeeds
    == (node_count <= max_count
      and edges.size <= max_count
      and every edge in edges { has_ends_below(edge, node_count) })

  claim (fails TooLarge) == (node_count > max_count or edges.size > max_count)

  // A failure names the first edge at fault, and an end of it that isn't in the graph.
  claim if fails NoSuchNode { edge, node } {
    edges.get(edge) is some((a, b))
      and (node == a or node == b)
      and not 0 <= node < node_count
      and every earlier in edges[..edge] { has_ends_below(earlier, node_count) }
  }

  claim never panics
  claim terminates

  if node_count > max_count or edges.size > max_count { fail TooLarge {} }
  for edge, (a, b) in edges {
    if not 0 <= a < node_count { fail NoSuchNode { edge, node: a } }
    if not 0 <= b < node_count { fail NoSuchNode { edge, node: b } }
  }

  Graph { node_count, edges: copy edges }
}

pub spec fn leads_from(edge: Edge, node: Int) -> Bool { (edge.0 == node) != (edge.1 == node) }

// The number of edges that join a node to other nodes.
pub spec fn degree(edges: [Edge], node: Int) -> Int { edges.count(edge => leads_from(edge, node)) }

pub fn Graph.degrees(self) -> List<Size> {
  claim result.size == @node_count and result.sum() <= 2 * @edges.size
  claim every node in 0..@node_count { result[node] == degree(@edges, node) }
  claim never panics

  var degrees = List<Size>.filled(@node_count, 0)
  for at, (a, b) in @edges {
    invariant degrees.size == @node_count and degrees.sum() <= 2 * at
    invariant every node in 0..@node_count { degrees[node] == degree(@edges[..at], node) }

    if a == b { continue }
    degrees[a] += 1
    degrees[b] += 1
  }

  degrees
}

pub spec fn is_without(rest: Graph, graph: Graph, numbers: [Size]) -> Bool {
  rest.node_count == graph.node_count
    and rest.edges.size == graph.edges.size
    and every number, edge in rest.edges {
      edge == if numbers.has(number) { (0, 0) } else { graph.edges[number] }
    }
}

// The graph with some edges made into self-loops, which no tree uses. The rest keep their numbers.
pub fn without(graph: Graph, numbers: [Size]) -> Graph {
  proved require graph.node_count > 0, every number in numbers { number < graph.edges.size }
  claim is_without(result, graph, numbers)
  claim never panics

  var edges = graph.edges
  for number in numbers { edges[number] = (0, 0) }

  Graph { node_count: graph.node_count, edges }
}
