// Large graphs, of shapes that are hard for the search in different ways. A `Shape` only needs a
// size, and the functions at the end let a script choose the proportions too. Graphs whose nodes
// have positions are in maps.stet.

import forests { Edge, Graph }
import random

pub type Shape =
  | sparse
  | dense
  | scattered
  | hubs
  | clique
  | torus
  | mesh
  | cables
  | strip
  | cliques
  | bundles
  | triangle
  | trunks

// A graph of some shape, with about `size` edges.
pub fn Shape.graph(self, size: Int) -> Graph { graph_of(edges_of(self, size)) }

fn edges_of(shape: Shape, size: Int) -> List<Edge> {
  match shape {
    :sparse => ring_with_chords(size / 4, size)
    :dense => ring_with_chords(size.isqrt() * 4, size)
    :scattered => scattered(size / 10, size, 1)
    :hubs => hubs(size / 5, 5)
    :clique => all_pairs(0, (size * 2).isqrt())
    :torus => torus((size / 2).isqrt())
    :mesh => mesh((size / 3).isqrt())
    :cables => bundled(mesh((size / 21).isqrt()), 7)
    :strip => strip(size / 3, 3)
    :cliques => chain_of_cliques(size)
    :bundles => bundles(size / 2)
    :triangle => bundled([(0, 1), (1, 2), (0, 2)], size / 3)
    :trunks => trunks(40, size)
  }
}

type Family = scattered | hubs | strip | mesh | fabric

// A shuffled graph with about `size` edges, and its description. Its family, its density and its
// number of parallel edges are all drawn.
pub fn draw(edit rng: random.Rng, size: Int) -> (Text, Graph) {
  family = Family.all[rng.below(Family.all.size)]
  degree = rng.between(2, 4) * rng.between(1, 5)
  copies = if rng.chance(0.5) { 1 } else { rng.between(2, 12) }
  pair_count = size / copies
  node_count = pair_count / degree
  pairs = match family {
    :scattered => scattered(node_count, pair_count, u64(rng.below(1_000)))
    :hubs => hubs(node_count, degree)
    :strip => strip(node_count, degree)
    :mesh => mesh((pair_count / 3).isqrt())
    // The budget was set with the spine as each edge's first end.
    :fabric => fabric(degree * 5, node_count / 5).edges.map(((leaf, spine)) => (spine, leaf))
  }

  graph = shuffled(graph_of(bundled(pairs, copies)))
  ("{family.name} of {graph.node_count} nodes, in bundles of {copies}", graph)
}

fn bundled(pairs: [Edge], copies: Int) -> List<Edge> {
  pairs.flat_map(pair => List.filled(copies, pair))
}

fn ring_with_chords(node_count: Int, size: Int) -> List<Edge> {
  var rng = random.new(1)
  List.filled_by(size, edge => {
    a = edge % node_count
    step = if edge < node_count { 1 } else { rng.between(1, node_count - 1) }
    (a, (a + step) % node_count)
  })
}

fn scattered(node_count: Int, size: Int, seed: u64) -> List<Edge> {
  var rng = random.new(seed)
  drawn_pairs(edit rng, node_count, size)
}

// Each edge joins two nodes at random, so some nodes have far fewer edges than others.
fn drawn_pairs(edit rng: random.Rng, node_count: Int, size: Int) -> List<Edge> {
  List.filled_by(size, _ => {
    a = rng.below(node_count)
    (a, (a + rng.between(1, node_count - 1)) % node_count)
  })
}

// Each new node joins earlier ones, and favors those that already have many edges.
fn hubs(node_count: Int, degree: Int) -> List<Edge> {
  var rng = random.new(1), edges: List<Edge> = [(0, 1)]
  for node in 2..node_count {
    known = edges.size
    for _ in 0..rng.between(2, degree * 2 - 2) {
      (a, b) = edges[rng.below(known)]
      edges.push((if rng.chance(0.5) { a } else { b }, node))
    }
  }

  edges
}

fn all_pairs(from: Int, to: Int) -> List<Edge> {
  var edges = List<Edge>()
  for a in from..to {
    for b in a + 1..to { edges.push((a, b)) }
  }

  edges
}

// A grid whose sides wrap around. It has two trees, with only two edges to spare.
fn torus(side: Int) -> List<Edge> {
  var edges = List<Edge>()
  for row in 0..side {
    for column in 0..side {
      edges.push((row * side + column, row * side + (column + 1) % side))
      edges.push((row * side + column, (row + 1) % side * side + column))
    }
  }

  edges
}

// A grid of triangles, which nearly fills three layers.
fn mesh(side: Int) -> List<Edge> {
  var edges = List<Edge>()
  for node in 0..side * side {
    has_right = node % side < side - 1
    has_below = node / side < side - 1
    if has_right { edges.push((node, node + 1)) }
    if has_below { edges.push((node, node + side)) }
    if has_right and has_below { edges.push((node, node + side + 1)) }
  }

  edges
}

// Each node joins the few before it, so every tree is deep.
fn strip(node_count: Int, width: Int) -> List<Edge> {
  var edges = List<Edge>()
  for b in 0..node_count {
    for a in max(b - width, 0)..b { edges.push((a, b)) }
  }

  edges
}

// Ever larger cliques, each joined to the last by a few edges, so the first guess is far off.
fn chain_of_cliques(size: Int) -> List<Edge> {
  var edges = all_pairs(0, 8), start = 8, width = 9
  while edges.size < size {
    edges.append(all_pairs(start, start + width))
    for offset in 0..3 { edges.push((start - 1 - offset, start + offset)) }
    start += width
    width += 1
  }

  edges
}

// A long path, with as many parallel edges at one end, which makes for many nodes and many layers.
fn bundles(length: Int) -> List<Edge> { strip(length, 1) + List.filled(length, (0, 1)) }

// A ring of a few nodes with some chords, where each pair has its own large number of edges.
fn trunks(node_count: Int, size: Int) -> List<Edge> {
  var rng = random.new(3)
  pairs = ring_with_chords(node_count, node_count * 2)
  pairs.flat_map(pair => List.filled(rng.between(1, size / node_count), pair))
}

fn graph_of(edges: [Edge]) -> Graph {
  Graph(edges.map(((a, b)) => max(a, b) + 1).max() else 0, edges)
}

// The same graph, with its nodes renumbered, and its edges and their ends in another order.
pub fn shuffled(graph: Graph) -> Graph {
  var rng = random.new(2), names = List.filled_by(graph.node_count, node => node)
  rng.shuffle(edit names)
  var edges = graph.edges.map(((a, b)) => {
    if rng.chance(0.5) { (names[a], names[b]) } else { (names[b], names[a]) }
  })

  rng.shuffle(edit edges)
  Graph(graph.node_count, edges)
}

// Graphs of chosen proportions

pub fn clique(node_count: Size) -> Graph { Graph(node_count, all_pairs(0, node_count)) }

// Each leaf in turn is joined to every spine.
pub fn fabric(spine_count: Int, leaf_count: Int) -> Graph {
  edges = List<Edge>.filled_by(spine_count * leaf_count, at => {
    (spine_count + at / spine_count, at % spine_count)
  })

  Graph(spine_count + leaf_count, edges)
}

// A line of nodes, each with about `width` edges to the five before it.
pub fn trunk_line(node_count: Size, width: Int) -> Graph {
  var edges = List<Edge>()
  for node in 1..node_count {
    for at in 0..width - node / 4 { edges.push((node, node - 1 - at % min(node, 5))) }
  }

  Graph(node_count, edges)
}

// Each node after the first has `degree` edges to drawn earlier nodes.
pub fn grown_trunks(edit rng: random.Rng, node_count: Size, degree: Int) -> Graph {
  edges = List<Edge>.filled_by((node_count - 1) * degree, at => {
    (1 + at / degree, rng.below(1 + at / degree))
  })

  Graph(node_count, edges)
}

// The same, but with no parallel edges once there are enough earlier nodes.
pub fn grown(edit rng: random.Rng, node_count: Size, degree: Int) -> Graph {
  var edges = List<Edge>()
  for node in 1..node_count {
    start = edges.size
    while edges.size < start + degree {
      edge = (node, rng.below(node))
      if node < degree or not edges[start..].has(edge) { edges.push(edge) }
    }
  }

  Graph(node_count, edges)
}

// A ring, and then chords between drawn pairs, so some nodes have no chord.
pub fn uneven_ring(edit rng: random.Rng, node_count: Size, chord_count: Size) -> Graph {
  ring = List<Edge>.filled_by(node_count, node => (node, (node + 1) % node_count))
  Graph(node_count, ring + drawn_pairs(edit rng, node_count, chord_count))
}
