// Runs both searches on graphs that are too large for the tests. The package confirms every answer
// before it returns it, so a search that goes wrong ends this script with a panic.

import forests { Edge, Graph }
import random
import ../bench/known { expect_known }
import ../bench/shapes { Shape, shuffled }

// A graph whose best numbers are known.
data Known { shape: Shape, tree_count: Int, layer_count: Int }

const size = 50_000

const known_counts: List<Known> = [
  Known { shape: :clique, tree_count: 158, layer_count: 158 },
  Known { shape: :torus, tree_count: 2, layer_count: 3 },
  Known { shape: :mesh, tree_count: 2, layer_count: 3 },
  Known { shape: :strip, tree_count: 2, layer_count: 3 },
  Known { shape: :bundles, tree_count: 1, layer_count: 25_001 },
  Known { shape: :triangle, tree_count: 24_999, layer_count: 24_999 },
]

fn counts(graph: Graph) -> (Size, Size) {
  (forests.pack_trees(graph).trees.size, forests.split_into_layers(graph).layers.size)
}

// Overlapping patches of different densities, which make clumps form inside one another.
fn patchy_graph(edit rng: random.Rng) -> Graph {
  node_count = rng.between(2, 120)
  var edges = List<Edge>()
  for patch in 0..rng.between(1, 12) {
    width = if patch == 0 { node_count } else { rng.between(2, node_count) }
    start = rng.between(0, node_count - width)
    for _ in 0..rng.below(width * 6) {
      a = rng.below(width)
      edges.push((start + a, start + (a + rng.between(1, width - 1)) % width))
    }
  }

  Graph(node_count, edges)
}

fn main() {
  for shape in Shape.all {
    graph = shape.graph(size)
    found = counts(graph)
    if counts(shuffled(graph)) != found { panic("renumbering {shape.name} changed its answers") }
    if known_counts.first_where(each => each.shape == shape) is some(expected) {
      expect_known("the trees of {shape.name}", found.0, expected.tree_count)
      expect_known("the layers of {shape.name}", found.1, expected.layer_count)
    }

    Console.print("{shape.name}: {found}")
  }

  var rng = random.new(1)
  for _ in 0..2_000 { _ = counts(patchy_graph(edit rng)) }
}
