// Fails if packing is slow on a graph that one weak spot holds to a few trees. The rest of the
// graph could hold many more, and it would take long to find out just how many.

import forests { Edge, Graph }
import random
import ../bench/budget { Timer }
import ../bench/known { expect_known }
import ../bench/shapes { Shape }

// Two graphs side by side, with a few links between them.
fn linked(edit rng: random.Rng, left: Graph, right: Graph, link_count: Size) -> Graph {
  start = left.node_count
  moved = right.edges.map(((a, b)) => (start + a, start + b))
  links = List<Edge>.filled_by(link_count, _ => {
    (rng.below(start), start + rng.below(right.node_count))
  })

  shapes.shuffled(Graph(start + right.node_count, left.edges + moved + links))
}

fn main() -> u8 {
  var rng = random.new(1), timer = Timer()
  for link_count in [0, 1, 2, 5] {
    mesh = Shape.cables.graph(rng.between(250_000, 300_000))
    others = [
      ("a node", Graph(1, [])),
      ("a clique", Shape.clique.graph(rng.between(100, 2_000))),
      ("another mesh", Shape.cables.graph(rng.between(10_000, 100_000))),
    ]

    for (name, other) in others {
      graph = linked(edit rng, mesh, other, Size(link_count))
      label = "{name} on {link_count} links"

      // Each side has more trees than there are links, so each link makes one tree.
      timer.time(label, 250ms, () => {
        expect_known("the trees of {label}", forests.pack_trees(graph).trees.size, link_count)
      })
    }
  }

  timer.exit_code()
}
