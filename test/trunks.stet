// Fails if heavy trunks make packing, layering or keeping a tree slow, or if a known answer
// changes.

import forests { Graph }
import random
import ../bench/budget { Timer }
import ../bench/known { expect_known }
import ../bench/shapes

fn time_short_line(edit timer: Timer) {
  graph = shapes.trunk_line(98, 1_040)
  firsts = List
    .filled_by(graph.edges.size, edge => edge)
    .filter(edge => edge == 0 or graph.edges[edge].0 != graph.edges[edge - 1].0)

  timer.time("the short line, keeping", 400ms, () => {
    trees = forests.pack_trees_keeping(graph, firsts).trees
    expect_known("the trees of the short line", trees.size, 1_016)
    if trees[0].map(edge => Int(edge)) != firsts { panic("the short line's tree wasn't kept") }
  })

  time_layering(edit timer, "the short line", graph, 1_040, 200ms)
}

fn time_wide_line(edit timer: Timer) {
  graph = shapes.trunk_line(81, 5_010)
  timer.time("the wide line, packing", 2s, () => {
    expect_known("the trees of the wide line", forests.pack_trees(graph).trees.size, 4_990)
  })
}

fn time_layering(edit timer: Timer, name: Str, graph: Graph, layer_count: Int, time: Duration) {
  timer.time("{name}, layering", time, () => {
    expect_known("the layers of {name}", forests.split_into_layers(graph).layers.size, layer_count)
  })
}

// Graphs of one size should take about as long as each other, whether they have many nodes with
// light trunks or a few with heavy ones. These have about 150,000 edges.
fn time_drawn_widths(edit timer: Timer, edit rng: random.Rng) {
  for least in [500, 1_000, 2_000, 4_000, 8_000] {
    width = rng.between(least, 2 * least)
    node_count = Size(150_000 / width)
    families = [
      ("line", shapes.trunk_line(node_count, width)),
      ("grown", shapes.grown_trunks(edit rng, node_count, width)),
    ]

    for (family, graph) in families {
      timer.time_both_orders("{family} of width {width}", graph, 400ms)
    }
  }
}

fn main() -> u8 {
  var rng = random.new(1), timer = Timer()
  time_short_line(edit timer)
  time_wide_line(edit timer)
  time_layering(edit timer, "900 grown nodes", shapes.grown_trunks(edit rng, 900, 1_111), 1_111, 1s)
  time_drawn_widths(edit timer, edit rng)
  timer.exit_code()
}
