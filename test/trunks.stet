// Fails if heavy trunks make packing, layering or keeping a tree slow, or if a known answer
// changes.

import forests { Graph }
import random
import ../bench/budget
import ../bench/shapes

fn is_short_line_in_time() -> Bool {
  graph = shapes.trunk_line(98, 1_040)
  firsts = List
    .filled_by(graph.edges.size, edge => edge)
    .filter(edge => edge == 0 or graph.edges[edge].0 != graph.edges[edge - 1].0)

  keeps = budget.is_in_time("the short line, keeping", 400ms, () => {
    trees = forests.pack_trees_keeping(graph, firsts).trees
    if trees.size != 1_016 or trees[0].map(edge => Int(edge)) != firsts {
      panic("a known answer changed")
    }
  })

  layers_in_time("the short line", graph, 1_040, 200ms) and keeps
}

fn is_wide_line_in_time() -> Bool {
  graph = shapes.trunk_line(81, 5_010)
  budget.is_in_time("the wide line, packing", 2s, () => {
    if forests.pack_trees(graph).trees.size != 4_990 { panic("a known answer changed") }
  })
}

fn layers_in_time(name: Str, graph: Graph, layer_count: Int, time: Duration) -> Bool {
  budget.is_in_time("{name}, layering", time, () => {
    if forests.split_into_layers(graph).layers.size != layer_count {
      panic("a known answer changed")
    }
  })
}

// Graphs of one size should take about as long as each other, whether they have many nodes with
// light trunks or a few with heavy ones. These have about 150,000 edges.
fn are_drawn_widths_in_time(edit rng: random.Rng) -> Bool {
  var has_passed = true
  for least in [500, 1_000, 2_000, 4_000, 8_000] {
    width = rng.between(least, 2 * least)
    node_count = Size(150_000 / width)
    families = [
      ("line", shapes.trunk_line(node_count, width)),
      ("grown", shapes.grown_trunks(edit rng, node_count, width)),
    ]

    for (family, graph) in families {
      name = "{family} of width {width}"
      in_order = budget.are_both_in_time(name, graph, 400ms)
      shuffled = budget.are_both_in_time("{name}, shuffled", shapes.shuffled(graph), 400ms)
      has_passed = has_passed and in_order and shuffled
    }
  }

  has_passed
}

fn main() -> u8 {
  var rng = random.new(1)
  results = [
    is_short_line_in_time(),
    is_wide_line_in_time(),
    layers_in_time("900 grown nodes", shapes.grown_trunks(edit rng, 900, 1_111), 1_111, 1s),
    are_drawn_widths_in_time(edit rng),
  ]

  if results.has(false) { 1 } else { 0 }
}
