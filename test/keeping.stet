// Fails if keeping a tree takes several times as long as README.md says, at 100,000 edges, or if a
// known answer changes.

import forests
import ../bench/budget { Timer }
import ../bench/known { expect_known }
import ../bench/maps { Layout }
import ../bench/prices { Pricing }
import ../bench/service
import ../bench/shapes { Shape }

fn check_line() {
  graph = Pricing.equal.plan_map(:line, 10_000).graph
  path = List
    .filled_by(graph.edges.size, edge => edge)
    .filter(edge => graph.edges[edge].1 - graph.edges[edge].0 == 1)

  trees = forests.pack_trees_keeping(graph, path.reversed()).trees
  expect_known("the line's edges", graph.edges.size, 99_945)
  expect_known("the line's trees", trees.size, 9)
  if trees[0].map(edge => Int(edge)) != path { panic("the line's path wasn't kept") }
}

fn main() -> u8 {
  check_line()

  var timer = Timer()
  for shape in Shape.all {
    time = if shape is :cables { 700ms } else { 150ms }
    service.time_keeping(edit timer, shape.name, shape.graph(100_000), time)
  }

  for (layout, time) in [(Layout.line, 50ms), (Layout.country, 2500ms)] {
    graph = Pricing.equal.plan_map(layout, 10_000).graph
    service.time_keeping(edit timer, layout.name, graph, time)
  }

  timer.exit_code()
}
