// Fails if keeping a tree takes several times as long as README.md says, at 100,000 edges, or if a
// known answer changes.

import forests
import ../bench/maps { Layout }
import ../bench/prices { Pricing }
import ../bench/service
import ../bench/shapes { Shape }

fn check_line() {
  graph = Pricing.equal.plan_map(:line, 10_000).graph
  path = List
    .filled_by(graph.edges.size, edge => edge)
    .filter(edge => graph.edges[edge].1 - graph.edges[edge].0 == 1)

  trees = forests.pack_trees_keeping(graph, path.reversed()).trees
  if graph.edges.size != 99_945 or trees.size != 9 or trees[0].map(edge => Int(edge)) != path {
    panic("a known answer changed")
  }
}

fn main() -> u8 {
  check_line()
  on_shapes = Shape.all.map(shape => {
    time = if shape is :cables { 700ms } else { 150ms }
    service.are_kept_in_time(shape.name, shape.graph(100_000), time)
  })

  on_maps = [(Layout.line, 50ms), (Layout.country, 2500ms)].map(((layout, time)) => {
    service.are_kept_in_time(layout.name, Pricing.equal.plan_map(layout, 10_000).graph, time)
  })

  if on_shapes.has(false) or on_maps.has(false) { 1 } else { 0 }
}
