// Fails if a search takes several times as long as README.md says, at a million edges. It takes
// some minutes, so the gate doesn't run it:
//
//     stet build slow/million.stet -o tmp/million && tmp/million

import random
import ../bench/budget { Budget, MapBudget, Timer }
import ../bench/prices { Pricing }
import ../bench/shapes { Shape }

const budgets: List<Budget> = [
  Budget { shape: :clique, time: 700ms },
  Budget { shape: :triangle, time: 700ms },
  Budget { shape: :mesh, time: 2s },
  Budget { shape: :scattered, time: 1s },
  Budget { shape: :sparse, time: 2s },
  Budget { shape: :torus, time: 10s },
  Budget { shape: :hubs, time: 2s },
  Budget { shape: :cables, time: 12s },
]

const map_budgets: List<MapBudget> = [
  MapBudget { layout: :country, time: 1s },
  MapBudget { layout: :far_links, time: 900ms },
  MapBudget { layout: :grid, time: 1s },
  MapBudget { layout: :coast, time: 1s },
  MapBudget { layout: :ring_road, time: 800ms },
  MapBudget { layout: :towns, time: 3s },
  MapBudget { layout: :line, time: 800ms },
]

fn main() -> u8 {
  var rng = random.new(1), timer = Timer()
  line = shapes.trunk_line(200, 5_000)
  grown = shapes.grown(edit rng, 333_334, 3)

  timer.time_shapes(1_000_000, budgets)
  timer.time_maps(100_000, map_budgets)
  timer.time_searches("grown trunks", shapes.grown_trunks(edit rng, 900, 1_111), 1s)
  timer.time_searches("trunk line", line, 6s)
  timer.time_cheapest("grown", Pricing.falling.plan(grown), 3, 1s)
  timer.time_cheapest("even chords", Pricing.drawn.plan(Shape.sparse.graph(1_000_000)), 3, 2s)
  timer.time_cheapest("clique", Pricing.by_ends.plan(shapes.clique(1_414)), 707, 2s)
  timer.time_cheapest("trunk line", Pricing.falling.plan(line), 4_951, 7s)
  timer.exit_code()
}
