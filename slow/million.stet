// Fails if a search takes several times as long as README.md says, at a million edges. It takes
// some minutes, so the gate doesn't run it:
//
//     stet build slow/million.stet -o tmp/million && tmp/million

import ../bench/budget { Budget, MapBudget }

const budgets: List<Budget> = [
  Budget { shape: :clique, time: 700ms },
  Budget { shape: :triangle, time: 700ms },
  Budget { shape: :mesh, time: 2s },
  Budget { shape: :scattered, time: 2s },
  Budget { shape: :sparse, time: 8s },
  Budget { shape: :torus, time: 12s },
  Budget { shape: :hubs, time: 20s },
  Budget { shape: :cables, time: 45s },
]

const map_budgets: List<MapBudget> = [
  MapBudget { layout: :country, time: 3500ms },
  MapBudget { layout: :far_links, time: 30s },
  MapBudget { layout: :grid, time: 4s },
  MapBudget { layout: :coast, time: 1s },
  MapBudget { layout: :ring_road, time: 800ms },
  MapBudget { layout: :towns, time: 20s },
  MapBudget { layout: :line, time: 800ms },
]

fn main() -> u8 {
  results = [budget.check(1_000_000, budgets), budget.check_maps(100_000, map_budgets)]
  if results.has(false) { 1 } else { 0 }
}
