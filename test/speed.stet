// Fails if a search takes several times as long as README.md says, at 100,000 edges.

import ../bench/budget { Budget, Timer }

const budgets: List<Budget> = [
  Budget { shape: :clique, time: 40ms },
  Budget { shape: :triangle, time: 40ms },
  Budget { shape: :mesh, time: 50ms },
  Budget { shape: :scattered, time: 120ms },
  Budget { shape: :sparse, time: 70ms },
  Budget { shape: :torus, time: 140ms },
  Budget { shape: :hubs, time: 70ms },
  Budget { shape: :cables, time: 300ms },

  // README.md doesn't list these.
  Budget { shape: :dense, time: 40ms },
  Budget { shape: :strip, time: 40ms },
  Budget { shape: :bundles, time: 110ms },
  Budget { shape: :cliques, time: 60ms },
  Budget { shape: :trunks, time: 140ms },
]

fn main() -> u8 {
  var timer = Timer()
  timer.time_shapes(100_000, budgets)
  timer.exit_code()
}
