// Fails if a search takes several times as long as README.md says, at a million edges. It takes
// some minutes, so the gate doesn't run it:
//
//     stet build slow/million.stet -o tmp/million && tmp/million

import ../bench/budget { Budget }

const budgets: List<Budget> = [
  Budget { shape: :clique, time: 700ms },
  Budget { shape: :triangle, time: 700ms },
  Budget { shape: :mesh, time: 2s },
  Budget { shape: :scattered, time: 2s },
  Budget { shape: :sparse, time: 8s },
  Budget { shape: :torus, time: 12s },
  Budget { shape: :hubs, time: 20s },
  Budget { shape: :cables, time: 45s },
]

fn main() -> u8 {
  if budget.check(1_000_000, budgets) { 0 } else { 1 }
}
