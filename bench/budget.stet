// Holds the searches to the times that README.md gives.

import forests { Graph }
import random
import unix
import ./maps { Layout }
import ./prices
import ./shapes { Shape }

// The time that the slower call takes on a graph of some shape.
pub data Budget { shape: Shape, time: Duration }

// The time that three cheapest trees take on a map of some layout, at its slowest pricing.
pub data MapBudget { layout: Layout, time: Duration }

// How many times its budget a call may take. The slips that matter cost far more than this.
const margin = 5

// What `yardstick` takes on the machine where the budgets were measured.
const usual_yardstick = 17ms

// Times both searches on each shape, with its edges in order and then shuffled, and returns whether
// they all kept to their budgets.
pub fn check(size: Int, budgets: [Budget]) -> Bool {
  var has_passed = true
  for budget in budgets {
    graph = budget.shape.graph(size)
    in_order = are_both_in_time(budget.shape.name, graph, budget.time)
    shuffled =
      are_both_in_time("{budget.shape.name}, shuffled", shapes.shuffled(graph), budget.time)
    has_passed = has_passed and in_order and shuffled
  }

  has_passed
}

// Times three cheapest trees on each layout with every pricing, and returns whether they all kept
// to their budgets.
pub fn check_maps(site_count: Int, budgets: [MapBudget]) -> Bool {
  var has_passed = true
  for MapBudget { layout, time } in budgets {
    for pricing in prices.for_maps {
      plan = pricing.plan_map(layout, site_count)
      in_time = is_in_time("{layout.name}, {pricing.name}", time, () => {
        _ = forests.cheapest_trees(plan.graph, plan.costs, 3)
      })

      has_passed = has_passed and in_time
    }
  }

  has_passed
}

pub fn are_both_in_time(name: Str, graph: Graph, budget: Duration) -> Bool {
  packs = is_in_time("{name}, packing", budget, () => { _ = forests.pack_trees(graph) })
  layers = is_in_time("{name}, layering", budget, () => { _ = forests.split_into_layers(graph) })
  packs and layers
}

// A slow run is tried once more, in case something else on the machine got in its way.
pub fn is_in_time<E>(name: Str, budget: Duration, work: fn() fails E) -> Bool {
  for _ in 0..2 {
    slowness = max(100, 100 * cpu_time(() => yardstick()).ms() / usual_yardstick.ms())
    limit = budget * margin * slowness / 100
    time = cpu_time(() => work())
    Console.print("{name}: {time.ms()} ms, of {limit.ms()} ms allowed")
    if time <= limit { return true }
  }

  Log.line("too slow: {name}")
  false
}

// A fixed job that uses none of the package, so that a slower machine gets more time.
fn yardstick() {
  var numbers = List.filled_by(1_000_000, number => number), rng = random.new(1)
  rng.shuffle(edit numbers)
  numbers.sort()
  if numbers[0] != 0 { panic("the numbers were sorted") }
}

// Unlike the time on a clock, this leaves out any wait for a busy processor.
pub fn cpu_time<E>(work: fn() fails E) -> Duration {
  start = unix.Process.read_clock(:thread)
  work()
  Duration.from_ms((unix.Process.read_clock(:thread) - start) / 1_000_000)
}
