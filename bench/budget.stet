// Holds the searches to the times that README.md gives. A script makes one Timer, times its calls
// with it, and returns its exit code.

import forests { Graph, Partition, TooFewEdges }
import random
import unix
import ../demo/confirm { confirms }
import ./known { expect_known }
import ./maps { Layout }
import ./prices { Plan }
import ./shapes { Shape }

// The time that the slower call takes on a graph of some shape.
pub data Budget { shape: Shape, time: Duration }

// The time that three cheapest trees take on a map of some layout, at its slowest pricing.
pub data MapBudget { layout: Layout, time: Duration }

// How many times its budget a call may take. The slips that matter cost far more than this.
const margin = 5

// What `yardstick` takes on the machine where the budgets were measured.
const usual_yardstick = 17ms

// Remembers whether any call went over its budget, so that a script can go on to time the rest.
pub type Timer { has_overrun: Bool = false }

pub fn Timer.new() -> Timer { Timer {} }

pub fn Timer.exit_code(self) -> u8 {
  if @has_overrun { 1 } else { 0 }
}

// A slow run is tried once more, in case something else on the machine got in its way.
pub fn Timer.time<E>(edit self, name: Str, budget: Duration, work: fn() fails E) {
  for _ in 0..2 {
    slowness = max(100, 100 * cpu_time(() => yardstick()).ms() / usual_yardstick.ms())
    limit = budget * margin * slowness / 100
    time = cpu_time(() => work())
    Console.print("{name}: {time.ms()} ms, of {limit.ms()} ms allowed")
    if time <= limit { return }
  }

  Log.line("too slow: {name}")
  @has_overrun = true
}

// Packing and layering each get the whole budget.
pub fn Timer.time_searches(edit self, name: Str, graph: Graph, budget: Duration) {
  @time("{name}, packing", budget, () => { _ = forests.pack_trees(graph) })
  @time("{name}, layering", budget, () => { _ = forests.split_into_layers(graph) })
}

// Times both searches with the graph's edges in order, and then shuffled.
pub fn Timer.time_both_orders(edit self, name: Str, graph: Graph, budget: Duration) {
  @time_searches(name, graph, budget)
  @time_searches("{name}, shuffled", shapes.shuffled(graph), budget)
}

pub fn Timer.time_shapes(edit self, size: Int, budgets: [Budget]) {
  for Budget { shape, time } in budgets { @time_both_orders(shape.name, shape.graph(size), time) }
}

// Times finding the cheapest trees and confirming their groups, so any total will do if none is
// known.
pub fn Timer.time_cheapest(
  edit self,
  name: Str,
  plan: Plan,
  tree_count: Int,
  budget: Duration,
  total: Int? = none,
) {
  label = "{name}, {tree_count} trees"
  @time(label, budget, () => {
    found = forests.cheapest_trees(plan.graph, plan.costs, tree_count)
    if not confirms(plan.graph, plan.costs, [], found) { panic("{label}: the groups show nothing") }
    if total is some(known) {
      expect_known("the total for {label}", found.total_cost, known)
    }
  })
}

// Times three cheapest trees on each layout, with every pricing.
pub fn Timer.time_maps(edit self, site_count: Int, budgets: [MapBudget]) {
  for MapBudget { layout, time } in budgets {
    for pricing in prices.for_maps {
      @time_cheapest("{layout.name}, {pricing.name}", pricing.plan_map(layout, site_count), 3, time)
    }
  }
}

// Times being refused the cheapest trees for too few edges, and confirming the partition.
pub fn Timer.time_shortage(
  edit self,
  name: Str,
  plan: Plan,
  tree_count: Int,
  budget: Duration,
  required: [Int] = [],
) {
  Plan { graph, costs } = plan
  label = "{name}, {tree_count} trees"
  @time(label, budget, () => {
    _ = forests.cheapest_trees(graph, costs, tree_count, required) catch TooFewEdges { partition } {
      if is_too_sparse(graph, partition, tree_count) { return }
      panic("{label}: the partition shows nothing")
    }

    panic("{label}: there are too few edges, but it wasn't refused")
  })
}

fn is_too_sparse(graph: Graph, partition: Partition, tree_count: Int) -> Bool {
  part_of = partition.part_of
  needed = i128(tree_count) * (Set.of(part_of).size - 1)
  graph.edges.count(((a, b)) => part_of[a] != part_of[b]) < needed
}

// A fixed job that uses none of the package, so that a slower machine gets more time.
fn yardstick() {
  var numbers = List.filled_by(1_000_000, number => number), rng = random.new(1)
  rng.shuffle(edit numbers)
  numbers.sort()
  if numbers[0] != 0 { panic("the numbers were sorted") }
}

// Unlike the time on a clock, this leaves out any wait for a busy processor.
pub fn cpu_time<E>(work: fn() fails E) -> Duration {
  start = unix.Process.read_clock(:thread)
  work()
  Duration.from_ms((unix.Process.read_clock(:thread) - start) / 1_000_000)
}
