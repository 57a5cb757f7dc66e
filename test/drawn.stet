// Fails if a search is slow on any of many drawn graphs. test/speed.stet only times the shapes that
// someone thought of, each at one density.

import random
import ../bench/budget
import ../bench/shapes

fn main() -> u8 {
  var rng = random.new(1), has_passed = true
  for _ in 0..40 {
    (name, graph) = shapes.draw(edit rng, 100_000)
    if not budget.are_both_in_time(name, graph, 400ms) { has_passed = false }
  }

  if has_passed { 0 } else { 1 }
}
