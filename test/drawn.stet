// Fails if a search is slow on any of many drawn graphs. test/speed.stet only times the shapes that
// someone thought of, each at one density.

import random
import ../bench/budget { Timer }
import ../bench/shapes

fn main() -> u8 {
  var rng = random.new(1), timer = Timer()
  for _ in 0..40 {
    (name, graph) = shapes.draw(edit rng, 100_000)
    timer.time_searches(name, graph, 400ms)
  }

  timer.exit_code()
}
