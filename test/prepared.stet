// A pool looks up each choice that it's asked for. That mustn't read a prepared request's weights.

import draws { Digits, Pool, Request }
import random
import ./support/usage { cpu_time }

fn time_to_draw(request: Request) -> Duration {
  var rng = random.new(1), pool = Pool.new()
  pool.feed(Digits.of(256, List.filled_by(200_000, _ => rng.below(256))))
  start = cpu_time()
  for _ in 0..50_000 { _ = pool.draw(request) }
  cpu_time() - start
}

fn main() {
  short = time_to_draw(Request.choice(List.filled(10, 1)))
  long = time_to_draw(Request.choice(List.filled(1_000_000, 1)))

  // Reading them would take about a thousand times as long.
  Console.print("{short} for 10 weights, and {long} for a million")
  if long > short * 50 { panic("a draw's time grows with its weights") }
}
