// Draws from a million dice, as README.md says that a pool can, and replays the transcript.

import draws { Digits, Pool }
import random

fn main() {
  var rng = random.new(1), pool = Pool.new()
  pool.feed(Digits.of(6, List.filled_by(1_000_000, _ => rng.below(6))))
  loop {
    _ = pool.range(1, 20) catch _ { break }
  }

  // They hold 598,104.0 rolls' worth of bits.
  results = pool.results()
  if not 598_090 <= results.size <= 598_104 { panic("the dice gave the wrong number of rolls") }

  figures = pool.figures()
  unexplained = figures.bits_fed - figures.bits_delivered - figures.bits_lost - figures.bits_left
  if unexplained.abs() > 0.001 { panic("the figures don't balance") }
  if draws.replay(pool.transcript()).results() != results { panic("the replay differs") }
}
