// Chooses a thousand times from 10,000 weights, and checks the memory of that and of its replay.

import draws { Pool }
import ./support/shorthands { pool_with, six_rolls }
import ./support/usage { megabyte, peak_memory }

// Takes turns between two lists of weights. It checks the first three options, and the last.
fn after_choosing(lists: [List<Int>], expected: [Int]) -> Pool {
  var pool = pool_with(six_rolls(1000)), options = List<Int>()
  for turn in 0..1000 { options.push(pool.choose(lists[turn % 2])) }
  if options[..3] + options[999..] != expected { panic("the wrong options were chosen") }
  pool
}

fn main() {
  rising = List.filled_by(10_000, at => at + 1)
  pools = [
    after_choosing([rising, rising], [5926, 9331, 8694, 2903]),
    after_choosing([rising, rising.reversed()], [5926, 6406, 4459, 325]),
  ]

  Console.print("the draws took {peak_memory() / megabyte} MB")
  if peak_memory() >= 100 * megabyte { panic("the draws took too much memory") }

  for pool in pools {
    text = pool.transcript()
    if draws.replay(text).results() != pool.results() { panic("the replay differs") }
    extra = peak_memory() - text.size
    Console.print("a replay took {extra / megabyte} MB beyond its text")
    if extra >= 100 * megabyte { panic("the replay took too much memory") }
  }
}
