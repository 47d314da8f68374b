// Makes a pool from generated steps, for the tests that need any session at all.

import draws { Digits, Headroom, Pool, Request }
import random

pub type Step = feed(u32, List<u32>) | range(Int, Int) | choice(List<u32>) | flip(u16, u16)

pub fn after(headroom: Headroom, steps: [Step]) -> Pool {
  var pool = Pool.new(headroom)
  for step in steps {
    request = match step {
      :feed(extra, values) => {
        base = Int(extra) + 2
        pool.feed(Digits.of(base, values.map(value => Int(value) % base)))
        continue
      }
      :range(a, b) => Request.range(min(a, b), max(a, b))
      :choice(weights) => Request.choice(weights.map(weight => Int(weight)) + [1])
      :flip(heads, tails) => Request.flip(heads, max(Int(heads) + tails, 1))
    }

    _ = pool.draw(request) catch _ { continue }  // A session goes on after it's asked for more.
  }

  pool
}

// Generated sessions are short, and their numbers are often too large for a draw to be attempted.
pub fn many_small_steps() -> List<Step> {
  var rng = random.new(1)
  List.filled_by(1500, _ => {
    (a, b, c) = (u16(rng.below(20)), u16(rng.below(20)), u16(rng.below(20)))
    match rng.below(5) {
      0 => Step.range(Int(a) - 12, Int(b) - 12)
      1 => Step.choice([a, b, c])
      2 => Step.flip(a, b)
      else => Step.feed(a, [b])
    }
  })
}
