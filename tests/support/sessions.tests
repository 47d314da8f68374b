// Makes a pool from generated steps, for the tests that need any session at all.

import draws { Digits, Headroom, Pool, Request }
import random

pub type Step =
  | feed(u32, List<u32>)
  | range(Int, Int)
  | choice(List<u32>)
  | flip(u16, u16)
  | range_raffle(Int, Int)
  | list_raffle(List<u32>)
  | places(u8, u8)  // Which raffle, and how many more places.

pub fn after(headroom: Headroom, steps: [Step]) -> Pool {
  var pool = Pool.new(headroom)
  carry_out(edit pool, steps)
  pool
}

pub fn carry_out(edit pool: Pool, steps: [Step]) {
  for step in steps {
    request = match step {
      :feed(extra, values) => {
        base = Int(extra) + 2
        pool.feed(Digits.of(base, values.map(value => Int(value) % base)))
        continue
      }
      :range(a, b) => Request.range(min(a, b), max(a, b))
      :choice(weights) => Request.choice(weights.map(weight => Int(weight)) + [1])
      :flip(heads, tails) => Request.flip(heads, max(Int(heads) + tails, 1))
      :range_raffle(a, b) => {
        _ = pool.open_raffle(Request.range(min(a, b), max(a, b)))
        continue
      }
      :list_raffle(weights) => {
        _ = pool.open_raffle(Request.choice(weights.map(weight => Int(weight)) + [1]))
        continue
      }
      :places(raffle, more) => {
        if pool.raffle_count() > 0 { draw_more(edit pool, raffle % pool.raffle_count() + 1, more) }
        continue
      }
    }

    _ = pool.draw(request) catch _ { continue }  // A session goes on after it's asked for more.
  }
}

// It stops early if the digits or the entrants run out.
fn draw_more(edit pool: Pool, raffle: Int, more: Int) {
  for _ in 0..more {
    _ = pool.draw_places(raffle, pool.winners(raffle).size + 1) catch _ { return }
  }
}

// Generated sessions are short, and their numbers are often too large for a draw to be attempted.
pub fn many_small_steps() -> List<Step> {
  var rng = random.new(1)
  List.filled_by(1500, _ => {
    (a, b, c) = (u16(rng.below(20)), u16(rng.below(20)), u16(rng.below(20)))
    match rng.below(5) {
      0 => Step.range(Int(a) - 12, Int(b) - 12)
      1 => Step.choice([a, b, c])
      2 => Step.flip(a, b)
      else => Step.feed(a, [b])
    }
  })
}

// The same steps, with raffles among them. Most weights share a factor, which grows as others win.
pub fn many_raffle_steps() -> List<Step> {
  var rng = random.new(2), steps = List<Step>()
  for at, step in many_small_steps() {
    steps.push(step)
    if at % 60 == 0 {
      steps.push(:range_raffle(-rng.below(9), rng.below(9)))
      steps.push(:list_raffle(List.filled_by(12, _ => u32([0, 2, 6, 6, 12, 30][rng.below(6)]))))
    } else if at % 3 == 0 {
      steps.push(:places(u8(rng.below(at / 60 * 2 + 2)), 2))
    }
  }

  steps
}
