// Uses a prepared request many times, in a pool that has already seen its million weights.

import draws { Outcome, Pool, Request }
import ./support/shorthands { pool_with, shown, six_rolls }
import ./support/usage { check_time, cpu_time }

fn check(pool: Pool, outcomes: [Outcome], expected: Str, waiting: Int) {
  if shown(outcomes) != expected { panic("the wrong options won") }
  if pool.figures().digits_waiting != waiting { panic("the draws took the wrong digits") }
}

fn keep_drawing(edit pool: Pool, request: Request) {
  for _ in 0..150_000 { _ = pool.draw(request) }
  results = pool.results()
  expected = "option 351304, option 378179, option 558477, option 840104"
  check(pool, results[..3] + results[150_000..], expected, 355_892)
}

fn draw_after_choosing(weights: [Int]) {
  start = cpu_time()
  var pool = pool_with(six_rolls(250_000))
  _ = pool.choose(weights)
  keep_drawing(edit pool, Request.choice(weights))
  check_time("drawing after a choice", start)
}

fn draw_after_replaying(weights: [Int]) {
  start = cpu_time()
  request = Request.choice(weights)
  var pool = pool_with(six_rolls(250_000))
  _ = pool.draw(request)
  var again = draws.replay(pool.transcript())
  keep_drawing(edit again, request)
  check_time("drawing after a replay", start)
}

fn open_raffles_after_choosing(weights: [Int]) {
  start = cpu_time()
  var pool = pool_with(six_rolls(250_000))
  _ = pool.choose(weights)
  request = Request.choice(weights)
  for _ in 0..10_000 { _ = pool.draw_places(pool.open_raffle(request), 1) }
  check(pool, pool.winners(1) + pool.winners(10_000), "option 378179, option 986673", 1_423_750)
  check_time("opening raffles after a choice", start, limit: 5s)
}

fn main() {
  weights = List.filled_by(1_000_000, at => at % 10 + 1)
  open_raffles_after_choosing(weights)
  draw_after_choosing(weights)
  draw_after_replaying(weights)
}
