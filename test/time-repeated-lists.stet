// A pool looks up each choice that it's asked for. That mustn't read a prepared request's weights,
// however the pool first met its list.

import draws { Digits, Outcome, Pool, Request }
import random
import ./support/shorthands { pool_with, shown, six_rolls }
import ./support/usage { check_time, cpu_time }

fn time_to_draw(request: Request) -> Duration {
  var rng = random.new(1), pool = Pool.new()
  pool.feed(Digits.of(256, List.filled_by(200_000, _ => rng.below(256))))
  start = cpu_time()
  for _ in 0..50_000 { _ = pool.draw(request) }
  cpu_time() - start
}

fn check_short_against_long() {
  short = time_to_draw(Request.choice(List.filled(10, 1)))
  long = time_to_draw(Request.choice(List.filled(1_000_000, 1)))

  // Reading them would take about a thousand times as long.
  Console.print("{short} for 10 weights, and {long} for a million")
  if long > short * 50 { panic("a draw's time grows with its weights") }
}

// How a pool has met a list before, and how a prepared request for it is then used.
type Meeting = none_yet | chosen | other_request | raffled | chosen_and_raffled
type Use = draw | series | raffle

fn after_meeting(weights: [Int], meeting: Meeting) -> Pool {
  var rng = random.new(1), pool = Pool.new()
  pool.feed(Digits.of(256, List.filled_by(50_000, _ => rng.below(256))))
  if meeting is :chosen | :chosen_and_raffled { _ = pool.choose(weights) }
  if meeting is :other_request { _ = pool.draw(Request.choice(weights)) }
  if meeting is :raffled | :chosen_and_raffled { _ = pool.open_raffle(Request.choice(weights)) }
  pool
}

fn use_once(edit pool: Pool, request: Request, use: Use) {
  match use {
    :draw => _ = pool.draw(request)
    :series => {
      var results = List<Outcome>()
      pool.draw_series([request], edit results)
    }
    :raffle => _ = pool.open_raffle(request)
  }
}

fn time_to_use_again(take pool: Pool, request: Request, use: Use) -> Duration {
  use_once(edit pool, request, use)
  start = cpu_time()
  for _ in 0..10_000 {
    use_once(edit pool, request, use)
    _ = pool.choose([1, 2])  // Another list comes between.
  }

  cpu_time() - start
}

fn check_each_meeting() {
  weights = List.filled_by(100_000, at => at % 10 + 1)
  request = Request.choice(weights)
  for use in Use.all {
    usual = time_to_use_again(after_meeting(weights, :none_yet), request, use)
    for meeting in Meeting.all {
      pool = after_meeting(weights, meeting)
      replayed = time_to_use_again(draws.replay(pool.transcript()), request, use)
      time = time_to_use_again(pool, request, use)
      Console.print("{use} after {meeting}: {time}, or {replayed} if replayed, against {usual}")
      if max(time, replayed) > usual * 5 + 50ms { panic("a list that was seen before is slower") }
    }
  }
}

fn check_outcomes(pool: Pool, outcomes: [Outcome], expected: Str, waiting: Int) {
  if shown(outcomes) != expected { panic("the wrong options won") }
  if pool.figures().digits_waiting != waiting { panic("the draws took the wrong digits") }
}

fn keep_drawing(edit pool: Pool, request: Request) {
  for _ in 0..150_000 { _ = pool.draw(request) }
  results = pool.results()
  expected = "option 351304, option 378179, option 558477, option 840104"
  check_outcomes(pool, results[..3] + results[150_000..], expected, 355_892)
}

fn draw_after_choosing(weights: [Int]) {
  start = cpu_time()
  var pool = pool_with(six_rolls(250_000))
  _ = pool.choose(weights)
  keep_drawing(edit pool, Request.choice(weights))
  check_time("drawing after a choice", start)
}

fn draw_after_replaying(weights: [Int]) {
  start = cpu_time()
  request = Request.choice(weights)
  var pool = pool_with(six_rolls(250_000))
  _ = pool.draw(request)
  var again = draws.replay(pool.transcript())
  keep_drawing(edit again, request)
  check_time("drawing after a replay", start)
}

fn open_raffles_after_choosing(weights: [Int]) {
  start = cpu_time()
  var pool = pool_with(six_rolls(250_000))
  _ = pool.choose(weights)
  request = Request.choice(weights)
  for _ in 0..10_000 { _ = pool.draw_places(pool.open_raffle(request), 1) }
  check_outcomes(
    pool,
    pool.winners(1) + pool.winners(10_000),
    "option 378179, option 986673",
    1_423_750,
  )
  check_time("opening raffles after a choice", start, limit: 5s)
}

fn check_a_million_weights() {
  weights = List.filled_by(1_000_000, at => at % 10 + 1)
  open_raffles_after_choosing(weights)
  draw_after_choosing(weights)
  draw_after_replaying(weights)
}

fn main() {
  check_short_against_long()
  check_each_meeting()
  check_a_million_weights()
}
