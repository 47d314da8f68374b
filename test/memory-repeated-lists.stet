// Asking for a long list again, or opening another raffle on it, mustn't keep another copy of it,
// in a pool or in a replay.

import big { Integer }
import draws { Digits, Outcome, Pool, Request }
import random
import ./support/shorthands { pool_with, six_rolls }
import ./support/usage { megabyte, peak_memory }

type Way = choose | new_request | long_weight | series | rejected

fn ask(edit pool: Pool, weights: [Int], way: Way) {
  match way {
    :choose => _ = pool.choose(weights)
    :new_request => _ = pool.draw(Request.choice(weights))
    :long_weight => {
      numbers = weights.map(weight => Integer.from_int(weight)) + [Integer.from_int(2).pow(70)]
      _ = pool.draw(Request.of(:choice(numbers)))
    }
    :series => {
      var results = List<Outcome>()
      pool.draw_series([Request.choice(weights)], edit results)
    }
    :rejected => _ = pool.choose(weights) catch draws.NeedMore(_) {}
  }
}

fn transcript_of_asking(way: Way) -> Text {
  var rng = random.new(1), pool = Pool.new()
  lists = List.filled_by(4, _ => List.filled_by(5000, _ => rng.below(10)))
  for round in 0..400 {
    // The highest digits are always rejected, until they run out.
    pool.feed(Digits.of(7, List.filled_by(40, _ => if way is :rejected {
      6
    } else {
      rng.below(7)
    })))

    ask(edit pool, lists[rng.below(lists.size)], way)

    // These come between, and all differ.
    _ = (pool.range(round, round), pool.choose([0, round + 1]))
  }

  if way is :rejected and pool.figures().results != 800 { panic("a long choice wasn't rejected") }
  pool.transcript()
}

fn check_each_way_of_asking() {
  for way in Way.all {
    _ = draws.replay(transcript_of_asking(way))

    // The text is 10 MB. To keep even 16 bytes for each weight of each request would add 32 MB.
    Console.print("{way}: {peak_memory() / megabyte} MB")
    if peak_memory() >= 40 * megabyte { panic("asking again took too much memory") }
  }
}

fn transcript_of_raffles() -> Text {
  var rng = random.new(1), pool = Pool.new()
  lists = List.filled_by(2, _ => List.filled_by(5000, _ => rng.below(10)))
  pool.feed(Digits.of(256, List.filled_by(10_000, _ => rng.below(256))))
  for round in 0..1000 {
    raffle = pool.open_raffle(Request.choice(lists[rng.below(lists.size)]))
    _ = pool.draw_places(raffle, round % 3)

    // These come between, and all differ.
    _ = pool.open_raffle(Request.choice([0, round + 1]))
  }

  pool.transcript()
}

fn check_many_raffles() {
  _ = draws.replay(transcript_of_raffles())

  // The text is 11 MB. To keep even 8 bytes for each weight of each raffle would add 40 MB.
  Console.print("the raffles and their replay took {peak_memory() / megabyte} MB")
  if peak_memory() >= 50 * megabyte { panic("the raffles took too much memory") }
}

// Takes turns between two lists of weights. It checks the first three options, and the last.
fn after_choosing(lists: [List<Int>], expected: [Int]) -> Pool {
  var pool = pool_with(six_rolls(1000)), options = List<Int>()
  for turn in 0..1000 { options.push(pool.choose(lists[turn % 2])) }
  if options[..3] + options[999..] != expected { panic("the wrong options were chosen") }
  pool
}

fn check_a_thousand_choices() {
  rising = List.filled_by(10_000, at => at + 1)
  pools = [
    after_choosing([rising, rising], [5926, 9331, 8694, 2903]),
    after_choosing([rising, rising.reversed()], [5926, 6406, 4459, 325]),
  ]

  Console.print("the draws took {peak_memory() / megabyte} MB")
  if peak_memory() >= 100 * megabyte { panic("the draws took too much memory") }

  for pool in pools {
    text = pool.transcript()
    if draws.replay(text).results() != pool.results() { panic("the replay differs") }
    extra = peak_memory() - text.size
    Console.print("a replay took {extra / megabyte} MB beyond its text")
    if extra >= 100 * megabyte { panic("the replay took too much memory") }
  }
}

// A process's peak never falls, so these go from the lowest limit to the highest.
fn main() {
  check_each_way_of_asking()
  check_many_raffles()
  check_a_thousand_choices()
}
