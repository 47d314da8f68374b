// Asks again and again for a few long lists, in each way that there is, and replays each run.

import big { Integer }
import draws { Digits, Outcome, Pool, Request }
import random
import ./support/usage { megabyte, peak_memory }

type Way = choose | new_request | long_weight | series | rejected

fn ask(edit pool: Pool, weights: [Int], way: Way) {
  match way {
    :choose => _ = pool.choose(weights)
    :new_request => _ = pool.draw(Request.choice(weights))
    :long_weight => {
      numbers = weights.map(weight => Integer.from_int(weight)) + [Integer.from_int(2).pow(70)]
      _ = pool.draw(Request.of(:choice(numbers)))
    }
    :series => {
      var results = List<Outcome>()
      pool.draw_series([Request.choice(weights)], edit results)
    }
    :rejected => _ = pool.choose(weights) catch draws.NeedMore(_) {}
  }
}

fn transcript_of_asking(way: Way) -> Text {
  var rng = random.new(1), pool = Pool.new()
  lists = List.filled_by(4, _ => List.filled_by(5000, _ => rng.below(10)))
  for round in 0..400 {
    // The highest digits are always rejected, until they run out.
    pool.feed(Digits.of(7, List.filled_by(40, _ => if way is :rejected {
      6
    } else {
      rng.below(7)
    })))

    ask(edit pool, lists[rng.below(lists.size)], way)

    // These come between, and all differ.
    _ = (pool.range(round, round), pool.choose([0, round + 1]))
  }

  if way is :rejected and pool.figures().results != 800 { panic("a long choice wasn't rejected") }
  pool.transcript()
}

fn main() {
  for way in Way.all {
    _ = draws.replay(transcript_of_asking(way))

    // The text is 10 MB. To keep even 16 bytes for each weight of each request would add 32 MB.
    Console.print("{way}: {peak_memory() / megabyte} MB")
    if peak_memory() >= 40 * megabyte { panic("asking again took too much memory") }
  }
}
