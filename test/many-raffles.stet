// Opens many raffles on a few long lists, draws from each, and checks the memory of that and of
// its replay.

import draws { Digits, Pool, Request }
import random
import ./support/usage { megabyte, peak_memory }

fn transcript_of_raffles() -> Text {
  var rng = random.new(1), pool = Pool.new()
  lists = List.filled_by(2, _ => List.filled_by(5000, _ => rng.below(10)))
  pool.feed(Digits.of(256, List.filled_by(10_000, _ => rng.below(256))))
  for round in 0..1000 {
    raffle = pool.open_raffle(Request.choice(lists[rng.below(lists.size)]))
    _ = pool.draw_places(raffle, round % 3)

    // These come between, and all differ.
    _ = pool.open_raffle(Request.choice([0, round + 1]))
  }

  pool.transcript()
}

fn main() {
  _ = draws.replay(transcript_of_raffles())

  // The text is 11 MB. To keep even 8 bytes for each weight of each raffle would add 40 MB.
  Console.print("the raffles and their replay took {peak_memory() / megabyte} MB")
  if peak_memory() >= 50 * megabyte { panic("the raffles took too much memory") }
}
