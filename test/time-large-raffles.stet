// Draws and replays large raffles, each of which has to take under 10 seconds.

import draws { Digits, Outcome, Pool, Request }
import ./support/shorthands { pool_with, shown, six_rolls }
import ./support/usage { check_time, cpu_time }

fn after_drawing(digits: Digits, entrants: Request, count: Int) -> Pool {
  start = cpu_time()
  var pool = pool_with(digits)
  winners = pool.draw_places(pool.open_raffle(entrants), count)
  text = pool.transcript()
  check_time("drawing {count} places", start)

  drawn = cpu_time()
  again = draws.replay(text)
  check_time("replaying them", drawn)
  if again.winners(1) != winners or again.results() != winners { panic("the replay differs") }
  if Set.of(winners.map(winner => "{winner}")).size != count { panic("someone won twice") }
  pool
}

fn check_winners(winners: [Outcome], expected: Str) {
  if shown(winners) != expected { panic("the wrong entrants won") }
}

fn main() {
  weights = List.filled_by(50_000, at => at % 20 + 1)
  prizes = after_drawing(six_rolls(1100), Request.choice(weights), 1000)
  check_winners(prizes.winners(1)[..3], "option 17569, option 43159, option 23630")
  check_winners(prizes.winners(1)[999..], "option 10556")
  if prizes.transcript().size >= 2_000_000 { panic("the transcript is too long") }

  shuffle = after_drawing(six_rolls(46_000), Request.range(1, 50_000), 50_000)
  check_winners(shuffle.winners(1)[..3], "17566, 5436, 48842")
  check_winners(shuffle.winners(1)[49_997..], "3791, 39768, 23225")
  if shuffle.figures().digits_waiting != 1963 { panic("the shuffle took the wrong digits") }

  // Zeros make the entrants win in order, and only the last weight keeps the common factor at 1.
  zeros = Digits.of(1_000_000, List.filled(100_000, 0))
  _ = after_drawing(zeros, Request.range(1, 100_000), 100_000)
  _ = after_drawing(zeros, Request.choice(List.filled(99_999, 2) + [1]), 100_000)
}
