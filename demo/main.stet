// Makes three draws for a game from rolls of an ordinary die, and asks for rolls as it needs them.

import draws { Digits, Outcome, Pool, Request }
import io
import system

fn read_rolls(line: [u8]) -> Digits? {
  var rolls = List<Int>()
  for word in line.words() { rolls.push(try word.to_int()) }
  Digits.dice(6, rolls) catch _ { return none }
}

fn main() -> u8 {
  labels = ["A twenty-sided die", "Treasure, at 70 to 25 to 5", "An ambush, 1 time in 3"]
  requests = [Request.range(1, 20), Request.choice([70, 25, 5]), Request.flip(1, 3)]
  var pool = Pool.new(), results = List<Outcome>()
  while results.size < requests.size {
    pool.draw_series(requests, edit results) catch need {
      Console.print("Roll {need.digits(6)} or more dice, and type them with spaces between.")
      line = io.read_stdin_line(max_line_bytes: system.no_limit) else {
        Log.line("the input ended before the draws were done")
        return 1
      }

      if read_rolls(line) is some(digits) {
        pool.feed(digits)
      } else {
        Console.print("Each roll has to be from 1 to 6, so none of that line was used.")
      }
    }
  }

  for at, label in labels { Console.print("{label}: {results[at]}") }
  Console.print("{pool.figures()}\n\n{pool.transcript().trim_end()}")
  0
}
