// Asks for each of many lists a second time, which mustn't keep any more of them. It measures how
// much the peak rises, which an earlier peak could hide, so it needs a process of its own.

import draws { Pool, Request }
import ./support/shorthands { pool_with, six_rolls }
import ./support/usage { megabyte, peak_memory }

fn ask_for_each_list(edit pool: Pool) {
  for list in 0..200 {
    _ = pool.draw(Request.choice(List.filled_by(5000, at => at + list)))
  }
}

fn main() {
  var pool = pool_with(six_rolls(1000))
  ask_for_each_list(edit pool)
  once = peak_memory()
  ask_for_each_list(edit pool)

  // To keep even 8 more bytes for each weight would add 8 MB.
  Console.print("asking once took {once / megabyte} MB, and twice {peak_memory() / megabyte} MB")
  if peak_memory() - once >= 6 * megabyte { panic("asking twice took too much memory") }
}
