// Writes and replays many notes, and some long ones. Each job has to take under 10 seconds.

import draws { Pool }
import ./support/shorthands { pool_with, six_rolls }
import ./support/usage { check_time, cpu_time }

fn check_replay(pool: Pool, job: Str, start: Duration) {
  text = pool.transcript()
  check_time(job, start)

  written = cpu_time()
  again = draws.replay(text, max_number_length: 1)
  check_time("replaying that", written)
  if again.notes() != pool.notes() or again.results() != pool.results() {
    panic("the replay differs")
  }
}

fn check_many_notes() {
  start = cpu_time()
  rolls = six_rolls(10_000)
  var pool = pool_with(rolls)
  for at, digit in rolls.values {
    pool.add_note("Roll {at + 1}")
    if pool.range(1, 6) != digit + 1 { panic("a result isn't the roll that was fed") }
  }

  notes = pool.notes()
  if notes.size != 60_000 or notes.last() != "Roll 60000" { panic("the notes are wrong") }
  check_replay(pool, "drawing 60,000 rolls with notes", start)
}

fn check_long_note(text: Str) {
  start = cpu_time()
  var pool = Pool.new()
  pool.add_note(text)
  if pool.notes() != [text] { panic("the note changed") }
  check_replay(pool, "writing a note of {text.size.with_commas()} bytes", start)
}

fn main() {
  check_many_notes()
  check_long_note("Zoë\u{a0} 李明 ".repeat(500_000))
  check_long_note("a\u{1b}\u{2028}".repeat(300_000))
  check_long_note("a\n\r\n\r".repeat(300_000))
}
