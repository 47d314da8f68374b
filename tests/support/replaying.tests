// Helpers for the tests that change a transcript, and then replay it.

import draws { Digits, Pool }

// This is all of Unicode's white space but the line feed, which ends a line.
pub const spaces: Text =
  "\t\u{b}\u{c}\r \u{85}\u{a0}\u{1680}\u{2028}\u{2029}\u{202f}\u{205f}\u{3000}"
    + "\u{2000}\u{2001}\u{2002}\u{2003}\u{2004}\u{2005}\u{2006}\u{2007}\u{2008}\u{2009}\u{200a}"

// Makes README.md's first example, with some notes before its feeds and some before its draws.
pub fn readme_pool(before_feeds: [Text] = [], before_draws: [Text] = []) -> Pool {
  var pool = Pool.new()
  for text in before_feeds { pool.add_note(text) }
  pool.feed(Digits.dice(6, [3, 1, 4, 6]))
  pool.feed(Digits.spelled("HT", "HTT"))
  for text in before_draws { pool.add_note(text) }
  expect pool.range(1, 20) == 8 and pool.choose([1, 4, 3]) == 0 and pool.flip(3, 4)
  pool
}

// Returns why a replay refuses the text, or else "accepted".
pub fn refusal(text: Str) -> Text {
  _ = draws.replay(text) catch e { return "{e}" }
  "accepted"
}
