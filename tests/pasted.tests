// Replays transcripts whose spaces were changed on the way, as they are by a web page.

import draws { Digits, Pool }
import ./replay { refusal }

// Returns the transcript of README.md's example.
fn example() -> Text {
  var pool = Pool.new()
  pool.feed(Digits.dice(6, [3, 1, 4, 6]))
  pool.feed(Digits.spelled("HT", "HTT"))
  _ = (pool.range(1, 20), pool.choose([1, 4, 3]), pool.flip(3, 4))
  pool.transcript()
}

test "a transcript with no-break spaces replays, and is written with ordinary ones" {
  (ordinary, pasted) = each(("\n  ", "\n\u{a0}\u{a0}"), (" ", "\u{a0}"), (" ", "\u{202f}"))
  pool = draws.replay(example().replace(ordinary, pasted))
  expect pool.results().map(outcome => "{outcome}") == ["8", "option 0", "heads"]
  expect pool.transcript() == example()
}

test "a false result among no-break spaces is refused at its own line" {
  expect refusal(example().replace("result 1: 8", "result 1: 9").replace(" ", "\u{a0}"))
    == `line 23: this should say "result 1: 8"`
}

test "a no-break space splits a number in two" {
  expect draws.replay(
    example().replace("deal: size 10368", "deal: size 10\u{a0}368")
  ) fails draws.BadTranscript { line: 20, fault: :differs(_) }
}
