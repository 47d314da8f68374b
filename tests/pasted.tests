// Replays transcripts whose spaces were changed on the way, as they are by a web page.

import draws { Digits, Headroom, Pool }
import random
import ./replay { refusal }
import ./sessions { Step }

// Returns the transcript of README.md's example.
fn example() -> Text {
  var pool = Pool.new()
  pool.feed(Digits.dice(6, [3, 1, 4, 6]))
  pool.feed(Digits.spelled("HT", "HTT"))
  _ = (pool.range(1, 20), pool.choose([1, 4, 3]), pool.flip(3, 4))
  pool.transcript()
}

test "a transcript with no-break spaces replays, and is written with ordinary ones" {
  (ordinary, pasted) = each(("\n  ", "\n\u{a0}\u{a0}"), (" ", "\u{a0}"), (" ", "\u{202f}"))
  pool = draws.replay(example().replace(ordinary, pasted))
  expect pool.results().map(outcome => "{outcome}") == ["8", "option 0", "heads"]
  expect pool.transcript() == example()
}

test "a false result among no-break spaces is refused at its own line" {
  expect refusal(example().replace("result 1: 8", "result 1: 9").replace(" ", "\u{a0}"))
    == `line 23: this should say "result 1: 8"`
}

test "a no-break space splits a number in two" {
  expect draws.replay(
    example().replace("deal: size 10368", "deal: size 10\u{a0}368")
  ) fails draws.BadTranscript { line: 20, fault: :differs(_) }
}

// This is all of Unicode's white space but the line feed, which ends a line.
pub const spaces: Text =
  "\t\u{b}\u{c}\r \u{85}\u{a0}\u{1680}\u{2028}\u{2029}\u{202f}\u{205f}\u{3000}"
    + "\u{2000}\u{2001}\u{2002}\u{2003}\u{2004}\u{2005}\u{2006}\u{2007}\u{2008}\u{2009}\u{200a}"

// Returns the replayed pool's transcript, or else where and why the text was refused.
fn verdict(text: Str) -> Text {
  pool = draws.replay(text) catch e { return "{e}" }
  pool.transcript()
}

test "each kind of white space parts words, and doesn't end a line" {
  text = each(example(), example().replace("result 1: 8", "result 1: 9"))
  for space in spaces.chars {
    expect verdict(text.replace(" ", "{space}")) == verdict(text)
  }
}

test "no mix of spaces changes a verdict" (headroom: Headroom, steps: List<Step>, seed: u64) {
  honest = sessions.after(headroom, steps).transcript()
  kinds = spaces.char_list()
  var rng = random.new(seed)
  at = rng.below(honest.size)
  for text in [honest, "{honest[..at]}7{honest[at + 1..]}", "{honest[..at]}"] {
    var pasted = ""
    for symbol in text.replace("\n", " \n ").chars {
      pasted.push_char(if symbol == ' ' { kinds[rng.below(kinds.size)] } else { symbol })
    }

    expect verdict(pasted) == verdict(text.replace("\n", " \n "))
  }
}

test "a character that isn't white space doesn't part words, even if it can't be seen" {
  other = each("\u{0}", "\u{1f}", "\u{7f}", "\u{ad}", "\u{200b}", "\u{2060}", "\u{feff}", "à")
  expect refusal(example().replace("result 1: 8", each("result 1:{other}8", "result 1: {other}8")))
    == `line 23: this should say "result 1: 8"`
}
