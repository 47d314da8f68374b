// Replays transcripts whose spaces were changed on the way, as they are by a web page.

import draws { Headroom }
import random
import /test/support/shorthands { shown }
import ./support/replaying { readme_pool, refusal, spaces }
import ./support/sessions { Step }

fn example() -> Text { readme_pool().transcript() }

test "a transcript with no-break spaces replays, and is written with ordinary ones" {
  (ordinary, pasted) = each(("\n  ", "\n\u{a0}\u{a0}"), (" ", "\u{a0}"), (" ", "\u{202f}"))
  pool = draws.replay(example().replace(ordinary, pasted))
  expect shown(pool.results()) == "8, option 0, heads"
  expect pool.transcript() == example()
}

test "a false result among no-break spaces is refused at its own line" {
  expect refusal(example().replace("result 1: 8", "result 1: 9").replace(" ", "\u{a0}"))
    == `line 23: this should say "result 1: 8"`
}

test "a no-break space splits a number in two" {
  expect draws.replay(
    example().replace("deal: size 10368", "deal: size 10\u{a0}368")
  ) fails draws.BadTranscript { line: 20, fault: :differs(_) }
}

// Returns the replayed pool's transcript, or else where and why the text was refused.
fn verdict(text: Str) -> Text {
  pool = draws.replay(text) catch e { return "{e}" }
  pool.transcript()
}

test "each kind of white space parts words, and doesn't end a line" {
  text = each(example(), example().replace("result 1: 8", "result 1: 9"))
  for space in spaces.chars {
    expect verdict(text.replace(" ", "{space}")) == verdict(text)
  }
}

test "no mix of spaces changes a verdict" (headroom: Headroom, steps: List<Step>, seed: u64) {
  honest = sessions.after(headroom, steps).transcript()
  kinds = spaces.char_list()
  var rng = random.new(seed)
  at = rng.below(honest.size)
  for text in [honest, "{honest[..at]}7{honest[at + 1..]}", "{honest[..at]}"] {
    var pasted = ""
    for symbol in text.replace("\n", " \n ").chars {
      pasted.push_char(if symbol == ' ' { kinds[rng.below(kinds.size)] } else { symbol })
    }

    expect verdict(pasted) == verdict(text.replace("\n", " \n "))
  }
}

test "a character that isn't white space doesn't part words, even if it can't be seen" {
  other = each("\u{0}", "\u{1f}", "\u{7f}", "\u{ad}", "\u{200b}", "\u{2060}", "\u{feff}", "à")
  expect refusal(example().replace("result 1: 8", each("result 1:{other}8", "result 1: {other}8")))
    == `line 23: this should say "result 1: 8"`
}
