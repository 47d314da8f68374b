// Replays transcripts that were written to use up a checker's memory.

import draws { BadTranscript, Pool }
import sim

// Follows README.md's advice, with room for the transcript of a thousand dice.
fn replay_strangers(text: Str) -> Pool {
  require text.size <= 300_000

  draws.replay(text)
}

fn forged(headroom: draws.Headroom, entries: Str) -> Text {
  Pool.new(headroom).transcript().replace("\nend", "{entries}\nend")
}

// Returns how many bytes are allocated on the way to refusing a text.
fn cost_of_refusing(text: Str) -> Int {
  sim.bytes_allocated(() => { expect replay_strangers(text) fails BadTranscript { .. } })
}

test "a long range that's rejected again and again is cheap to refuse" {
  text = forged(1, "feed base 7 digits{" 6".repeat(12_000)}\ndraw range 1 to 1{"0".repeat(4000)}")
  expect cost_of_refusing(text) < 1000 * text.size
}
