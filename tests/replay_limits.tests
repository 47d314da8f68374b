// Replays transcripts that were written to use up a checker's memory.

import draws { BadTranscript, Digits, Pool, Request }
import sim

// Follows README.md's advice, with room for the transcript of a thousand dice.
fn replay_strangers(text: Str) -> Pool {
  require text.size <= 300_000

  draws.replay(text, max_number_length: 100)
}

fn forged(headroom: draws.Headroom, entries: Str) -> Text {
  Pool.new(headroom).transcript().replace("\nend", "{entries}\nend")
}

// Returns how many bytes are allocated on the way to refusing a text.
fn cost_of_refusing(text: Str) -> Int {
  sim.bytes_allocated(() => { expect replay_strangers(text) fails BadTranscript { .. } })
}

test "a long range that's rejected again and again is cheap to refuse" {
  text = forged(1, "feed base 7 digits{" 6".repeat(12_000)}\ndraw range 1 to 1{"0".repeat(4000)}")
  expect cost_of_refusing(text) < 1000 * text.size
}

// A raffle's opening is true, so that the replay gets as far as its first place.
fn entry_for(asked: Str) -> Text {
  entrants = asked.strip_prefix("raffle on ") else return "draw {asked}"
  var pool = Pool.new()
  _ = pool.open_raffle(
    if entrants.starts_with("range") { Request.range(0, 0) } else { Request.choice([1]) }
  )
  rules = pool.transcript().lines()[7..].filter(line => line.starts_with("  ")).join("\n")
  "open raffle 1 on {entrants}\n{rules}\ndraw place 1 of raffle 1"
}

// In a request, N stands for a long number and W for many short ones. The digits are the highest
// that there are, so that attempts are rejected.
fn costly(headroom: draws.Headroom, request: Str, number_length: Size, scale: Size) -> Text {
  asked = request.replace("N", "5".repeat(number_length)).replace("W", " 1".repeat(scale))
  forged(headroom, "feed base 7 digits{" 6".repeat(3 * scale)}\n{entry_for(asked)}")
}

test "whatever is asked, the cost of refusing grows no faster than the text" {
  headroom = each(1, Int.max_value())
  request = each(
    "range 1 to N",
    "range -N to 1",
    "range N to N",
    "flip 1 in N",
    "flip N in N",
    "choice N W",
    "choice W N",
    "choice W",
    "raffle on range 1 to N",
    "raffle on choice N W",
    "raffle on choice W",
  )

  // The number either stays as it is, or grows with the rest of the text.
  (short, long) = each((99, 99), (1000, 4000))
  expect cost_of_refusing(costly(headroom, request, long, 4000))
    < 5 * cost_of_refusing(costly(headroom, request, short, 1000))
}

test "the cost of refusing notes grows no faster than the text" {
  piece = each("\n|", "\nnote", " x", "\u{a0}")
  expect cost_of_refusing(forged(1, "note{piece.repeat(32_000)}\nwrong"))
    < 5 * cost_of_refusing(forged(1, "note{piece.repeat(8000)}\nwrong"))
}

test "a request's number may be as long as the limit, and no longer" {
  request = each(
    Request.range(-999, 0),
    Request.range(0, 1000),
    Request.flip(1, 1000),
    Request.choice([1, 1000, 1]),
  )

  // The limit isn't on the base, the digit or the working, which are all longer.
  var pool = Pool.new()
  pool.feed(Digits.of(1_000_000, [123_456]))
  outcome = pool.draw(request)
  expect draws.replay(pool.transcript(), max_number_length: 4).results() == [outcome]
  expect draws.replay(pool.transcript(), max_number_length: 3) fails refusal
    and "{refusal}" == "line 9: a number is longer than max_number_length, which is 3"
}
