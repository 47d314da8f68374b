import big { Integer }
import draws { BadTranscript, Headroom, Request }
import /test/support/shorthands { dice, pool_with, shown }
import ./support/replaying { refusal }
import ./support/sessions { Step }
import ./support/transcripts { worked, worked_raffles }

test "any session replays to the same results" (headroom: Headroom, steps: List<Step>) {
  pool = sessions.after(headroom, steps)
  again = draws.replay(pool.transcript())
  expect again.results() == pool.results()
  expect again.figures() == pool.figures()
  expect again.transcript() == pool.transcript()
}

test "a long session with many rejections replays" {
  steps = each(sessions.many_small_steps(), sessions.many_raffle_steps())
  pool = sessions.after(each(1, draws.default_headroom), steps)
  expect draws.replay(pool.transcript()).results() == pool.results()
}

test "a replayed pool carries on where the first one stopped" {
  var pool = draws.replay(worked)
  expect shown(pool.results()) == "16, option 2, tails"
  expect pool.range(0, 359) == 341
}

test "a number of more than 5,000 digits replays" {
  var pool = pool_with(dice([4]))
  low = Integer.from_int(-10).pow(5001)
  _ = pool.draw(Request.of(:range(low, low.add_int(5))))
  expect draws.replay(pool.transcript()).results() == [:number(low.add_int(3))]
}

test "spacing and line endings may change on the way" {
  mailed = "\n" + worked.replace("\n\n", "\n").replace("  ", "\t").replace("\n", " \r\n")
  expect draws.replay(mailed).transcript() == worked
}

test "a byte order mark may come before a transcript, but a second copy can't come after" {
  var pool = pool_with(dice([3, 1, 4, 6]))
  _ = pool.range(1, 20)
  text = pool.transcript()
  again = draws.replay("\u{feff}{text}")
  expect shown(again.results()) == "8" and again.transcript() == text
  expect refusal(text.repeat(2)) == "line 21: the transcript has already ended"
}

test "a change to any number in the working is noticed" {
  // The headroom, a weight or the waiting digit may change and leave another true transcript.
  for at, byte in worked.bytes {
    if not byte.is_digit() { continue }
    changed = "{worked[..at]}{(byte - '0' + 1) % 10}{worked[at + 1..]}"
    is_still_true = changed.starts_with("headroom 11") or changed.contains("digits 7 4 2")
    expect (refusal(changed) == "accepted") == is_still_true
  }
}

test "so is a change to any number of a raffle" {
  for at, byte in worked_raffles.bytes {
    if not byte.is_digit() { continue }
    changed = "{worked_raffles[..at]}{(byte - '0' + 1) % 10}{worked_raffles[at + 1..]}"
    expect draws.replay(changed) fails BadTranscript { .. }
  }
}

test "a missing or repeated line is noticed" {
  lines = each(worked, worked_raffles).lines().filter(line => not line.is_blank())
  for at in 0..lines.size {
    expect draws.replay((lines[..at] + lines[at + 1..]).join("\n")) fails BadTranscript { .. }
    expect draws.replay((lines[..at + 1] + lines[at..]).join("\n")) fails BadTranscript { .. }
    expect draws.replay(lines[..at].join("\n")) fails BadTranscript { fault: :cut_short, .. }
  }
}

test "a refusal names the line and what's wrong with it" {
  expect refusal(worked.replace("result 1: 16", "result 1: 20"))
    == `line 26: this should say "result 1: 16"`

  expect refusal(worked.replace("headroom 10", "headroom 0")) == "line 1: this can't be read"
  expect refusal(worked.replace("flip 1 in 3", "flip 1 in x")) == "line 36: this can't be read"
  expect refusal(worked.replace("flip 1 in 3", "toss 1 in 3")) == "line 36: this can't be read"
  expect refusal(worked.replace("digits 5 2", "digits 5 two")) == "line 7: this can't be read"
  expect refusal(worked.replace("digits 5 2", "digits 5 6"))
    == "line 7: item 2 of the input isn't one of its possible values"

  expect refusal(worked.replace("digits 5 2", "digits 5"))
    == "line 9: too few digits have been fed to attempt this draw"

  expect refusal(worked.replace("20 0 50", "20 0 -50"))
    == "line 28: the weight of option 2 is negative"

  expect refusal("{worked}result 4: heads") == "line 44: the transcript has already ended"
  expect refusal("") == "line 1: the transcript stops before its last line"
}

fn evenly_spaced_lines(text: Str) -> List<Text> {
  text.lines().filter(line => not line.is_blank()).map(line => line.words().list().join(" "))
}

type Damage = number(Int) | long_number(i128) | text(Text)

test "a damaged transcript is refused, unless it's still true" (changes: List<(u16, Damage)>) {
  var words = each(worked, worked_raffles).replace("\n", " \n ").split(' ').map(word => "{word}")
  for (at, damage) in changes {
    words[at % words.size] = match damage {
      :number(number) => "{number}"
      :long_number(number) => "{number}"
      :text(text) => text
    }

    damaged = words.join(" ")
    pool = draws.replay(damaged) catch BadTranscript(refused) {
      expect 1 <= refused.line <= damaged.lines().size + 1
      continue
    }

    expect evenly_spaced_lines(pool.transcript()) == evenly_spaced_lines(damaged)
  }
}
