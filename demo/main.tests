import draws
import system { FakeLog, FakeStdin, FakeStdout }

fn run(typed: Str) -> (Int, Text) {
  var stdout = FakeStdout.new()
  var stdin = FakeStdin { input: copy typed.bytes }
  code = with Console = edit stdout, Stdin = edit stdin, Log = FakeLog.new() { main() }
  (code, stdout.out.utf8_lossy())
}

test "it asks again after a rejection or a typo, and prints a transcript that replays" {
  (code, printed) = run("6 3\n2 7\n2 5 1 4\n")
  expect code == 0
  expect printed.lines()[..7] == [
    "Roll 2 or more dice, and type them with spaces between.",
    "Roll 1 or more dice, and type them with spaces between.",
    "Each roll has to be from 1 to 6, so none of that line was used.",
    "Roll 1 or more dice, and type them with spaces between.",
    "A twenty-sided die: 16",
    "Treasure, at 70 to 25 to 5: option 0",
    "An ambush, 1 time in 3: tails",
  ]

  transcript = printed.lines()[8..].join("\n")
  expect draws.replay(transcript).results().size == 3
}

test "it stops if the rolls run out" { expect run("1\n").0 == 1 }
