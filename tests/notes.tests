import draws { BadNote, Digits, NeedMore, Outcome, Pool, Request }
import ./replay { refusal }

fn shown(outcomes: [Outcome]) -> Text { outcomes.map(outcome => "{outcome}").join(", ") }

// Makes README.md's first example, with some notes before its feeds and some before its draws.
fn example(before_feeds: [Text], before_draws: [Text]) -> Pool {
  var pool = Pool.new()
  for text in before_feeds { pool.add_note(text) }
  pool.feed(Digits.dice(6, [3, 1, 4, 6]))
  pool.feed(Digits.spelled("HT", "HTT"))
  for text in before_draws { pool.add_note(text) }
  expect pool.range(1, 20) == 8 and pool.choose([1, 4, 3]) == 0 and pool.flip(3, 4)
  pool
}

fn spring_fair() -> Pool { example(["Spring fair"], ["Door prize, permit 20270108"]) }

test "notes are shown where they were added, and change nothing else" {
  (pool, plain) = (spring_fair(), example([], []))
  expect pool.figures() == plain.figures()
  expect pool.transcript()
    == plain.transcript()
      .replace("feed base 6", "note Spring fair\n\nfeed base 6")
      .replace("draw range", "note Door prize, permit 20270108\n\ndraw range")
  expect pool.notes() == ["Spring fair", "Door prize, permit 20270108"]
  expect draws.replay(pool.transcript()).notes() == pool.notes()
}

test "a replay judges the working, and not a note or its numbers" {
  text = spring_fair().transcript()
  expect draws.replay(text, max_number_length: 2).transcript() == text

  changed = draws.replay(text.replace("Door", "Grand"), max_number_length: 2)
  expect shown(changed.results()) == "8, option 0, heads"
  expect changed.notes() == ["Spring fair", "Grand prize, permit 20270108"]
  expect refusal(text.replace("result 1: 8", "result 1: 9"))
    == `line 27: this should say "result 1: 8"`
}

test "an empty note is refused, and a note needs no digits" {
  var pool = Pool.new()
  expect pool.notes().is_empty()
  expect pool.add_note("") fails BadNote.empty
  expect pool.transcript() == Pool.new().transcript()
  pool.add_note("Nothing is drawn yet.")
  expect pool.notes() == ["Nothing is drawn yet."]
  expect pool.transcript()
    .ends_with("\n\nend with 0 results, value 0, size 1 and 0 digits waiting\n")
}

test "a raffle that's paused keeps its notes, and its replay takes more" {
  names = "Option 0 is Zoë, option 1 is 李明, and option 2 is Hà."
  var pool = Pool.new()
  raffle = pool.open_raffle(Request.choice([4, 1, 6]))
  pool.add_note(names)
  pool.feed(Digits.of(11, [4]))
  expect pool.draw_places(raffle, 3) fails NeedMore(need)
    and "{need.size} of {need.needed}" == "1 of 5"
  expect shown(pool.winners(raffle)) == "option 1"
  pool.add_note("Paused")

  var again = draws.replay(pool.transcript())
  expect again.transcript() == pool.transcript()
  again.add_note("Paused")
  again.feed(Digits.of(5, [3]))
  expect shown(again.draw_places(raffle, 3)) == "option 1, option 2, option 0"
  expect again.transcript().ends_with("3 results, value 1, size 3 and 0 digits waiting\n")
  expect again.notes() == [names, "Paused", "Paused"]
}

test "each further line of a note is written behind a mark" {
  expect example(["Prizes:\n\n 1.  Vélo\u{a0}! \r\n2. Hat\rend"], [])
    .transcript()
    .contains(
      "\n\nnote Prizes:\n  | \n  |  1.  Vélo\u{a0}! \n  crlf| 2. Hat\n  cr| end\n\nfeed base 6"
    )
}
