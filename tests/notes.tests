import draws { BadNote, Digits, Headroom, NeedMore, Pool, Request }
import unicode
import /test/support/shorthands { dice, pool_with, shown }
import ./support/replaying { readme_pool, refusal, spaces }
import ./support/sessions { Step }

fn spring_fair() -> Pool {
  readme_pool(["Spring fair"], ["Door prize, permit 20270108"])
}

test "notes are shown where they were added, and change nothing else" {
  (pool, plain) = (spring_fair(), readme_pool())
  expect pool.figures() == plain.figures()
  expect pool.transcript()
    == plain.transcript()
      .replace("feed base 6", "note Spring fair\n\nfeed base 6")
      .replace("draw range", "note Door prize, permit 20270108\n\ndraw range")
  expect pool.notes() == ["Spring fair", "Door prize, permit 20270108"]
  expect draws.replay(pool.transcript()).notes() == pool.notes()
}

test "a replay judges the working, and not a note or its numbers" {
  text = spring_fair().transcript()
  expect draws.replay(text, max_number_length: 2).transcript() == text

  changed = draws.replay(text.replace("Door", "Grand"), max_number_length: 2)
  expect shown(changed.results()) == "8, option 0, heads"
  expect changed.notes() == ["Spring fair", "Grand prize, permit 20270108"]
  expect refusal(text.replace("result 1: 8", "result 1: 9"))
    == `line 27: this should say "result 1: 8"`
}

test "an empty note is refused, and a note needs no digits" {
  var pool = Pool.new()
  expect pool.notes().is_empty()
  expect pool.add_note("") fails BadNote.empty
  expect "{BadNote.empty}" == "a note can't be empty"
  expect pool.transcript() == Pool.new().transcript()
  pool.add_note("Nothing is drawn yet.")
  expect pool.notes() == ["Nothing is drawn yet."]
  expect pool.transcript()
    .ends_with("\n\nend with 0 results, value 0, size 1 and 0 digits waiting\n")
}

test "a raffle that's paused keeps its notes, and its replay takes more" {
  names = "Option 0 is Zoë, option 1 is 李明, and option 2 is Hà."
  var pool = Pool.new()
  raffle = pool.open_raffle(Request.choice([4, 1, 6]))
  pool.add_note(names)
  pool.feed(Digits.of(11, [4]))
  expect pool.draw_places(raffle, 3) fails NeedMore(need)
    and "{need.size} of {need.needed}" == "1 of 5"
  expect shown(pool.winners(raffle)) == "option 1"
  pool.add_note("Paused")

  var again = draws.replay(pool.transcript())
  expect again.transcript() == pool.transcript()
  again.add_note("Paused")
  again.feed(Digits.of(5, [3]))
  expect shown(again.draw_places(raffle, 3)) == "option 1, option 2, option 0"
  expect again.transcript().ends_with("3 results, value 1, size 3 and 0 digits waiting\n")
  expect again.notes() == [names, "Paused", "Paused"]
}

test "each further line of a note is written behind a mark" {
  expect readme_pool(["Prizes:\n\n 1.  Vélo\u{a0}! \r\n2. Hat\rend"], [])
    .transcript()
    .contains(
      "\n\nnote Prizes:\n  | \n  |  1.  Vélo\u{a0}! \n  crlf| 2. Hat\n  cr| end\n\nfeed base 6"
    )
}

// These have odd spaces or line breaks, or look like a transcript's own lines.
const awkward: List<Text> = [
  " ",
  "\n",
  "\r",
  "\r\n",
  "\u{a0}",
  "\u{feff}\u{200b}",
  "\u{0}\u{b}\u{c}\u{85}\u{2028}",
  "  Prix\u{202f}:\t李\u{3000}明  🚲 ",
  `C:\new\r`,
  "note",
  "| ",
  "\n  crlf| ",
  "\nnote another",
  "\nfeed base 6 digits 5\n",
  "\n\nend with 0 results, value 0, size 1 and 0 digits waiting",
]

test "an awkward note comes back exactly, and never passes for working" {
  plain = readme_pool()
  start = each(awkward)
  for text in [start] + awkward.map(end => start + end) {
    pool = readme_pool([text], [text, text])
    again = draws.replay(pool.transcript(), max_number_length: 2)
    expect pool.notes() == [text, text, text] and again.notes() == pool.notes()
    expect again.transcript() == pool.transcript() and again.figures() == plain.figures()
  }
}

test "notes come back exactly if a transcript's line endings or blank lines change" {
  (written, mailed) = each(("\n", "\r\n"), ("\n\n", "\n"), ("\n", "\n\u{a0}\n"))
  text = readme_pool(awkward, []).transcript()
  expect draws.replay(text.replace(written, mailed)).notes() == awkward
}

fn expect_same_verdicts(respace: fn(Str) -> Text) {
  pool = readme_pool(awkward, awkward)
  again = draws.replay(respace(pool.transcript()))
  expect again.results() == pool.results() and again.figures() == pool.figures()
  expect again.notes().map(text => unicode.words(text).join(" "))
    == pool.notes().map(text => unicode.words(text).join(" "))
  expect draws.replay(again.transcript()).notes() == again.notes()

  forged = pool.transcript().replace("result 1: 8", "result 1: 9")
  expect refusal(respace(forged)) == refusal(forged)
}

test "no kind of space in or around a note changes a verdict" {
  space = each(spaces.char_list())
  expect_same_verdicts(text => text.replace(" ", "{space}"))
  expect_same_verdicts(text => text.replace("{space}", " "))
  expect_same_verdicts(text => text.replace("\n", "{space}\n{space}"))
}

test "nor does losing every space that isn't needed" {
  expect_same_verdicts(text => text.lines().map(line => unicode.words(line).join(" ")).join("\n"))
}

test "a replayed note has the spaces that it was given" {
  pasted = readme_pool([" Spring fair\nto day"], []).transcript().replace(" ", "\u{a0}")
  expect draws.replay(pasted).notes() == ["\u{a0}Spring\u{a0}fair\nto\u{a0}day"]
}

test "a note or a marked line is refused where a pool couldn't have written it" {
  (line, added, reason) = each(
    ("headroom 1", "note x", "line 1: this can't be read"),
    ("feed base 2", "  | x", "line 11: this can't be read"),
    ("feed base 6", "  |x", "line 9: this can't be read"),
    ("feed base 6", "  u+001B| x", "line 9: this can't be read"),
    ("feed base 6", "  u+000a| x", "line 9: this can't be read"),
    ("feed base 6", "  u+0041| x", "line 9: this can't be read"),
    ("feed base 6", "notes x", "line 9: this can't be read"),
    ("  result 1", "note x", `line 27: this should say "result 1: 8"`),
  )

  text = spring_fair().transcript()
  expect refusal(text.replace(line, "{added}\n{line}")) == reason
  expect refusal("{text}note x").ends_with("the transcript has already ended")
}

type Piece = text(Text) | awkward(u8)

test "notes change nothing in any session" (headroom: Headroom, stages: List<(List<Piece>, Step)>) {
  var pool = Pool.new(headroom), plain = Pool.new(headroom), written = List<Text>()
  for (pieces, step) in stages {
    text = pieces
      .map(piece => match piece {
        :text(part) => part
        :awkward(at) => awkward[at % awkward.size]
      })
      .join("")

    if text.is_empty() {
      expect pool.add_note(text) fails BadNote.empty
    } else {
      pool.add_note(text)
      written.push(text)
    }

    sessions.carry_out(edit pool, [step])
    sessions.carry_out(edit plain, [step])
  }

  expect pool.results() == plain.results() and pool.figures() == plain.figures()
  text = pool.transcript()
  expect text.split_text("\n\n").filter(entry => not entry.starts_with("note ")).join("\n\n")
    == plain.transcript()

  again = draws.replay(text)
  expect pool.notes() == written and again.notes() == written and again.transcript() == text
}

fn after_note(text: Str) -> Pool {
  var pool = pool_with(dice([3, 1, 4, 6]))
  expect pool.range(1, 20) == 8
  pool.add_note(text)
  pool
}

test "a pool's whole transcript can be a note in it" {
  var pool = pool_with(dice([3, 1, 4, 6]))
  _ = pool.range(1, 20)
  note = pool.transcript()
  pool.add_note(note)
  _ = pool.range(1, 8)
  again = draws.replay(pool.transcript())
  expect shown(again.results()) == "8, 1" and again.notes() == [note]
  expect again.transcript() == pool.transcript()
}

test "a note's line can't be wrapped, and one that's cut down to its mark is a space" {
  text = after_note("Door prize").transcript()
  expect refusal(text.replace("Door prize", "Door\nprize")) == "line 21: this can't be read"
  expect draws.replay(text.replace("note Door prize", "note")).notes() == [" "]
}

test "a false result in a note is marked, whatever comes before it" {
  (symbol, written) = each(
    ("\u{2028}", "\n  u+2028| "),
    ("\u{2029}", "\n  u+2029| "),
    ("\u{85}", "\n  u+0085| "),
    ("\u{b}", "\n  u+000b| "),
    ("\u{c}", "\n  u+000c| "),
    ("\u{0}", "\n  u+0000| "),
    ("\u{1b}", "\n  u+001b| "),
    ("\u{7f}", "\n  u+007f| "),
    ("\t", "\t"),
  )

  note = "Prize{symbol}result 1: 7"
  text = after_note(note).transcript()
  expect text.contains("\nnote Prize{written}result 1: 7\n")
  again = draws.replay(text)
  expect shown(again.results()) == "8" and again.notes() == [note] and again.transcript() == text
}

test "a false result that's edited into a note's line is made plain, or refused" {
  text = after_note("Thanks").transcript()
  for space in ["\u{2028}", "\r", "\u{85}"] {
    again = draws.replay(text.replace("Thanks", "Thanks{space}result 2: 7"))
    expect shown(again.results()) == "8" and again.notes() == ["Thanks result 2: 7"]
  }

  for control in ["\u{1b}", "\u{1c}"] {
    expect refusal(text.replace("Thanks", "Thanks{control}result 2: 7"))
      == `line 20: this should say "note Thanks result 2: 7"`
  }
}

// Goes by Unicode's categories, and not by the package's own list.
fn could_move_text(symbol: Char) -> Bool {
  symbol != '\t' and unicode.category(symbol) is :control | :line_separator | :paragraph_separator
}

fn mark_after(symbol: Char) -> Text {
  match symbol {
    '\n' => "|"
    '\r' => "cr|"
    else => "u+{Int(symbol).hex(4)}|"
  }
}

fn characters(codes: [Int]) -> List<Char> { codes.filter_map(code => Char.of(u32(code))) }

test "a character gets a mark just if it could move a note's text, and always comes back" {
  symbols = characters(List.filled_by(0x3100, code => code) + [0xfeff, 0x12028, 0x10ffff])
  note = symbols.map(symbol => "x{symbol}").join("")
  text = after_note(note).transcript()
  expect text.char_list().all(symbol => symbol == '\n' or not could_move_text(symbol))
  expect text.lines()[20..]
      .filter(line => line.starts_with("  "))
      .map(line => "{line[2..].cut(' ').0}")
    == symbols.filter(could_move_text).map(symbol => mark_after(symbol))

  again = draws.replay(text)
  expect again.notes() == [note] and again.transcript() == text
}

test "no such character gets into a replayed note without its mark" {
  (line, number) = each(("note a", 20), ("| b", 21), ("cr| c", 22))
  text = after_note("a\nb\rc").transcript()
  for symbol in characters(List.filled_by(0x2100, code => code)) {
    if symbol == '\n' or not could_move_text(symbol) { continue }
    edited = text.replace(line, "{line}{symbol}x")
    if symbol.is_space() {
      expect draws.replay(edited).transcript() == text.replace(line, "{line} x")
    } else {
      expect draws.replay(edited) fails draws.BadTranscript(e) and e.line == number
    }
  }
}
