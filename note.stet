// A user's remark, kept as the lines that a transcript shows it in.

import ./lines {
  adding_any_text, after_first_word, are_safe_to_show, ends_a_line, has_first_word, has_no_cr_or_lf,
  is_blank, is_safe_to_show, printable_is_ordinarily_spaced, with_ordinary_spaces, without_blanks,
  words_in,
}
import ./wording { mark_of, note_line, note_line_splits, note_lines }

// What comes before a line of a note.
pub type Lead = start | lf | crlf | cr | other(OtherEnder)

pub type OtherEnder = Char where ends_a_line(it) and it is not '\n' | '\r'

fn Lead.line_break(self) -> Text {
  claim result == break_of(self)

  match self {
    :start => ""
    :lf => "\n"
    :crlf => "\r\n"
    :cr => "\r"
    :other(symbol) => "{symbol}"
  }
}

// Returns the word that begins the line in a transcript. It keeps the line from passing for
// working, and lets a replay restore the very same line break.
pub fn Lead.mark(self) -> Text {
  claim result == mark_of(self)

  match self {
    :start => "note"
    :lf => "|"
    :crlf => "crlf|"
    :cr => "cr|"
    :other(symbol) => "u+{Int(symbol).hex(4)}|"
  }
}

pub data Line { lead: Lead, text: Text }

pub type Note { pub readonly lines: List<Line> }
  claim make_a_note(@lines)

pub type BadNote = empty

BadNote is Shown {
  fn text(self) -> Text { "a note can't be empty" }
}

pub fn Note.of(text: Str) -> Note fails BadNote {
  claim fails == text.is_empty()
  claim if succeeds { joined(result.lines) == text }

  if text.is_empty() { fail :empty }
  var lines = List<Line>(), line = Line { lead: :start, text: "" }
  for symbol in text.chars {
    invariant are_well_formed(lines + [line])
    invariant joined(lines) + break_of(line.lead) + line.text + _rest == text

    if not ends_a_line(symbol) {
      proof utf8_chars_join(line.text, "{symbol}")
      line.text.push_char(symbol)
    } else if symbol == '\n' and line.lead is :cr and line.text.is_empty() {
      line.lead = :crlf
    } else {
      lines.push(line)
      line = Line { lead: lead_after(symbol), text: "" }
    }
  }

  lines.push(line)
  Note { lines }
}

fn lead_after(symbol: Char) -> Lead {
  require ends_a_line(symbol)

  match symbol {
    '\n' => :lf
    '\r' => :cr
    else => :other(symbol)
  }
}

// Reads the note that begins on a transcript's line, and goes on in any marked lines that follow.
//
// A character that should have had a mark is read as a space. If it was white space, the line has
// the same words as before, so a replay accepts it. If it was any other control character, such as
// ESC, the words differ, so the replay refuses the line when it writes the note again.
//
// It can't be `pub` while it has a `proved require`, as CONTRIBUTING.md explains.
internal fn Note.read(first: Str, following: [Str]) -> Note {
  proved require has_mark(first, :start)
  claim result.is_read_from([first] + without_blanks(following))

  var lines: List<Line> = [Line.read(:start, first)]
  spec var done = 0
  for at, line in following {
    invariant done == at
    invariant lines.size >= 1 and are_well_formed(lines)
    invariant are_read_from(lines, [first] + without_blanks(following[..at]))

    if not line.is_blank() {
      lead = continuing_lead(line) else break
      lines.push(Line.read(lead, line))
    }

    spec done += 1
  }

  spec seen = [first] + without_blanks(following)
  proof filter_join(following[..done], following[done..], line => not is_blank(line))
  prove lines.size <= seen.size and are_read_from(lines, seen[..lines.size])
  prove lines.size == seen.size or not continues(words_in(seen[lines.size]))

  // A note of only white space may have lost it on the way, and that mustn't change the verdict.
  if lines.size == 1 and lines[0].text.is_empty() {
    proof adding_any_text("note", "")
    proof adding_any_text("note", " ")
    proof printable_is_ordinarily_spaced(" ")
    proof printable_is_ordinarily_spaced("")
    lines[0].text = " "
  }

  Note { lines }
}

fn Line.read(lead: Lead, written: Str) -> Line {
  proved require has_mark(written, lead)
  claim result.lead == lead and result.has_safe_text() and result.is_read_from(written)

  line = Line { lead, text: after_first_word(written) }
  prove every original: Line {
    if written == note_line(original) and original.has_safe_text() { line == original }
  } by {
    note_line_splits(original)
    wording.note_line_is_safe(original)
    prove has_first_word(
      written,
      if lead is :start { 0 } else { 2 },
      written.size - original.text.size - 1,
    )
  }

  line
}

fn continuing_lead(line: Str) -> Lead? {
  claim (result is not none) == continues(words_in(line))
  claim if result is some(lead) { lead is not :start and has_mark(line, lead) }

  spaced = with_ordinary_spaces(line)
  lead_marked(try spaced.words().first())
}

fn lead_marked(word: Str) -> Lead? {
  claim every lead: Lead {
    (result == some(lead)) == (lead is not :start and mark_of(lead) == word)
  }

  match word {
    "|" => :lf
    "crlf|" => :crlf
    "cr|" => :cr
    else => {
      code = try (try word.bytes.slice(2, 6)).parse_digits(16)
      lead = Lead.other(try OtherEnder.of(try Char.of(try u32.of(code))))
      if lead.mark() == word { lead } else { none }
    }
  }
}

pub fn Note.text(self) -> Text {
  claim result == joined(@lines)

  var text = ""
  for line in @lines { text.add("{line.lead.line_break()}{line.text}") }
  text
}

// The claims are written in terms of these definitions.

pub spec fn joined(lines: [Line]) -> [u8] {
  lines.flat_map(line => break_of(line.lead) + line.text)
}

spec fn break_of(lead: Lead) -> [u8] {
  match lead {
    :start => ""
    :lf => "\n"
    :crlf => "\r\n"
    :cr => "\r"
    :other(symbol) => "{symbol}"
  }
}

pub spec fn make_a_note(lines: [Line]) -> Bool {
  are_well_formed(lines) and (lines.size > 1 or (lines.size == 1 and not lines[0].text.is_empty()))
}

spec fn are_well_formed(lines: [Line]) -> Bool {
  every at, line in lines { (line.lead is :start) == (at == 0) and line.has_safe_text() }
}

pub spec fn Line.has_safe_text(self) -> Bool { has_no_cr_or_lf(@text) and is_safe_to_show(@text) }

spec fn has_mark(line: [u8], lead: Lead) -> Bool {
  words_in(line).size > 0 and words_in(line)[0] == mark_of(lead)
}

// Whether a line with these words belongs to the note before it.
pub spec fn continues(words: [List<u8>]) -> Bool {
  words.size > 0 and any lead: Lead { lead is not :start and words[0] == mark_of(lead) }
}

// The note has the words of the first few lines, and the next doesn't continue it. If those lines
// are just as some note was written, it's that very note.
pub spec fn Note.is_read_from(self, written: [List<u8>]) -> Bool {
  @lines.size <= written.size
    and (@lines.size == written.size or not continues(words_in(written[@lines.size])))
    and (every at, line in @lines { line.has_words_of(written[at]) })
    and every original: Note {
      if written[..@lines.size] == note_lines(original.lines) { self == original }
    }
}

spec fn are_read_from(lines: [Line], written: [List<u8>]) -> Bool {
  lines.size == written.size and every at, line in lines { line.is_read_from(written[at]) }
}

spec fn Line.is_read_from(self, written: [u8]) -> Bool {
  @has_words_of(written) and every original: Line {
    if written == note_line(original) and original.has_safe_text() { self == original }
  }
}

// A word with a control character is the only kind that isn't kept.
spec fn Line.has_words_of(self, written: [u8]) -> Bool {
  has_mark(written, @lead)
    and if are_safe_to_show(words_in(written)) { words_in(note_line(self)) == words_in(written) }
}
