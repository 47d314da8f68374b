// A user's remark, kept as the lines that a transcript shows it in.

import ./lines {
  adding_any_text, after_first_word, has_first_word, has_no_break, is_blank,
  printable_is_plainly_spaced, with_plain_spaces, without_blanks, words_in,
}
import ./wording { note_line, note_line_splits, note_lines }

// What comes before a line of a note, and the word that begins that line in a transcript. The mark
// keeps the line from passing for working, and lets a replay restore the very same line break.
pub table Lead | line_break: Str | mark: Str {
  start        | ""              | "note"
  lf           | "\n"            | "|"
  crlf         | "\r\n"          | "crlf|"
  cr           | "\r"            | "cr|"
}

pub data Line { lead: Lead, text: Text }

pub type Note { pub readonly lines: List<Line> }
  claim make_a_note(@lines)

pub type BadNote = empty

BadNote is Shown {
  fn text(self) -> Text { "a note can't be empty" }
}

const line_breaks = ascii_set("\r\n")

pub fn Note.of(text: Str) -> Note fails BadNote {
  claim fails == text.is_empty()
  claim if succeeds { joined(result.lines) == text }

  if text.is_empty() { fail :empty }
  var lines = List<Line>(), lead = Lead.start, rest = text
  while rest.bytes.find_in(line_breaks) is some(end) {
    invariant are_well_formed(lines) and (lead is :start) == lines.is_empty()
    invariant joined(lines) + lead.line_break + rest == text

    lines.push(Line { lead, text: rest[..end] })
    lead = if rest[end] == '\n' {
      :lf
    } else if rest[end..].starts_with("\r\n") {
      :crlf
    } else {
      :cr
    }

    rest = rest[end + lead.line_break.size..]
  }

  lines.push(Line { lead, text: rest })
  Note { lines }
}

// Reads the note that begins on a transcript's line, and goes on in any marked lines that follow.
internal fn Note.read(first: Str, following: [Str]) -> Note {
  proved require has_mark(first, :start)
  claim result.is_read_from([first] + without_blanks(following))

  var lines: List<Line> = [Line.read(:start, first)]
  spec var done = 0
  for at, line in following {
    invariant done == at
    invariant lines.size >= 1 and are_well_formed(lines)
    invariant are_read_from(lines, [first] + without_blanks(following[..at]))

    if not line.is_blank() {
      lead = continuing_lead(line) else break
      lines.push(Line.read(lead, line))
    }

    spec done += 1
  }

  spec seen = [first] + without_blanks(following)
  proof filter_join(following[..done], following[done..], line => not is_blank(line))
  prove lines.size <= seen.size and are_read_from(lines, seen[..lines.size])
  prove lines.size == seen.size or not continues(words_in(seen[lines.size]))

  // A note of only white space may have lost it on the way, and that mustn't change the verdict.
  if lines.size == 1 and lines[0].text.is_empty() {
    proof adding_any_text("note", "")
    proof adding_any_text("note", " ")
    proof printable_is_plainly_spaced(" ")
    proof printable_is_plainly_spaced("")
    lines[0].text = " "
  }

  Note { lines }
}

fn Line.read(lead: Lead, written: Str) -> Line {
  proved require has_mark(written, lead)
  claim result.lead == lead and has_no_break(result.text) and result.is_read_from(written)

  line = Line { lead, text: after_first_word(written) }
  prove every original: Line {
    if written == note_line(original) and has_no_break(original.text) { line == original }
  } by {
    note_line_splits(original)
    prove has_first_word(
      written,
      if lead is :start { 0 } else { 2 },
      written.size - original.text.size - 1,
    )
  }

  line
}

fn continuing_lead(line: Str) -> Lead? {
  claim (result is not none) == continues(words_in(line))
  claim if result is some(lead) { lead is not :start and has_mark(line, lead) }

  plain = with_plain_spaces(line)
  word = try plain.words().first()
  Lead.all.first_where(lead => lead is not :start and lead.mark == word)
}

pub fn Note.text(self) -> Text {
  claim result == joined(@lines)

  var text = ""
  for line in @lines { text.add("{line.lead.line_break}{line.text}") }
  text
}

// The claims are written in terms of these definitions.

pub spec fn joined(lines: [Line]) -> [u8] {
  lines.flat_map(line => line.lead.line_break + line.text)
}

pub spec fn make_a_note(lines: [Line]) -> Bool {
  are_well_formed(lines) and (lines.size > 1 or (lines.size == 1 and not lines[0].text.is_empty()))
}

spec fn are_well_formed(lines: [Line]) -> Bool {
  every at, line in lines {
    (line.lead is :start) == (at == 0) and has_no_break(line.text)
  }
}

spec fn has_mark(line: [u8], lead: Lead) -> Bool {
  words_in(line).size > 0 and words_in(line)[0] == lead.mark
}

// Whether a line with these words belongs to the note before it.
pub spec fn continues(words: [List<u8>]) -> Bool {
  words.size > 0 and (words[0] == "|" or words[0] == "crlf|" or words[0] == "cr|")
}

// The note has the words of the first few lines, and the next doesn't continue it. If those lines
// are just as some note was written, it's that very note.
pub spec fn Note.is_read_from(self, written: [List<u8>]) -> Bool {
  @lines.size <= written.size
    and (@lines.size == written.size or not continues(words_in(written[@lines.size])))
    and (every at, line in @lines { words_in(note_line(line)) == words_in(written[at]) })
    and every original: Note {
      if written[..@lines.size] == note_lines(original.lines) { self == original }
    }
}

spec fn are_read_from(lines: [Line], written: [List<u8>]) -> Bool {
  lines.size == written.size and every at, line in lines { line.is_read_from(written[at]) }
}

spec fn Line.is_read_from(self, written: [u8]) -> Bool {
  words_in(note_line(self)) == words_in(written) and every original: Line {
    if written == note_line(original) and has_no_break(original.text) { self == original }
  }
}
