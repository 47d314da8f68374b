// A user's remark, kept as the lines that a transcript shows it in.

import ./lines { after_first_word, with_plain_spaces }

// What comes before a line of a note, and the word that begins that line in a transcript. The mark
// keeps the line from passing for working, and lets a replay restore the very same line break.
pub table Lead | line_break: Str | mark: Str {
  start        | ""              | "note"
  lf           | "\n"            | "|"
  crlf         | "\r\n"          | "crlf|"
  cr           | "\r"            | "cr|"
}

pub data Line { lead: Lead, text: Text }

pub type Note { pub readonly lines: List<Line> }
  claim make_a_note(@lines)

pub type BadNote = empty

BadNote is Shown {
  fn text(self) -> Text { "a note can't be empty" }
}

const line_breaks = ascii_set("\r\n")

pub fn Note.of(text: Str) -> Note fails BadNote {
  claim fails == text.is_empty()
  claim if succeeds { joined(result.lines) == text }

  if text.is_empty() { fail :empty }
  var lines = List<Line>(), lead = Lead.start, rest = text
  while rest.bytes.find_in(line_breaks) is some(end) {
    lines.push(Line { lead, text: rest[..end] })
    lead = if rest[end] == '\n' {
      :lf
    } else if rest[end..].starts_with("\r\n") {
      :crlf
    } else {
      :cr
    }

    rest = rest[end + lead.line_break.size..]
  }

  lines.push(Line { lead, text: rest })
  Note { lines }
}

// Reads the note that begins on a transcript's line, and goes on in any marked lines that follow.
pub fn Note.read(first: Str, following: [Str]) -> Note {
  var lines: List<Line> = [Line { lead: :start, text: after_first_word(first) }]
  for line in following {
    if line.is_blank() { continue }
    lead = continuing_lead(line) else break
    lines.push(Line { lead, text: after_first_word(line) })
  }

  // A note of only white space may have lost it on the way, and that mustn't change the verdict.
  if lines.size == 1 and lines[0].text.is_empty() { lines[0].text = " " }
  Note { lines }
}

fn continuing_lead(line: Str) -> Lead? {
  plain = with_plain_spaces(line)
  word = try plain.words().first()
  Lead.all.first_where(lead => lead is not :start and lead.mark == word)
}

pub fn Note.text(self) -> Text {
  claim result == joined(@lines)

  var text = ""
  for line in @lines { text.add("{line.lead.line_break}{line.text}") }
  text
}

// The claims are written in terms of these definitions.

pub spec fn joined(lines: [Line]) -> [u8] {
  lines.flat_map(line => line.lead.line_break + line.text)
}

pub spec fn make_a_note(lines: [Line]) -> Bool {
  are_well_formed(lines) and (lines.size > 1 or (lines.size == 1 and not lines[0].text.is_empty()))
}

pub spec fn are_well_formed(lines: [Line]) -> Bool {
  every at, line in lines {
    (line.lead is :start) == (at == 0)
      and every byte in line.text.bytes { byte != '\r' and byte != '\n' }
  }
}
