fn split(text: Str) -> List<Text> {
  Note.of(text).lines.map(line => "{line.lead.name} {line.text}")
}

expect Note.of("") fails :empty

test "a note is split at each kind of line break" {
  expect split(" Zoë  李明 ") == ["start  Zoë  李明 "]
  expect split("a\nb\r\nc\rd") == ["start a", "lf b", "crlf c", "cr d"]
  expect split("a\tb\r\u{1b}\nc") == ["start a\tb", "cr ", "other ", "lf c"]
  expect split("\n\r\r\n") == ["start ", "lf ", "cr ", "crlf "]
}

test "a note gives back its text" (parts: List<(Lead, Text)>) {
  text = parts.map(((lead, part)) => "{lead.line_break()}{part}").join("")
  if not text.is_empty() { expect Note.of(text).text() == text }
}
