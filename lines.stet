// How a replay reads a line's spaces, and what the proofs need to know about splitting text into
// lines and words.

import unicode

// Returns the line with an ordinary space for each white space character.
pub fn with_plain_spaces(line: Str) -> Text {
  claim result == plainly_spaced(line)

  // Most lines have only ordinary spaces, and needn't be decoded.
  if line.bytes.all(byte => ' ' <= byte <= '~') {
    proof printable_is_plainly_spaced(line)
    return line
  }

  plain =
    Text.from_chars(line.char_list().map(symbol => if symbol.is_space() { ' ' } else { symbol }))
  proof unicode.utf8_round_trips_text(plain)
  plain
}

// Returns the rest of a line, after its first word and the one space that follows that. The other
// spaces stay as they are, apart from any that could end a line.
pub fn after_first_word(line: Str) -> Text {
  symbols = line.char_list()
  var at = 0
  while at < symbols.size and symbols[at].is_space() { at += 1 }
  while at < symbols.size and not symbols[at].is_space() { at += 1 }
  if at == symbols.size { return "" }
  Text.from_chars(symbols[at + 1..].map(symbol => if symbol is '\r' | '\n' { ' ' } else { symbol }))
}

pub spec fn plainly_spaced(line: [u8]) -> [u8] {
  opaque
  unicode.utf8_of_chars(utf8_chars(line).map(n => if is_white_space(n) { 0x20 } else { n }))
}

// Unicode's White_Space property.
spec fn is_white_space(n: Int) -> Bool {
  n is 0x9..=0xd | 0x20 | 0x85 | 0xa0 | 0x1680 | 0x2000..=0x200a
    or n is 0x2028 | 0x2029 | 0x202f | 0x205f | 0x3000
}

// The words of each line that isn't blank, whatever white space parts them.
pub spec fn words_read_from(lines: [List<u8>]) -> [List<List<u8>>] {
  without_blanks(lines).map(line => plainly_spaced(line).word_list())
}

pub spec fn is_blank(line: [u8]) -> Bool {
  every n in utf8_chars(line) { is_blank_char(n) }
}

pub spec fn without_blanks(lines: [List<u8>]) -> [List<u8>] {
  lines.filter(line => not is_blank(line))
}

// The words of lines that were written with ordinary spaces.
pub spec fn words_of(lines: [List<u8>]) -> [List<List<u8>>] { lines.map(line => line.word_list()) }

pub spec fn is_printable(text: [u8]) -> Bool {
  every byte in text { ' ' <= byte <= '~' }
}

// Such a line survives being joined to others and split again. No line is indented by more than two
// spaces, so its third byte shows that it isn't blank.
pub spec fn is_plain(line: [u8]) -> Bool {
  is_printable(line) and line.size >= 3 and line[2] != ' '
}

pub spec fn are_plain(lines: [List<u8>]) -> Bool {
  every line in lines { is_plain(line) }
}

// Whether a text is these lines and some blank ones, and is ready for another.
pub spec fn is_made_of(text: [u8], lines: [List<u8>]) -> Bool {
  without_blanks(text.line_list()) == lines
    and (text.is_empty() or (text[0] < 128 and text[text.size - 1] == '\n'))
}

pub proof fn adding_a_line(text: [u8], lines: [List<u8>], line: [u8]) {
  require is_made_of(text, lines), is_plain(line)
  claim is_made_of(text + line + "\n", lines + [line])

  text_is_not_blank(line, 2)
}

proof fn text_is_not_blank(line: [u8], at: Int) {
  require is_printable(line), 0 <= at < line.size, line[at] != ' '
  decreases at
  claim not is_blank(line)

  if at > 0 { text_is_not_blank(line[1..], at - 1) }
}

pub proof fn plain_lines_read_back(lines: [List<u8>]) {
  require are_plain(without_blanks(lines))
  claim words_read_from(lines) == words_of(without_blanks(lines))

  prove every line in without_blanks(lines) { plainly_spaced(line) == line } by {
    printable_is_plainly_spaced(line)
  }
}

proof fn printable_is_plainly_spaced(line: [u8]) {
  require is_printable(line)
  claim plainly_spaced(line) == line

  printable_decodes_to_printable(line)
  unicode.utf8_round_trips_text(line)
}

proof fn printable_decodes_to_printable(line: [u8]) {
  require is_printable(line)
  claim every n in utf8_chars(line) { 0x20 <= n <= 0x7e }

  if not line.is_empty() { printable_decodes_to_printable(line[1..]) }
}

pub spec fn is_word(text: [u8]) -> Bool {
  not text.is_empty() and every byte in text { ' ' < byte <= '~' }
}

pub proof fn adding_a_word(line: [u8], word: [u8]) {
  require is_word(word)
  decreases line.size
  claim (line + " " + word).word_list() == line.word_list() + [word]

  start = line.word_start(0)
  if start == line.size { return }

  end = line.word_end(start + 1)
  adding_a_word(line[end..], word)
}

pub proof fn one_word(word: [u8]) {
  require is_word(word)
  claim word.word_list() == [word]
}
