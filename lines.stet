// How a transcript's text is split into lines and words, and what a line may hold.

part proofs/lines

import unicode

// Returns the line with an ordinary space for each white space character.
pub fn with_ordinary_spaces(line: Str) -> Text {
  claim result == ordinarily_spaced(line)

  // Most lines have only ordinary spaces, and needn't be decoded.
  if line.bytes.all(byte => ' ' <= byte <= '~') {
    proof printable_is_ordinarily_spaced(line)
    return line
  }

  spaced =
    Text.from_chars(line.char_list().map(symbol => if symbol.is_space() { ' ' } else { symbol }))
  proof unicode.utf8_round_trips_text(spaced)
  spaced
}

// Whether a note's line has to end at this character, since a viewer or a terminal may act on it.
pub fn ends_a_line(symbol: Char) -> Bool {
  claim result == is_line_ender(Int(symbol))

  symbol is '\u{0}'..='\u{8}' | '\n'..='\u{1f}' | '\u{7f}'..='\u{9f}' | '\u{2028}' | '\u{2029}'
}

// Returns the rest of a line, after its first word and the one space that follows that, with a
// space for each character that could end a line.
pub fn after_first_word(line: Str) -> Text {
  claim has_no_cr_or_lf(result) and is_safe_to_show(result)
  claim if not words_in(line).is_empty() and are_safe_to_show(words_in(line)) {
    words_in(result) == words_in(line)[1..]
  }

  claim every start: Int, end: Int {
    if has_first_word(line, start, end) and is_safe_to_show(line) {
      result == line.bytes[end + 1..]
    }
  }

  symbols = line.char_list()
  var at = 0
  while at < symbols.size and symbols[at].is_space() {
    invariant every i in 0..at { is_white_space(utf8_chars(line)[i]) }

    at += 1
  }

  spec word_start = at
  while at < symbols.size and not symbols[at].is_space() { at += 1 }

  kept = symbols[min(at + 1, symbols.size)..]
  rest = Text.from_chars(kept.map(symbol => if ends_a_line(symbol) { ' ' } else { symbol }))
  proof rest_has_the_other_words(line, word_start, at, rest)
  prove every start: Int, end: Int {
    if has_first_word(line, start, end) and is_safe_to_show(line) { rest == line.bytes[end + 1..] }
  } by {
    rest_is_exact(line, word_start, at, rest, start, end)
  }

  rest
}

// The claims are written in terms of the definitions below. These ones say how a text is read.

pub spec fn is_blank(line: [u8]) -> Bool {
  every n in utf8_chars(line) { is_blank_char(n) }
}

pub spec fn without_blanks(lines: [List<u8>]) -> [List<u8>] {
  lines.filter(line => not is_blank(line))
}

// One line's words, whatever white space parts them.
pub spec fn words_in(line: [u8]) -> [List<u8>] { ordinarily_spaced(line).word_list() }

pub spec fn words_by_line(lines: [List<u8>]) -> [List<List<u8>>] {
  lines.map(line => words_in(line))
}

// This is what `with_ordinary_spaces` returns.
pub spec fn ordinarily_spaced(line: [u8]) -> [u8] {
  opaque
  spaced_utf8(utf8_chars(line))
}

spec fn spaced_utf8(chars: [Int]) -> [u8] {
  unicode.utf8_of_chars(chars.map(n => if is_white_space(n) { 0x20 } else { n }))
}

// Unicode's White_Space property.
spec fn is_white_space(n: Int) -> Bool {
  n is 0x9..=0xd | 0x20 | 0x85 | 0xa0 | 0x1680 | 0x2000..=0x200a
    or n is 0x2028 | 0x2029 | 0x202f | 0x205f | 0x3000
}

// These say that a viewer shows a line as it was written.

// No viewer would break a line at any of this text, and no terminal would take any as a command.
pub spec fn is_safe_to_show(text: [u8]) -> Bool {
  every n in utf8_chars(text) { not is_line_ender(n) }
}

pub spec fn are_safe_to_show(texts: [List<u8>]) -> Bool {
  every text in texts { is_safe_to_show(text) }
}

// Every control character but tab, and the line and paragraph separators.
pub spec fn is_line_ender(n: Int) -> Bool {
  n != 0x9 and n is 0..=0x1f | 0x7f..=0x9f | 0x2028 | 0x2029
}

// These say that a replay gets back the lines that were written.

// The line comes back whole if it's joined to others and split again. No line is indented by more
// than two spaces, so its third byte shows that it won't be dropped as blank.
pub spec fn survives_splitting(line: [u8]) -> Bool {
  has_no_cr_or_lf(line) and line.size >= 3 and is_printable(line[..3]) and line[2] != ' '
}

pub spec fn all_survive_splitting(lines: [List<u8>]) -> Bool {
  every line in lines { survives_splitting(line) }
}

pub spec fn has_no_cr_or_lf(text: [u8]) -> Bool {
  every byte in text { byte != '\r' and byte != '\n' }
}

// Whether a text is these lines and some blank ones, and is ready for another.
pub spec fn is_made_of(text: [u8], lines: [List<u8>]) -> Bool {
  without_blanks(text.line_list()) == lines
    and (text.is_empty() or (text[0] < 128 and text[text.size - 1] == '\n'))
}

// These describe printable ASCII, which is all that a transcript has outside its notes' text.

pub spec fn is_printable(text: [u8]) -> Bool {
  every byte in text { ' ' <= byte <= '~' }
}

// Every line but a note's is like this, so it's safe to show, and survives splitting.
pub spec fn is_ascii_line(line: [u8]) -> Bool {
  is_printable(line) and line.size >= 3 and line[2] != ' '
}

pub spec fn are_ascii_lines(lines: [List<u8>]) -> Bool {
  every line in lines { is_ascii_line(line) }
}

pub spec fn is_word(text: [u8]) -> Bool {
  not text.is_empty() and every byte in text { ' ' < byte <= '~' }
}

// Whether there's a word from `start` to `end`, with only ordinary spaces before it, and one after.
pub spec fn has_first_word(line: [u8], start: Int, end: Int) -> Bool {
  0 <= start < end < line.size
    and (every at in 0..start { line[at] == ' ' })
    and is_word(line[start..end])
    and line[end] == ' '
}
