// What the proofs need to know about splitting text into lines and words.

pub spec fn is_blank(line: [u8]) -> Bool {
  every n in utf8_chars(line) { is_blank_char(n) }
}

pub spec fn without_blanks(lines: [List<u8>]) -> [List<u8>] {
  lines.filter(line => not is_blank(line))
}

pub spec fn words_of(lines: [List<u8>]) -> [List<List<u8>>] { lines.map(line => line.word_list()) }

pub spec fn is_printable(text: [u8]) -> Bool {
  every byte in text { ' ' <= byte <= '~' }
}

// Such a line survives being joined to others and split again. No line is indented by more than two
// spaces, so its third byte shows that it isn't blank.
pub spec fn is_plain(line: [u8]) -> Bool {
  is_printable(line) and line.size >= 3 and line[2] != ' '
}

pub spec fn are_plain(lines: [List<u8>]) -> Bool {
  every line in lines { is_plain(line) }
}

// Whether a text is these lines and some blank ones, and is ready for another.
pub spec fn is_made_of(text: [u8], lines: [List<u8>]) -> Bool {
  without_blanks(text.line_list()) == lines
    and (text.is_empty() or (text[0] < 128 and text[text.size - 1] == '\n'))
}

pub proof fn adding_a_line(text: [u8], lines: [List<u8>], line: [u8]) {
  require is_made_of(text, lines), is_plain(line)
  claim is_made_of(text + line + "\n", lines + [line])

  text_is_not_blank(line, 2)
}

proof fn text_is_not_blank(line: [u8], at: Int) {
  require is_printable(line), 0 <= at < line.size, line[at] != ' '
  decreases at
  claim not is_blank(line)

  if at > 0 { text_is_not_blank(line[1..], at - 1) }
}

pub spec fn is_word(text: [u8]) -> Bool {
  not text.is_empty() and every byte in text { ' ' < byte <= '~' }
}

pub proof fn adding_a_word(line: [u8], word: [u8]) {
  require is_word(word)
  decreases line.size
  claim (line + " " + word).word_list() == line.word_list() + [word]

  start = line.word_start(0)
  if start == line.size { return }

  end = line.word_end(start + 1)
  adding_a_word(line[end..], word)
}

pub proof fn one_word(word: [u8]) {
  require is_word(word)
  claim word.word_list() == [word]
}
