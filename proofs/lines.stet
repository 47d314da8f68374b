// What the proofs need to know about joining and splitting lines and words.

part of lines

// A line or a word that's added at the end of a text is the last that it splits into.

pub proof fn adding_a_line(text: [u8], lines: [List<u8>], line: [u8]) {
  require is_made_of(text, lines), survives_splitting(line)
  claim is_made_of(text + line + "\n", lines + [line])

  text_is_not_blank(line, 2)
}

proof fn text_is_not_blank(line: [u8], at: Int) {
  require 0 <= at < line.size, is_printable(line[..at + 1]), line[at] != ' '
  decreases at
  claim not is_blank(line)

  if at > 0 { text_is_not_blank(line[1..], at - 1) }
}

pub proof fn adding_a_word(line: [u8], word: [u8]) {
  require is_word(word)
  decreases line.size
  claim (line + " " + word).word_list() == line.word_list() + [word]

  start = line.word_start(0)
  if start == line.size { return }

  end = line.word_end(start + 1)
  adding_a_word(line[end..], word)
}

pub proof fn one_word(word: [u8]) {
  require is_word(word)
  claim word.word_list() == [word]
}

// Printable ASCII decodes to itself.

pub proof fn printable_is_ordinarily_spaced(line: [u8]) {
  require is_printable(line)
  claim ordinarily_spaced(line) == line

  printable_decodes_to_printable(line)
  unicode.utf8_round_trips_text(line)
}

proof fn printable_decodes_to_printable(line: [u8]) {
  require is_printable(line)
  claim every n in utf8_chars(line) { 0x20 <= n <= 0x7e }

  if not line.is_empty() { printable_decodes_to_printable(line[1..]) }
}

proof fn printable_decodes_to_itself(text: [u8]) {
  require is_printable(text)
  claim utf8_chars(text) == text.map(byte => Int(byte))

  if not text.is_empty() { printable_decodes_to_itself(text[1..]) }
}

// A line in any language can be cut after its first word, and put together again.

spec fn is_first_word(chars: [Int], start: Int, end: Int) -> Bool {
  0 <= start <= end <= chars.size
    and (every at in 0..start { is_white_space(chars[at]) })
    and (every at in start..end { not is_white_space(chars[at]) })
    and (end == chars.size or (start < end and is_white_space(chars[end])))
}

spec fn are_code_points(chars: [Int]) -> Bool {
  every n in chars { 0 <= n <= 0x10ffff }
}

spec fn chars_after(chars: [Int], end: Int) -> [Int] {
  if not 0 <= end < chars.size { return [] }
  chars[end + 1..].map(n => if is_line_ender(n) { 0x20 } else { n })
}

proof fn rest_has_the_other_words(line: [u8], start: Int, end: Int, rest: [u8]) {
  require is_utf8(line), is_first_word(utf8_chars(line), start, end)
  require is_utf8(rest), utf8_chars(rest) == chars_after(utf8_chars(line), end)
  claim has_no_cr_or_lf(rest) and is_safe_to_show(rest)
  claim if not words_in(line).is_empty() and are_safe_to_show(words_in(line)) {
    words_in(rest) == words_in(line)[1..]
  }

  chars = utf8_chars(line)
  unicode.utf8_round_trips_text(line)
  unicode.utf8_round_trips_text(rest)
  encoding_adds_no_ascii(utf8_chars(rest))
  first_word_is_alone(chars[..end], start)
  if end < chars.size and are_safe_to_show(words_in(line)) {
    words_keep_all_but_spaces(chars)
    words_part_at_a_space(chars, end)
    prove spaced_utf8(utf8_chars(rest)) == spaced_utf8(chars[end + 1..])
  }
}

proof fn rest_is_exact(
  line: [u8],
  start: Int,
  end: Int,
  rest: [u8],
  byte_start: Int,
  byte_end: Int,
) {
  require is_utf8(line), is_first_word(utf8_chars(line), start, end)
  require is_utf8(rest), utf8_chars(rest) == chars_after(utf8_chars(line), end)
  require has_first_word(line, byte_start, byte_end), is_safe_to_show(line)
  claim rest == line[byte_end + 1..]

  (head, tail) = (line[..byte_end + 1], line[byte_end + 1..])
  utf8_chars_cut(line, byte_end + 1)
  printable_decodes_to_itself(head)

  // The head has one byte for each character, so its word lies at the same positions in both.
  prove every at in 0..=byte_end { utf8_chars(line)[at] == line[at] }
  prove not is_white_space(utf8_chars(line)[byte_start])
  prove is_white_space(utf8_chars(line)[byte_end])
  prove start == byte_start

  unicode.utf8_round_trips_text(rest)
  unicode.utf8_round_trips_text(tail)
}

pub proof fn adding_any_text(head: [u8], text: [u8]) {
  require is_printable(head)
  claim words_in(head + " " + text) == head.word_list() + words_in(text)

  printable_is_ordinarily_spaced(head)
  chars = utf8_chars(head + " " + text)
  prove chars == utf8_chars(head) + [0x20] + utf8_chars(text)
  words_part_at_a_space(chars, utf8_chars(head).size)
}

pub proof fn printable_head_is_safe(head: [u8], text: [u8]) {
  require is_printable(head)
  claim is_safe_to_show(head + text) == is_safe_to_show(text)

  printable_decodes_to_printable(head)
}

pub proof fn words_are_safe(line: [u8]) {
  require is_utf8(line), is_safe_to_show(line)
  claim are_safe_to_show(words_in(line))

  unicode.utf8_round_trips_text(line)
  words_keep_all_but_spaces(utf8_chars(line))
}

// Splitting a line into words drops its white space, and no other character that could end it.
proof fn words_keep_all_but_spaces(chars: [Int]) {
  require every n in chars { unicode.is_scalar_value(n) }
  decreases chars.size
  claim are_safe_to_show(spaced_utf8(chars).word_list())
    == every n in chars { is_white_space(n) or not is_line_ender(n) }

  if chars.find_where(n => is_white_space(n)) is some(at) {
    words_part_at_a_space(chars, at)
    words_keep_all_but_spaces(chars[..at])
    words_keep_all_but_spaces(chars[at + 1..])
    prove chars == chars[..at] + [chars[at]] + chars[at + 1..]
  } else if not chars.is_empty() {
    word = spaced_utf8(chars)
    prove word == unicode.utf8_of_chars(chars)
    encoding_adds_no_ascii(chars)
    unicode.utf8_round_trips_chars(chars)
    prove word.word_list() == [word]
  }
}

proof fn first_word_is_alone(chars: [Int], start: Int) {
  require are_code_points(chars), is_first_word(chars, start, chars.size)
  decreases start
  claim spaced_utf8(chars).word_list().size == if start < chars.size { 1 } else { 0 }

  if start > 0 {
    words_part_at_a_space(chars, 0)
    first_word_is_alone(chars[1..], start - 1)
  } else if not chars.is_empty() {
    word = spaced_utf8(chars)
    prove word == unicode.utf8_of_chars(chars)
    encoding_adds_no_ascii(chars)
  }
}

proof fn words_part_at_a_space(chars: [Int], at: Int) {
  require 0 <= at < chars.size, is_white_space(chars[at])
  claim spaced_utf8(chars).word_list()
    == spaced_utf8(chars[..at]).word_list() + spaced_utf8(chars[at + 1..]).word_list()

  encodings_join(chars[..at + 1], chars[at + 1..])
  encodings_join(chars[..at], [chars[at]])
  prove spaced_utf8([chars[at]]) == " "
}

proof fn encodings_join(left: [Int], right: [Int]) {
  decreases right.size
  claim spaced_utf8(left + right) == spaced_utf8(left) + spaced_utf8(right)

  if not right.is_empty() { encodings_join(left, right[..right.size - 1]) }
}

proof fn encoding_adds_no_ascii(chars: [Int]) {
  require are_code_points(chars)
  claim unicode.utf8_of_chars(chars).size >= chars.size
  claim every byte in unicode.utf8_of_chars(chars) { byte >= 128 or chars.has(Int(byte)) }

  if not chars.is_empty() { encoding_adds_no_ascii(chars[..chars.size - 1]) }
}
