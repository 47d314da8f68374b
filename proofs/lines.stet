// Why a line in any language can be cut after its first word, and put together again.

part of lines

spec fn is_first_word(chars: [Int], start: Int, end: Int) -> Bool {
  0 <= start <= end <= chars.size
    and (every at in 0..start { is_white_space(chars[at]) })
    and (every at in start..end { not is_white_space(chars[at]) })
    and (end == chars.size or (start < end and is_white_space(chars[end])))
}

spec fn are_code_points(chars: [Int]) -> Bool {
  every n in chars { 0 <= n <= 0x10ffff }
}

spec fn chars_after(chars: [Int], end: Int) -> [Int] {
  if not 0 <= end < chars.size { return [] }
  chars[end + 1..].map(n => if n is 0xa | 0xd { 0x20 } else { n })
}

proof fn rest_has_the_other_words(line: [u8], start: Int, end: Int, rest: [u8]) {
  require is_utf8(line), is_first_word(utf8_chars(line), start, end)
  require is_utf8(rest), utf8_chars(rest) == chars_after(utf8_chars(line), end)
  claim has_no_break(rest)
  claim if not words_in(line).is_empty() { words_in(rest) == words_in(line)[1..] }

  chars = utf8_chars(line)
  unicode.utf8_round_trips_text(line)
  unicode.utf8_round_trips_text(rest)
  encoding_adds_no_ascii(utf8_chars(rest))
  first_word_is_alone(chars[..end], start)
  if end < chars.size {
    words_part_at_a_space(chars, end)
    prove plainly_encoded(utf8_chars(rest)) == plainly_encoded(chars[end + 1..])
  }
}

proof fn rest_is_exact(
  line: [u8],
  start: Int,
  end: Int,
  rest: [u8],
  byte_start: Int,
  byte_end: Int,
) {
  require is_utf8(line), is_first_word(utf8_chars(line), start, end)
  require is_utf8(rest), utf8_chars(rest) == chars_after(utf8_chars(line), end)
  require has_first_word(line, byte_start, byte_end), has_no_break(line)
  claim rest == line[byte_end + 1..]

  (head, tail) = (line[..byte_end + 1], line[byte_end + 1..])
  utf8_chars_cut(line, byte_end + 1)
  printable_decodes_to_itself(head)

  // The head has one byte for each character, so its word lies at the same positions in both.
  prove every at in 0..=byte_end { utf8_chars(line)[at] == line[at] }
  prove not is_white_space(utf8_chars(line)[byte_start])
  prove is_white_space(utf8_chars(line)[byte_end])
  prove start == byte_start
  prove end == byte_end

  decoding_adds_no_break(tail)
  unicode.utf8_round_trips_text(rest)
  unicode.utf8_round_trips_text(tail)
}

pub proof fn adding_any_text(head: [u8], text: [u8]) {
  require is_printable(head)
  claim words_in(head + " " + text) == head.word_list() + words_in(text)

  printable_is_plainly_spaced(head)
  chars = utf8_chars(head + " " + text)
  prove chars == utf8_chars(head) + [0x20] + utf8_chars(text)
  words_part_at_a_space(chars, utf8_chars(head).size)
}

proof fn first_word_is_alone(chars: [Int], start: Int) {
  require are_code_points(chars), is_first_word(chars, start, chars.size)
  decreases start
  claim plainly_encoded(chars).word_list().size == if start < chars.size { 1 } else { 0 }

  if start > 0 {
    words_part_at_a_space(chars, 0)
    first_word_is_alone(chars[1..], start - 1)
  } else if not chars.is_empty() {
    word = plainly_encoded(chars)
    prove word == unicode.utf8_of_chars(chars)
    encoding_adds_no_ascii(chars)
  }
}

proof fn words_part_at_a_space(chars: [Int], at: Int) {
  require 0 <= at < chars.size, is_white_space(chars[at])
  claim plainly_encoded(chars).word_list()
    == plainly_encoded(chars[..at]).word_list() + plainly_encoded(chars[at + 1..]).word_list()

  encodings_join(chars[..at + 1], chars[at + 1..])
  encodings_join(chars[..at], [chars[at]])
  prove plainly_encoded([chars[at]]) == " "
}

proof fn encodings_join(left: [Int], right: [Int]) {
  decreases right.size
  claim plainly_encoded(left + right) == plainly_encoded(left) + plainly_encoded(right)

  if not right.is_empty() { encodings_join(left, right[..right.size - 1]) }
}

proof fn encoding_adds_no_ascii(chars: [Int]) {
  require are_code_points(chars)
  claim unicode.utf8_of_chars(chars).size >= chars.size
  claim every byte in unicode.utf8_of_chars(chars) { byte >= 128 or chars.has(Int(byte)) }

  if not chars.is_empty() { encoding_adds_no_ascii(chars[..chars.size - 1]) }
}

proof fn decoding_adds_no_break(text: [u8]) {
  require has_no_break(text)
  decreases text.size
  claim every n in utf8_chars(text) { n != 0xa and n != 0xd }

  if not text.is_empty() and utf8_whole(text, 0) {
    decoding_adds_no_break(text[utf8_width(text[0])..])
  }
}

proof fn printable_decodes_to_itself(text: [u8]) {
  require is_printable(text)
  claim utf8_chars(text) == text.map(byte => Int(byte))

  if not text.is_empty() { printable_decodes_to_itself(text[1..]) }
}
