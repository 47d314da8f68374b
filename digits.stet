// The random digits that a user feeds in, checked as they're read.

import unicode

pub type Base = Int where it >= 2

pub data Digit { value: Int, base: Base } where 0 <= value < base

// Some digits of one base, in the order in which they'll be used.
pub type Digits { pub readonly base: Base, pub readonly values: List<Int> }
  claim every value in @values { 0 <= value < @base }

// A position counts the input's items or characters from 0.
pub type BadDigits =
  | base_too_small(Int)
  | base_needs_alphabet(Int)
  | repeated_symbol(Char)
  | space_or_control(Char)
  | hidden_symbol
  | bad_digit(Size)

BadDigits is Shown {
  fn text(self) -> Text {
    match self {
      :base_too_small(base) => "a base has to be at least 2, and this one is {base}"
      :base_needs_alphabet(base) => "base {base} is over 36, so its text needs an alphabet"
      :repeated_symbol(symbol) => "the alphabet has '{symbol}' twice"
      :space_or_control(symbol) =>
        "the alphabet has white space or a control character, U+{Int(symbol).hex(4).upper_ascii()}"
      :hidden_symbol =>
        "the alphabet has a character that's invisible, or is part of another symbol"
      :bad_digit(position) => "item {position + 1} of the input isn't one of its possible values"
    }
  }
}

// Takes digits that run from 0 to base - 1.
pub fn Digits.of(base: Int, values: [Int]) -> Digits fails BadDigits {
  claim succeeds == (base >= 2 and every value in values { 0 <= value < base })
  claim if succeeds { result.base == base and result.values == values }

  if base < 2 { fail :base_too_small(base) }
  if values.find_where(value => not 0 <= value < base) is some(at) { fail :bad_digit(at) }
  Digits { base, values: copy values }
}

// Takes the rolls of a die whose faces run from 1 to `sides`. A roll's digit is one less than it.
pub fn Digits.dice(sides: Int, rolls: [Int]) -> Digits fails BadDigits {
  claim succeeds == (sides >= 2 and every roll in rolls { 1 <= roll <= sides })
  claim if succeeds {
    result.base == sides and result.values == rolls.map(roll => roll - 1)
  }

  if sides < 2 { fail :base_too_small(sides) }
  if rolls.find_where(roll => not 1 <= roll <= sides) is some(at) { fail :bad_digit(at) }
  Digits { base: sides, values: rolls.map(roll => roll - 1) }
}

// Takes each byte as a digit in base 256.
pub fn Digits.bytes(bytes: [u8]) -> Digits {
  claim result.base == 256 and result.values.size == bytes.size
  claim every at, byte in bytes { result.values[at] == byte }

  Digits { base: 256, values: bytes.map(byte => Int(byte)) }
}

// Reads text in a base up to 36, with letters of either case after 9. White space is skipped.
pub fn Digits.parse(base: Int, text: Str) -> Digits fails BadDigits {
  claim succeeds
    == (2 <= base <= 36 and every symbol in text.char_list() {
      digit_in(base, symbol) is not none or symbol.is_space()
    })

  claim if succeeds {
    result.base == base
      and result.values == text.char_list().filter_map(symbol => digit_in(base, symbol))
  }

  if base < 2 { fail :base_too_small(base) }
  if base > 36 { fail :base_needs_alphabet(base) }
  read_symbols(base, text, symbol => symbol.to_digit(base).map(digit => Int(digit)))
}

// Reads text whose digits are the characters of `alphabet`, such as "HT", the first of which is 0.
// Case matters. White space in the text is skipped. An alphabet can't have white space or a control
// character, but a visible separator, as in "H,T", is a digit like any other.
pub fn Digits.spelled(alphabet: Str, text: Str) -> Digits fails BadDigits {
  spec symbols = alphabet.char_list()

  claim succeeds
    == (symbols.size >= 2
      and has_no_repeats(symbols)
      and not symbols.any(symbol => is_space_or_control(symbol))
      and not has_hidden_symbol(alphabet)
      and every symbol in text.char_list() { symbols.has(symbol) or symbol.is_space() })
  claim if succeeds {
    result.base == symbols.size
      and result.values == text.char_list().filter_map(symbol => symbols.find(symbol))
  }

  // There's a digit for each symbol that a person would count in the alphabet, and for no other.
  claim if succeeds {
    result.base == unicode.grapheme_count(alphabet)
      and every symbol in symbols { not unicode.is_default_ignorable(symbol) }
  }

  // Nobody tosses a space or a control character, so fair tosses wouldn't be fair digits.
  claim if succeeds {
    every symbol in symbols {
      not symbol.is_space() and unicode.category(symbol) != :control
    }
  }

  // Nor does anyone toss what only lays out or marks other symbols, or stands for an empty place.
  claim if succeeds {
    every symbol in symbols {
      unicode.category(symbol) is not :format | :nonspacing_mark | :spacing_mark | :enclosing_mark
        and symbol is not '\u{2800}' | '\u{fffc}'
    }
  }

  for symbol in alphabet.char_list() {
    if symbol.is_space() or unicode.category(symbol) is :control { fail :space_or_control(symbol) }
  }

  if has_hidden_symbol(alphabet) { fail :hidden_symbol }
  var value_of = Map<Char, Int>()
  for value, symbol in alphabet.char_list() {
    invariant value_of.size == value and has_no_repeats(symbols[..value])
    invariant every other: Char { value_of.get(other) == symbols[..value].find(other) }

    // One of its two digits could never come up, so the digits wouldn't be fair.
    if value_of.has(symbol) { fail :repeated_symbol(symbol) }
    value_of[symbol] = value
  }

  read_symbols(value_of.size, text, symbol => value_of.get(symbol))
}

// A byte order mark, an accent or half of a flag would be a digit that never came up by itself.
fn has_hidden_symbol(alphabet: Str) -> Bool {
  symbols = alphabet.char_list()
  unicode.grapheme_count(alphabet) != symbols.size or symbols.any(symbol => is_hidden(symbol))
}

fn is_hidden(symbol: Char) -> Bool {
  unicode.is_default_ignorable(symbol)
    or unicode.category(symbol) is :format | :nonspacing_mark | :spacing_mark | :enclosing_mark
    // The blank braille cell, and the place of a lost picture.
    or symbol is '\u{2800}' | '\u{fffc}'
}

fn read_symbols(base: Int, text: Str, value_of: fn(Char) -> Int?) -> Digits fails BadDigits {
  claim succeeds
    == (base >= 2 and every symbol in text.char_list() {
      if value_of(symbol) is some(value) { 0 <= value < base } else { symbol.is_space() }
    })

  claim if succeeds {
    result.base == base and result.values == text.char_list().filter_map(symbol => value_of(symbol))
  }

  if base < 2 { fail :base_too_small(base) }
  var values = List<Int>()
  for at, symbol in text.char_list() {
    spec read = text.char_list()[..at]

    invariant values == read.filter_map(earlier => value_of(earlier))
    invariant every earlier in read { value_of(earlier) is not none or earlier.is_space() }
    invariant (every value in values { 0 <= value < base })
      == every earlier in read { 0 <= (value_of(earlier) else 0) < base }

    if value_of(symbol) is some(value) {
      values.push(value)
    } else if not symbol.is_space() {
      fail :bad_digit(at)
    }
  }

  Digits.of(base, values)
}

// The claims are written in terms of these definitions.

spec fn digit_in(base: Int, symbol: Char) -> Int? {
  value = match symbol {
    '0'..='9' => Int(symbol) - '0'
    'a'..='z' => Int(symbol) - 'a' + 10
    'A'..='Z' => Int(symbol) - 'A' + 10
    else => return none
  }

  if value < base { value } else { none }
}

spec fn is_space_or_control(symbol: Char) -> Bool {
  symbol.is_space() or unicode.category(symbol) is :control
}

spec fn has_no_repeats(symbols: [Char]) -> Bool {
  every j in 0..symbols.size {
    every i in 0..j { symbols[i] != symbols[j] }
  }
}
