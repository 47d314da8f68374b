test "digits run from 0 to one less than their base" {
  expect Digits.of(6, [0, 5]).values == [0, 5]
  expect Digits.of(6, []).values.is_empty()
  expect Digits.of(Int.max_value(), [Int.max_value() - 1]) succeeds
  expect Digits.of(6, [0, each(6, -1)]) fails :bad_digit(1)
}

test "a die's faces run from 1" {
  expect Digits.dice(6, [1, 6]) == Digits.of(6, [0, 5])
  expect Digits.dice(6, [1, each(0, 7, Int.min_value())]) fails :bad_digit(1)
}

test "a base below 2 is refused" {
  base = each(1, 0, -6)
  expect Digits.of(base, []) fails :base_too_small(_)
  expect Digits.dice(base, []) fails :base_too_small(_)
  expect Digits.parse(base, "0") fails :base_too_small(_)
  expect Digits.spelled(each("", "H"), "H") fails :base_too_small(_)
}

test "a byte is a digit in base 256" { expect Digits.bytes([0, 255]) == Digits.of(256, [0, 255]) }

test "every byte is its own digit" {
  bytes = List.filled_by(256, byte => u8(byte))
  expect Digits.bytes(bytes).values == List.filled_by(256, digit => digit)
}

test "every digit of every base up to 36 is read, and the next is refused" {
  symbols = each("0123456789abcdefghijklmnopqrstuvwxyz\{", "0123456789ABCDEFGHIJKLMNOPQRSTUVWXYZ[")
  for base in 2..=36 {
    counting = Digits.of(base, List.filled_by(base, digit => digit))
    expect Digits.parse(base, symbols[..base]) == counting
    expect Digits.spelled(symbols[..base], symbols[..base]) == counting
    expect Digits.parse(base, symbols) fails :bad_digit(at) and at == base
  }
}

test "text may have either case and white space, and keeps its leading zeros" {
  expect Digits.parse(16, "00 fF\n9") == Digits.of(16, [0, 0, 15, 15, 9])
  expect Digits.parse(36, "z") == Digits.of(36, [35])
  expect Digits.parse(8, "7 8") fails :bad_digit(2)
  expect Digits.parse(16, "0x1f") fails :bad_digit(1)
  expect Digits.parse(37, "0") fails :base_needs_alphabet(37)
}

test "an alphabet needn't be ASCII, but can't have a character twice" {
  expect Digits.spelled("HT", "HT TH") == Digits.of(2, [0, 1, 1, 0])
  expect Digits.spelled("♠♥♦", "♥♦♠") == Digits.of(3, [1, 2, 0])
  expect Digits.spelled("♠♥", "♥♥h") fails :bad_digit(2)
  expect Digits.spelled("HTH", "T") fails :repeated_symbol('H')
}

test "a check mark that's two characters isn't read as two digits" {
  expect Digits.spelled("✔\u{fe0f}❌", "❌✔\u{fe0f}") fails :hidden_symbol
}

test "each character of an alphabet has to show by itself" {
  hidden = each("🇫🇷", "👍🏽", "e\u{301}", "\u{1112}\u{1161}", "\u{feff}", "\u{200b}")
  expect Digits.spelled(each("{hidden}HT", "H{hidden}T", "HT{hidden}"), "HT") fails :hidden_symbol
  expect Digits.spelled("👍👎é하⚀", "⚀하é👎👍") == Digits.of(5, [4, 3, 2, 1, 0])
}

test "a coin's alphabet with a space, a line break or a NUL isn't read as base 3" {
  alphabet = each("HT\n", "H T", "H\tT", "H\u{a0}T", "H\u{3000}T", "H\u{0}T", "H\u{7f}T")
  expect Digits.spelled(alphabet, "HTT") fails :space_or_control(_)
}

test "every white space or control character is refused, wherever it is in an alphabet" {
  for code in 0..=0x3000 {
    is_control = code is 0..=0x1f | 0x7f..=0x9f
    is_separator =
      code is 0x20 | 0xa0 | 0x1680 | 0x2000..=0x200a | 0x2028 | 0x2029 | 0x202f | 0x205f | 0x3000
    if not is_control and not is_separator { continue }

    stray = Char.of(u32(code)) else panic("these are all characters")
    for alphabet in ["{stray}HT", "H{stray}T", "HT{stray}"] {
      expect Digits.spelled(alphabet, "HTT") fails :space_or_control(named) and named == stray
    }
  }

  expect Digits.spelled(each("\r\nHT", "H\r\nT", "HT\r\n"), "HT") fails :space_or_control('\r')
}

test "white space in the text is skipped, and a visible separator in an alphabet is a digit" {
  expect Digits.spelled("HT", "H T\nT\u{a0}H") == Digits.of(2, [0, 1, 1, 0])
  expect Digits.spelled("H,T", "HTT") == Digits.of(3, [0, 2, 2])
}

test "a refusal says what's wrong" {
  expect "{BadDigits.bad_digit(0)}" == "item 1 of the input isn't one of its possible values"
  expect "{BadDigits.repeated_symbol('H')}" == "the alphabet has 'H' twice"
  expect "{BadDigits.space_or_control('\u{a0}')}"
    == "the alphabet has white space or a control character, U+00A0"
  expect Digits.spelled("H\u{2800}T", "HT") fails problem
    and "{problem}" == "the alphabet has a character that's invisible, or is part of another symbol"
  expect Digits.of(1, [0]) fails problem
    and "{problem}" == "a base has to be at least 2, and this one is 1"
  expect Digits.parse(37, "0") fails problem
    and "{problem}" == "base 37 is over 36, so its text needs an alphabet"
}

test "a coin's alphabet with a blank character isn't read as base 3" {
  alphabet = each(
    "H\u{2800}T",
    "HT\u{fffc}",
    "HT\u{fff9}",
    "HT\u{600}",
    "HT\u{13430}",
    "\u{301}HT",
    "\u{903}HT",
    "HT⠁\u{2800}",
  )

  expect Digits.spelled(alphabet, "HTT") fails :hidden_symbol
}

test "dice faces and braille cells with dots are digits" {
  expect Digits.spelled("⚀⚁⚂⚃⚄⚅", "⚂⚀") == Digits.of(6, [2, 0])
  expect Digits.spelled("⠁⠂", "⠂⠁") == Digits.of(2, [1, 0])
}

test "every format character and mark is refused wherever it is, but not a visible symbol" {
  for code in 0..=0x10ffff {
    symbol = Char.of(u32(code)) else continue
    label = unicode.category(symbol).label
    if label == "Cf" or label.starts_with("M") or code is 0x2800 | 0xfffc {
      for alphabet in ["{symbol}HT", "H{symbol}T", "HT{symbol}"] {
        expect Digits.spelled(alphabet, "HTT") fails :hidden_symbol
      }
    } else if code is 0x21..=0x7e | 0x2600..=0x28ff | 0xfffd {
      expect Digits.spelled("{symbol}é", "é{symbol}") == Digits.of(2, [1, 0])
    }
  }
}
