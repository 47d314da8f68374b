// Reads the headroom, and the heading that begins each entry of a transcript, from their words.

import big { Integer }
import system
import ../digits { BadDigits, Digits }
import ../history { Entry }
import ../request { Question, RecordedRequest, Request }
import ../reservoir { Headroom }
import ../wording
import ./faults { Fault }

pub fn read_headroom(words: [Str]) -> Headroom? {
  claim every headroom: Headroom {
    if words == ["headroom", "{headroom}"] { result == some(headroom) }
  }

  ["headroom", number] = words else return none
  Headroom.of(try number.to_int())
}

pub fn read_digits(base: Str, values: [Str]) -> Digits fails Fault {
  claim every digits: Digits {
    if base == "{digits.base}" and values == wording.decimals(digits.values) {
      succeeds and result == digits
    }
  }

  Digits.of(read_int(base), values.map(value => read_int(value))) catch BadDigits(problem) {
    fail Fault.bad_digits(problem)
  }
}

pub fn read_request(words: [Str], limit: Size) -> Request fails Fault {
  claim every recorded: RecordedRequest {
    if words == wording.question_word_list(recorded.question)
        and question_fits(recorded.question, limit) {
      succeeds and result.recorded() == recorded
    }
  }

  question: Question = match words {
    ["range", low, "to", high] => :range(read_integer(low, limit), read_integer(high, limit))
    ["choice", ..] => :choice(words[1..].map(weight => read_integer(weight, limit)))
    ["flip", heads, "in", out_of] => :flip(read_integer(heads, limit), read_integer(out_of, limit))
    else => fail :unreadable
  }

  Request.of(question) catch problem { fail :bad_request(problem) }
}

pub fn read_int(word: Str) -> Int fails Fault {
  claim every number: Int {
    if word == "{number}" { succeeds and result == number }
  }

  word.to_int() else fail :unreadable
}

fn read_integer(word: Str, limit: Size) -> Integer fails Fault {
  claim every number: Integer {
    if word == "{number.value()}" and number_fits(number, limit) { succeeds and result == number }
  }

  if word.size > limit { fail :number_too_long(limit) }
  Integer.parse_decimal(word, max_digits: limit) else fail :unreadable
}

// The claims are written in terms of these definitions.

pub spec fn entry_fits(entry: Entry, limit: Int) -> Bool {
  match entry {
    :fed(_) | :noted(_) => true
    :drew(draw) => draw.place is not none or question_fits(draw.request.question, limit)
    :opened(_, entrants) => question_fits(entrants.question, limit)
  }
}

spec fn question_fits(question: Question, limit: Int) -> Bool {
  match question {
    :range(a, b) | :flip(a, b) => number_fits(a, limit) and number_fits(b, limit)
    :choice(weights) => every weight in weights { number_fits(weight, limit) }
  }
}

spec fn number_fits(number: Integer, limit: Int) -> Bool {
  limit == system.no_limit or "{number.value()}".size <= limit
}
