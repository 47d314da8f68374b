// Reads the headroom, and the heading that begins each entry of a transcript, from their words.

import big { Integer }
import system
import ../digits { BadDigits, Digits }
import ../history { Entry }
import ../note { Note }
import ../request { Question, RecordedRequest, Request }
import ../reservoir { Headroom }
import ../wording
import ./faults { Fault }

// What an entry says that the user did.
pub type Action =
  | feed(Digits)
  | draw(Request)
  | open_raffle(Request)
  | draw_place(Int)  // This is the raffle's number.
  | add_note(Note)

pub fn read_headroom(words: [Str]) -> Headroom? {
  claim every headroom: Headroom {
    if words == ["headroom", "{headroom}"] { result == some(headroom) }
  }

  ["headroom", number] = words else return none
  Headroom.of(try number.to_int())
}

// This can't read a note, whose words don't tell its spaces or its further lines.
pub fn read_heading(words: [Str], limit: Size) -> Action fails Fault {
  claim every entry: Entry {
    if words == wording.heading_words(entry)
        and entry is not :noted(_)
        and entry_fits(entry, limit) {
      succeeds and result.is_cause_of(entry)
    }
  }

  match words {
    ["feed", "base", base, "digits", ..] => :feed(read_digits(base, words[4..]))
    ["open", "raffle", _, "on", ..] => :open_raffle(read_request(words[4..], limit))
    ["draw", "place", _, "of", "raffle", number] => :draw_place(read_int(number))
    ["draw", ..] => :draw(read_request(words[1..], limit))
    else => fail :unreadable
  }
}

fn read_digits(base: Str, values: [Str]) -> Digits fails Fault {
  claim every digits: Digits {
    if base == "{digits.base}" and values == wording.decimals(digits.values) {
      succeeds and result == digits
    }
  }

  Digits.of(read_int(base), values.map(value => read_int(value))) catch BadDigits(problem) {
    fail Fault.bad_digits(problem)
  }
}

fn read_request(words: [Str], limit: Size) -> Request fails Fault {
  claim every recorded: RecordedRequest {
    if words == wording.question_word_list(recorded.question)
        and question_fits(recorded.question, limit) {
      succeeds and result.recorded() == recorded
    }
  }

  question: Question = match words {
    ["range", low, "to", high] => :range(read_integer(low, limit), read_integer(high, limit))
    ["choice", ..] => :choice(words[1..].map(weight => read_integer(weight, limit)))
    ["flip", heads, "in", out_of] => :flip(read_integer(heads, limit), read_integer(out_of, limit))
    else => fail :unreadable
  }

  Request.of(question) catch problem { fail :bad_request(problem) }
}

fn read_int(word: Str) -> Int fails Fault {
  claim every number: Int {
    if word == "{number}" { succeeds and result == number }
  }

  word.to_int() else fail :unreadable
}

fn read_integer(word: Str, limit: Size) -> Integer fails Fault {
  claim every number: Integer {
    if word == "{number.value()}" and number_fits(number, limit) { succeeds and result == number }
  }

  if word.size > limit { fail :number_too_long(limit) }
  Integer.parse_decimal(word, max_digits: limit) else fail :unreadable
}

// The claims are written in terms of these definitions.

// Whether this is what the user did to make that entry.
pub spec fn Action.is_cause_of(self, entry: Entry) -> Bool {
  match self {
    :feed(digits) => entry == :fed(digits)
    :draw(request) => entry is :drew(draw) and draw.answers(request)
    :open_raffle(entrants) => entry is :opened(_, recorded) and recorded == entrants.recorded()
    :draw_place(number) =>
      entry is :drew(draw) and draw.place is some(place) and place.raffle == number
    :add_note(note) => entry == :noted(note)
  }
}

pub spec fn entry_fits(entry: Entry, limit: Int) -> Bool {
  match entry {
    :fed(_) | :noted(_) => true
    :drew(draw) => draw.place is not none or question_fits(draw.request.question, limit)
    :opened(_, entrants) => question_fits(entrants.question, limit)
  }
}

spec fn question_fits(question: Question, limit: Int) -> Bool {
  match question {
    :range(a, b) | :flip(a, b) => number_fits(a, limit) and number_fits(b, limit)
    :choice(weights) => every weight in weights { number_fits(weight, limit) }
  }
}

spec fn number_fits(number: Integer, limit: Int) -> Bool {
  limit == system.no_limit or "{number.value()}".size <= limit
}
