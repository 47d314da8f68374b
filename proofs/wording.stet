// Facts about the format that the writer's and the replay's proofs use.

part of wording

// The lines for the start of a list are the start of the lines for all of it.

pub proof fn entries_are_in_order(history: [Entry], headroom: Int, count: Int) {
  require 0 <= count <= history.size
  claim lines_so_far(history[..count], headroom).is_prefix_of(lines_so_far(history, headroom))

  if count < history.size {
    entries_are_in_order(history[..history.size - 1], headroom, count)
  }
}

pub proof fn attempts_are_in_order(state: State, attempts: [Attempt], draw: Draw, count: Int) {
  require 0 <= count <= attempts.size
  claim attempt_lines(state, attempts[..count], draw)
    .is_prefix_of(attempt_lines(state, attempts, draw))

  if count < attempts.size {
    attempts_are_in_order(state, attempts[..attempts.size - 1], draw, count)
  }
}

pub proof fn takes_are_in_order(state: State, taken: [Digit], count: Int) {
  require 0 <= count <= taken.size
  claim take_lines(state, taken[..count]).is_prefix_of(take_lines(state, taken))

  if count < taken.size { takes_are_in_order(state, taken[..taken.size - 1], count) }
}

// No line of a transcript has a character that could end it.

pub proof fn lines_are_safe(history: [Entry], reservoir: Reservoir) {
  claim are_safe_to_show(lines_of(history, reservoir))

  entries_are_safe(history, reservoir.headroom)
}

proof fn entries_are_safe(history: [Entry], headroom: Int) {
  claim are_safe_to_show(lines_so_far(history, headroom))

  if history.last() is some(last) {
    earlier = history[..history.size - 1]
    entries_are_safe(earlier, headroom)
    if last is :noted(note) {
      // A note's text has no such character, and its marks are printable.
      prove every line in note.lines { is_safe_to_show(note_line(line)) } by {
        note_line_is_safe(line)
      }
    } else {
      ascii_lines_are_safe(entry_lines(state_after(earlier), last))
    }
  }
}

proof fn ascii_lines_are_safe(lines: [List<u8>]) {
  require are_ascii_lines(lines)
  claim every line in lines { is_safe_to_show(line) } by { printable_head_is_safe(line, "") }
}

pub proof fn note_line_is_safe(line: Line) {
  require is_safe_to_show(line.text)
  claim is_safe_to_show(note_line(line)) and are_safe_to_show(words_in(note_line(line)))

  indent: [u8] = if line.lead is :start { "" } else { "  " }
  head = indent + mark_of(line.lead) + " "
  printable_head_is_safe(head, line.text)

  // A caller's release doesn't find by itself that the line is valid UTF-8.
  prove is_utf8(note_line(line)) by {
    utf8_ascii(head)
    utf8_join(head, line.text)
  }

  words_are_safe(note_line(line))
}

// Splitting the lines that a replay goes by gives the words that they were made from.

pub spec fn heading_words(entry: Entry) -> [List<u8>] {
  match entry {
    :fed(digits) => ["feed", "base", "{digits.base}", "digits"] + decimals(digits.values)
    :drew(draw) => if draw.place is some(place) {
      ["draw", "place", "{place.rank}", "of", "raffle", "{place.raffle}"]
    } else {
      ["draw"] + question_word_list(draw.request.question)
    }
    :opened(number, entrants) =>
      ["open", "raffle", "{number}", "on"] + question_word_list(entrants.question)
    :noted(note) => ["note"] + words_in(note.lines[0].text)
  }
}

pub spec fn question_word_list(question: Question) -> [List<u8>] {
  match question {
    :range(low, high) => ["range", "{low.value()}", "to", "{high.value()}"]
    :choice(weights) => ["choice"] + decimals(weights.map(weight => weight.value()))
    :flip(heads, out_of) => ["flip", "{heads.value()}", "in", "{out_of.value()}"]
  }
}

pub spec fn decimals(numbers: [Int]) -> [List<u8>] { numbers.map(number => signed_decimal(number)) }

pub proof fn heading_splits(entry: Entry) {
  claim words_in(heading(entry)) == heading_words(entry)

  if entry is :noted(note) {
    note_line_splits(note.lines[0])
  } else {
    printable_is_ordinarily_spaced(heading(entry))
    ascii_heading_splits(entry)
  }
}

pub proof fn note_line_splits(line: Line) {
  claim words_in(note_line(line)) == [mark_of(line.lead)] + words_in(line.text)

  match line.lead {
    :start => adding_any_text("note", line.text)
    else => adding_any_text("  " + mark_of(line.lead), line.text)
  }
}

proof fn ascii_heading_splits(entry: Entry) {
  require entry is not :noted(_)
  claim heading(entry).word_list() == heading_words(entry)

  match entry {
    :fed(digits) => {
      one_word("feed")
      adding_a_word("feed", "base")
      adding_a_word("feed base", "{digits.base}")
      adding_a_word("feed base {digits.base}", "digits")
      adding_numbers("feed base {digits.base} digits", digits.values)
    }
    :drew(draw) => {
      one_word("draw")
      if draw.place is some(place) {
        place_heading_splits(place.rank, place.raffle)
      } else {
        adding_a_question("draw", draw.request.question)
      }
    }
    :opened(number, entrants) => {
      one_word("open")
      adding_a_word("open", "raffle")
      adding_a_word("open raffle", "{number}")
      adding_a_word("open raffle {number}", "on")
      adding_a_question("open raffle {number} on", entrants.question)
    }
    :noted(_) => {}
  }
}

proof fn place_heading_splits(rank: Int, raffle: Int) {
  claim "draw place {rank} of raffle {raffle}".word_list()
    == ["draw", "place", "{rank}", "of", "raffle", "{raffle}"]

  one_word("draw")
  adding_a_word("draw", "place")
  adding_a_word("draw place", "{rank}")
  adding_a_word("draw place {rank}", "of")
  adding_a_word("draw place {rank} of", "raffle")
  adding_a_word("draw place {rank} of raffle", "{raffle}")
}

proof fn adding_a_question(line: [u8], question: Question) {
  claim (line + " " + question_words(question)).word_list()
    == line.word_list() + question_word_list(question)

  match question {
    :range(low, high) => adding_two_numbers(line, "range", low.value(), "to", high.value())
    :choice(weights) => {
      adding_a_word(line, "choice")
      adding_numbers(line + " choice", weights.map(weight => weight.value()))
    }
    :flip(heads, out_of) => adding_two_numbers(line, "flip", heads.value(), "in", out_of.value())
  }
}

proof fn adding_two_numbers(line: [u8], kind: [u8], first: Int, link: [u8], second: Int) {
  require is_word(kind), is_word(link)
  claim (line + " " + kind + " {first} " + link + " {second}").word_list()
    == line.word_list() + [kind, "{first}", link, "{second}"]

  adding_a_word(line, kind)
}

proof fn adding_numbers(line: [u8], numbers: [Int]) {
  claim (line + spaced(numbers)).word_list() == line.word_list() + decimals(numbers)

  if numbers.last() is some(last) {
    earlier = numbers[..numbers.size - 1]
    adding_numbers(line, earlier)
    adding_a_word(line + spaced(earlier), signed_decimal(last))
  }
}

pub proof fn opening_splits(headroom: Int) {
  claim words_in(opening_lines(headroom)[0]) == ["headroom", "{headroom}"]

  printable_is_ordinarily_spaced(opening_lines(headroom)[0])
  adding_a_word("headroom", "{headroom}")
}

pub proof fn closing_splits(state: State, reservoir: Reservoir) {
  claim words_in(closing_line(state, reservoir)).first() is some(word) and word == "end"

  line = closing_line(state, reservoir)
  printable_is_ordinarily_spaced(line)
  prove line.word_start(0) == 0 and line.word_end(1) == 3
}
