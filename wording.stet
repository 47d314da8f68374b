// The transcript's format: which lines a history gives, word for word. It's only for claims, and
// the writer is proved to follow it. A change here makes older transcripts fail.

part proofs/wording

import ./digits { Digit }
import ./history { Draw, Entry }
import ./leftover { Cut }
import ./lines {
  adding_a_word, adding_any_text, all_survive_splitting, are_ascii_lines, are_safe_to_show,
  is_ascii_line, is_printable, is_safe_to_show, is_word, one_word, printable_head_is_safe,
  printable_is_ordinarily_spaced, words_are_safe, words_in,
}
import ./note { Lead, Line }
import ./odds { Block }
import ./request { Question }
import ./reservoir { Attempt, Reservoir, winner_of }

// The pool and the number of results, as the lines so far leave them.
pub spec data State { value: Int, size: Int, results: Int }

// Every line but the blank ones.
pub spec fn lines_of(history: [Entry], reservoir: Reservoir) -> [List<u8>] {
  claim all_survive_splitting(result)

  lines_so_far(history, reservoir.headroom) + [closing_line(state_after(history), reservoir)]
}

pub spec fn lines_so_far(history: [Entry], headroom: Int) -> [List<u8>] {
  claim all_survive_splitting(result)

  last = history.last() else return opening_lines(headroom)
  earlier = history[..history.size - 1]
  lines_so_far(earlier, headroom) + entry_lines(state_after(earlier), last)
}

pub spec fn state_after(history: [Entry]) -> State {
  last = history.last() else return State { value: 0, size: 1, results: 0 }
  after_entry(state_after(history[..history.size - 1]), last)
}

pub spec fn after_entry(state: State, entry: Entry) -> State {
  :drew(draw) = entry else return state
  after = after_attempts(state, draw.attempts)
  if winner_of(draw.attempts) is none {
    after
  } else {
    State { ..after, results: state.results + 1 }
  }
}

pub spec fn after_attempts(state: State, attempts: [Attempt]) -> State {
  last = attempts.last() else return state
  State { ..state, value: last.cut.kept.value.value(), size: last.cut.kept.size.value() }
}

pub spec fn after_taking(state: State, taken: [Digit]) -> State {
  last = taken.last() else return state
  before = after_taking(state, taken[..taken.size - 1])
  State { ..state, value: before.value * last.base + last.value, size: before.size * last.base }
}

pub spec fn opening_lines(headroom: Int) -> [List<u8>] {
  claim are_ascii_lines(result)

  [
    "headroom {headroom}",
    "  The pool is a value below a size. It starts with value 0 and size 1.",
    "  A draw takes waiting digits, oldest first, until the size is a multiple of its",
    "  tickets, or is at least tickets * headroom, or no digits are left.",
    "  Digits, tickets and options count from 0, so a die's 1 is the digit 0.",
  ]
}

pub spec fn closing_line(state: State, reservoir: Reservoir) -> [u8] {
  claim is_ascii_line(result)

  "end with "
    + counted(state.results, "result")
    + ", value {state.value}, size {state.size} and "
    + counted(reservoir.digits.size - reservoir.used, "digit")
    + " waiting"
}

pub spec fn counted(count: Int, noun: [u8]) -> [u8] {
  decimal_with_commas(count) + " " + noun + if count == 1 { "" } else { "s" }
}

pub spec fn entry_lines(state: State, entry: Entry) -> [List<u8>] {
  claim all_survive_splitting(result) and (entry is :noted(_) or are_ascii_lines(result))

  if entry is :noted(note) { return note_lines(note.lines) }
  if entry is :opened(_, entrants) { return [heading(entry)] + rule_lines(entrants.question) }
  :drew(draw) = entry else return [heading(entry)]
  [heading(entry), tickets_line(draw)]
    + attempt_lines(state, draw.attempts, draw)
    + [result_line(state, draw)]
}

// An entry's first line is all that a replay goes by, unless it's a note's.
pub spec fn heading(entry: Entry) -> [u8] {
  claim entry is :noted(_) or is_ascii_line(result)

  match entry {
    :fed(digits) => "feed base {digits.base} digits" + spaced(digits.values)
    :drew(draw) => if draw.place is some(place) {
      "draw place {place.rank} of raffle {place.raffle}"
    } else {
      "draw " + question_words(draw.request.question)
    }
    :opened(number, entrants) => "open raffle {number} on " + question_words(entrants.question)
    :noted(note) => note_line(note.lines[0])
  }
}

pub spec fn note_lines(lines: [Line]) -> [List<u8>] { lines.map(line => note_line(line)) }

pub spec fn note_line(line: Line) -> [u8] {
  (if line.lead is :start { "" } else { "  " }) + mark_of(line.lead) + " " + line.text
}

pub spec fn mark_of(lead: Lead) -> [u8] {
  claim is_word(result)

  match lead {
    :start => "note"
    :lf => "|"
    :crlf => "crlf|"
    :cr => "cr|"
    :other(symbol) => {
      n = Int(symbol)
      "u+" + [hex_digit(n / 0x1000), hex_digit(n / 0x100), hex_digit(n / 0x10), hex_digit(n)] + "|"
    }
  }
}

// The number's last digit, in lowercase.
spec fn hex_digit(n: Int) -> u8 {
  digit = n.floor_mod(16)
  u8(if digit < 10 { '0' + digit } else { 'a' + digit - 10 })
}

pub spec fn rule_lines(entrants: Question) -> [List<u8>] {
  claim are_ascii_lines(result)

  if entrants is :range(_, _) {
    [
      "  A place passes over this raffle's earlier winners. Each number that's left holds",
      "  one ticket, in order. So the winner is the range's lowest number, plus the ticket,",
      "  plus the count of earlier winners that are below it.",
    ]
  } else {
    [
      "  A place passes over this raffle's earlier winners, whose weights now count as 0.",
      "  Each weight that's left is divided by the greatest common factor of all that are",
      "  left, and its option holds that many tickets, in the order of this list. So an",
      "  option's first ticket is the weight left before it, divided by that factor.",
    ]
  }
}

pub spec fn question_words(question: Question) -> [u8] {
  claim is_printable(result)

  match question {
    :range(low, high) => "range {low.value()} to {high.value()}"
    :choice(weights) => "choice" + spaced(weights.map(weight => weight.value()))
    :flip(heads, out_of) => "flip {heads.value()} in {out_of.value()}"
  }
}

pub spec fn tickets_line(draw: Draw) -> [u8] {
  claim is_ascii_line(result)

  request = draw.request
  if draw.place is some(place) {
    (tickets, factor) = (place.tickets.value(), place.factor.value())
    if request.question is :range(_, _) {
      return "  tickets: {tickets}, one for each number that's left"
    }

    return "  tickets: weight left {tickets * factor} / common factor {factor} = {tickets}"
  }

  odds = request.odds
  counts = spaced(range_list(0, odds.outcome_count()).map(outcome => odds.tickets_of(outcome)))
  "  tickets: {odds.tickets.value()}, " + match request.question {
    :range(_, _) => "one for each number"
    :choice(_) => "split among the options as" + counts
    :flip(_, _) => "split between heads and tails as" + counts
  }
}

pub spec fn attempt_lines(state: State, attempts: [Attempt], draw: Draw) -> [List<u8>] {
  claim are_ascii_lines(result)

  last = attempts.last() else return []
  earlier = attempts[..attempts.size - 1]
  before = after_attempts(state, earlier)
  attempt_lines(state, earlier, draw)
    + take_lines(before, last.taken)
    + cut_lines(after_taking(before, last.taken), last.cut, draw)
}

pub spec fn take_lines(state: State, taken: [Digit]) -> [List<u8>] {
  claim are_ascii_lines(result)

  last = taken.last() else return []
  earlier = taken[..taken.size - 1]
  take_lines(state, earlier) + [take_line(after_taking(state, earlier), last)]
}

pub spec fn take_line(pool: State, digit: Digit) -> [u8] {
  claim is_ascii_line(result)

  "  take {digit.value}: value {pool.value} * {digit.base} + {digit.value}"
    + " = {pool.value * digit.base + digit.value},"
    + " size {pool.size} * {digit.base} = {pool.size * digit.base}"
}

pub spec fn cut_lines(pool: State, cut: Cut, draw: Draw) -> [List<u8>] {
  claim are_ascii_lines(result)

  (tickets, share) = (draw.tickets().value(), cut.share.value())
  (value, size) = (cut.kept.value.value(), cut.kept.size.value())
  deal = "  deal: size {pool.size} = {tickets} * {share} + {cut.spare.value()},"
    + " so {share} to each ticket"
  block = cut.winner else return [
    deal,
    "  reject: value {pool.value} is at least {tickets} * {share}, so it's in no ticket",
    "  keep: value {pool.value} - {tickets} * {share} = {value},"
      + " size {pool.size} - {tickets} * {share} = {size}",
  ]

  (first, count) = (block.first.value(), block.count.value())
  find = "  find: value {pool.value} = {pool.value / share} * {share} + {pool.value % share},"
    + " so ticket {pool.value / share}, "
    + holder_words(draw, block)
  keep =
    "  keep: value {pool.value} - {first} * {share} = {value}," + " size {count} * {share} = {size}"
  if draw.place is some(place) and draw.request.question is :choice(_) {
    factor = place.factor.value()
    holder = "  holder: weight left before it {first * factor} / {factor} = {first},"
      + " its own weight {count * factor} / {factor} = {count}"
    return [deal, find, holder, keep]
  }

  [deal, find, keep]
}

pub spec fn holder_words(draw: Draw, block: Block) -> [u8] {
  claim is_printable(result)

  (first, count) = (block.first.value(), block.count.value())
  position = block.outcome.value()
  outcome = outcome_words(draw.request.question, position)
  if draw.request.question is :range(low, _) {
    if draw.place is none { return "and {low.value()} + {first} = " + outcome }
    return "and {low.value()} + {first} + {position - first} passed over = " + outcome
  }

  if count == 1 { return "and " + outcome + " holds ticket {first}" }
  "and " + outcome + " holds tickets {first} to {first + count - 1}"
}

pub spec fn result_line(state: State, draw: Draw) -> [u8] {
  claim is_ascii_line(result)

  block = winner_of(draw.attempts) else return "  no result: more digits are needed"
  "  result {state.results + 1}: " + outcome_words(draw.request.question, block.outcome.value())
}

pub spec fn outcome_words(question: Question, position: Int) -> [u8] {
  claim is_printable(result)

  match question {
    :range(low, _) => "{low.value() + position}"
    :choice(_) => "option {position}"
    :flip(_, _) => if position == 0 { "heads" } else { "tails" }
  }
}

// Puts a space before each number.
pub spec fn spaced(numbers: [Int]) -> [u8] {
  claim is_printable(result)

  numbers.flat_map(number => " {number}")
}
