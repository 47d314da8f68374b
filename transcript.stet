// Writes a pool's history as sums that someone can check by hand.
//
// It has to follow wording.stet. A replay compares every word, so a change of wording makes older
// transcripts fail.

import big { Integer }
import ./digits { Digit, Digits }
import ./divisors { divide }
import ./history { Draw, Entry }
import ./leftover { Cut, Leftover }
import ./note { Note }
import ./odds { Block }
import ./page { Page, Sheet, has_put }
import ./request { Question }
import ./reservoir { Headroom, Reservoir }
import ./wording { State }

// Follows the pool from one entry to the next. Its methods put each line on a page as it's made,
// so that a replay can stop at the first one that's wrong.
pub type Writer { pool: Leftover, results: Size }

pub fn Writer.new() -> Writer {
  claim result.state() == wording.state_after([])

  Writer { pool: Leftover.empty(), results: 0 }
}

pub fn sheet_of(history: [Entry], reservoir: Reservoir) -> Sheet {
  claim result.written() == wording.lines_of(history, reservoir)

  var writer = Writer.new(), sheet = Sheet.new()
  opening(reservoir.headroom, edit sheet)
  for at, entry in history {
    invariant writer.state() == wording.state_after(history[..at])
    invariant sheet.written() == wording.lines_so_far(history[..at], reservoir.headroom)

    sheet.skip_line()
    writer.entry(entry, edit sheet)
  }

  sheet.skip_line()
  sheet.put(writer.closing(reservoir))
  sheet
}

pub fn opening<P: Page>(headroom: Headroom, edit page: P) fails P.Failure {
  claim has_put(page, old page, wording.opening_lines(headroom), succeeds)

  page.put("headroom {headroom}")
  page.put("  The pool is a value below a size. It starts with value 0 and size 1.")
  page.put("  A draw takes waiting digits, oldest first, until the size is a multiple of its")
  page.put("  tickets, or is at least tickets * headroom, or no digits are left.")
  page.put("  Digits, tickets and options count from 0, so a die's 1 is the digit 0.")
}

// Without a last line, a transcript that was cut short would pass for a whole one.
pub fn Writer.closing(self, reservoir: Reservoir) -> Text {
  claim result == wording.closing_line(@state(), reservoir)

  waiting = reservoir.digits.size - reservoir.used
  "end with {@results.with_noun("result")}, value {@pool.value}, size {@pool.size}"
    + " and {waiting.with_noun("digit")} waiting"
}

pub fn Writer.entry<P: Page>(edit self, entry: Entry, edit page: P) fails P.Failure {
  claim has_put(page, old page, wording.entry_lines((old self).state(), entry), succeeds)
  claim if succeeds { @state() == wording.after_entry((old self).state(), entry) }

  match entry {
    :fed(digits) => page.put(feed_text(digits))
    :drew(draw) => @draw(draw, edit page)
    :opened(number, entrants) => write_raffle(number, entrants.question, edit page)
    :noted(note) => write_note(note, edit page)
  }
}

fn write_note<P: Page>(note: Note, edit page: P) fails P.Failure {
  claim has_put(page, old page, wording.note_lines(note.lines), succeeds)

  for at, line in note.lines {
    invariant has_put(page, old page, wording.note_lines(note.lines[..at]), true)

    indent = if line.lead is :start { "" } else { "  " }
    page.put("{indent}{line.lead.mark()} {line.text}")
  }
}

// Each raffle gives its own rules, so that a pool without any has none of these lines.
fn write_raffle<P: Page>(number: Size, entrants: Question, edit page: P) fails P.Failure {
  page.put("open raffle {number} on {question_text(entrants)}")
  if entrants is :range(_, _) {
    page.put("  A place passes over this raffle's earlier winners. Each number that's left holds")
    page.put("  one ticket, in order. So the winner is the range's lowest number, plus the ticket,")
    page.put("  plus the count of earlier winners that are below it.")
  } else {
    page.put("  A place passes over this raffle's earlier winners, whose weights now count as 0.")
    page.put("  Each weight that's left is divided by the greatest common factor of all that are")
    page.put("  left, and its option holds that many tickets, in the order of this list. So an")
    page.put("  option's first ticket is the weight left before it, divided by that factor.")
  }
}

fn Writer.draw<P: Page>(edit self, draw: Draw, edit page: P) fails P.Failure {
  claim has_put(page, old page, wording.entry_lines((old self).state(), :drew(draw)), succeeds)
  claim if succeeds {
    @state() == wording.after_entry((old self).state(), :drew(draw))
  }

  if draw.place is some(place) {
    page.put("draw place {place.rank} of raffle {place.raffle}")
  } else {
    page.put("draw {question_text(draw.request.question)}")
  }

  page.put("  tickets: {tickets_text(draw)}")
  spec started = page
  for at, attempt in draw.attempts {
    invariant @state() == wording.after_attempts((old self).state(), draw.attempts[..at])
    invariant has_put(
      page,
      started,
      wording.attempt_lines((old self).state(), draw.attempts[..at], draw),
      true,
    )

    proof wording.attempts_are_in_order((old self).state(), draw.attempts, draw, at + 1)
    @take_digits(attempt.taken, edit page)
    write_cut(@pool, attempt.cut, draw, edit page)
    @pool = attempt.cut.kept
  }

  if draw.outcome() is some(outcome) {
    @results += 1
    page.put("  result {@results}: {outcome}")
  } else {
    page.put("  no result: more digits are needed")
  }
}

fn Writer.take_digits<P: Page>(edit self, taken: [Digit], edit page: P) fails P.Failure {
  spec start = (old self).state()

  claim has_put(page, old page, wording.take_lines(start, taken), succeeds)
  claim if succeeds { @state() == wording.after_taking(start, taken) }

  for at, digit in taken {
    invariant @state() == wording.after_taking(start, taken[..at])
    invariant has_put(page, old page, wording.take_lines(start, taken[..at]), true)

    proof wording.takes_are_in_order(start, taken, at + 1)
    mixed = @pool.mixed_with(digit)
    page.put(
      "  take {digit.value}: value {@pool.value} * {digit.base} + {digit.value} = {mixed.value},"
        + " size {@pool.size} * {digit.base} = {mixed.size}"
    )

    @pool = mixed
  }
}

fn write_cut<P: Page>(pool: Leftover, cut: Cut, draw: Draw, edit page: P) fails P.Failure {
  spec state = State { value: pool.value.value(), size: pool.size.value(), results: 0 }
  claim has_put(page, old page, wording.cut_lines(state, cut, draw), succeeds)

  tickets = draw.tickets()
  share = cut.share
  page.put(
    "  deal: size {pool.size} = {tickets} * {share} + {cut.spare}, so {share} to each ticket"
  )
  if cut.winner is some(block) {
    found = divide(pool.value, share)
    page.put(
      "  find: value {pool.value} = {found.quotient} * {share} + {found.remainder},"
        + " so ticket {found.quotient}, {holder_text(draw, block)}"
    )

    if draw.place is some(place) and draw.request.question is :choice(_) {
      factor = place.factor
      page.put(
        "  holder: weight left before it {block.first.mul(factor)} / {factor} = {block.first},"
          + " its own weight {block.count.mul(factor)} / {factor} = {block.count}"
      )
    }

    page.put(
      "  keep: value {pool.value} - {block.first} * {share} = {cut.kept.value},"
        + " size {block.count} * {share} = {cut.kept.size}"
    )
  } else {
    page.put("  reject: value {pool.value} is at least {tickets} * {share}, so it's in no ticket")
    page.put(
      "  keep: value {pool.value} - {tickets} * {share} = {cut.kept.value},"
        + " size {pool.size} - {tickets} * {share} = {cut.kept.size}"
    )
  }
}

// A `listed` that took Ints too would have to be generic, and would more than double this work.
fn feed_text(digits: Digits) -> Text {
  claim result == wording.heading(:fed(digits))

  var text = "feed base {digits.base} digits"
  for digit in digits.values { text.add(" {digit}") }
  text
}

fn question_text(question: Question) -> Text {
  claim result == wording.question_words(question)

  match question {
    :range(low, high) => "range {low} to {high}"
    :choice(weights) => "choice{listed(weights)}"
    :flip(heads, out_of) => "flip {heads} in {out_of}"
  }
}

fn tickets_text(draw: Draw) -> Text {
  claim "  tickets: " + result == wording.tickets_line(draw)

  request = draw.request
  tickets = draw.tickets()
  if draw.place is some(place) {
    if request.question is :range(_, _) { return "{tickets}, one for each number that's left" }
    return "weight left {tickets.mul(place.factor)} / common factor {place.factor} = {tickets}"
  }

  match request.question {
    :range(_, _) => "{tickets}, one for each number"
    :choice(_) => "{tickets}, split among the options as{listed(request.odds.counts())}"
    :flip(_, _) => "{tickets}, split between heads and tails as{listed(request.odds.counts())}"
  }
}

fn holder_text(draw: Draw, block: Block) -> Text {
  claim result == wording.holder_words(draw, block)

  outcome = draw.request.outcome_of(block)
  if draw.request.question is :range(low, _) {
    if draw.place is none { return "and {low} + {block.first} = {outcome}" }
    return "and {low} + {block.first} + {block.outcome.sub(block.first)} passed over = {outcome}"
  }

  last = block.first.add(block.count).sub_int(1)
  proof last.equals_by_value(block.first)
  if last == block.first { return "and {outcome} holds ticket {last}" }
  "and {outcome} holds tickets {block.first} to {last}"
}

// Puts a space before each number.
fn listed(numbers: [Integer]) -> Text {
  claim result == wording.spaced(numbers.map(number => number.value()))

  var text = ""
  for number in numbers { text.add(" {number}") }
  text
}

pub spec fn Writer.state(self) -> State {
  State { value: @pool.value.value(), size: @pool.size.value(), results: @results }
}
