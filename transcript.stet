// Writes a pool's history as sums that someone can check by hand.
//
// A replay compares every word, so a change of wording makes older transcripts fail.

import ./history { Draw, Entry }
import ./leftover { Cut, Leftover, divide }
import ./odds { Block }
import ./request { Question, Request }
import ./reservoir { Headroom, Reservoir }

// Follows the pool from one entry to the next. Its methods pass each line to `write` as it's made,
// so that a replay can stop at the first one that's wrong.
pub type Writer { pool: Leftover, results: Size }

pub fn Writer.new() -> Writer { Writer { pool: Leftover.empty(), results: 0 } }

pub fn text_of(history: [Entry], reservoir: Reservoir) -> Text {
  var writer = Writer.new(), text = ""
  opening(reservoir.headroom, line => text.add("{line}\n"))
  for entry in history {
    text.add("\n")
    writer.entry(entry, line => text.add("{line}\n"))
  }

  text.add("\n{writer.closing(reservoir)}\n")
  text
}

pub fn opening<E>(headroom: Headroom, write: fn(Str) fails E) fails E {
  write("headroom {headroom}")
  write("  The pool is a value below a size. It starts with value 0 and size 1.")
  write("  A draw takes waiting digits, oldest first, until the size is a multiple of its")
  write("  tickets, or is at least tickets * headroom, or no digits are left.")
  write("  Digits, tickets and options count from 0, so a die's 1 is the digit 0.")
}

// Without a last line, a transcript that was cut short would pass for a whole one.
pub fn Writer.closing(self, reservoir: Reservoir) -> Text {
  waiting = reservoir.digits.size - reservoir.used
  "end with {@results.with_noun("result")}, value {@pool.value}, size {@pool.size}"
    + " and {waiting.with_noun("digit")} waiting"
}

pub fn Writer.entry<E>(edit self, entry: Entry, write: fn(Str) fails E) fails E {
  match entry {
    :fed(digits) => write("feed base {digits.base} digits{listed(digits.values)}")
    :drew(draw) => @draw(draw, write)
  }
}

fn Writer.draw<E>(edit self, draw: Draw, write: fn(Str) fails E) fails E {
  write("draw {question_text(draw.request.question)}")
  write("  tickets: {tickets_text(draw.request)}")
  for attempt in draw.attempts {
    for digit in attempt.taken {
      mixed = @pool.mixed_with(digit)
      write(
        "  take {digit.value}: value {@pool.value} * {digit.base} + {digit.value} = {mixed.value},"
          + " size {@pool.size} * {digit.base} = {mixed.size}"
      )

      @pool = mixed
    }

    write_cut(@pool, attempt.cut, draw.request, write)
    @pool = attempt.cut.kept
  }

  if draw.outcome() is some(outcome) {
    @results += 1
    write("  result {@results}: {outcome}")
  } else {
    write("  no result: more digits are needed")
  }
}

fn write_cut<E>(pool: Leftover, cut: Cut, request: Request, write: fn(Str) fails E) fails E {
  tickets = request.odds.tickets
  share = cut.share
  write("  deal: size {pool.size} = {tickets} * {share} + {cut.spare}, so {share} to each ticket")
  if cut.winner is some(block) {
    found = divide(pool.value, share)
    write(
      "  find: value {pool.value} = {found.quotient} * {share} + {found.remainder},"
        + " so ticket {found.quotient}, {holder_text(request, block)}"
    )

    write(
      "  keep: value {pool.value} - {block.first} * {share} = {cut.kept.value},"
        + " size {block.count} * {share} = {cut.kept.size}"
    )
  } else {
    write("  reject: value {pool.value} is at least {tickets} * {share}, so it's in no ticket")
    write(
      "  keep: value {pool.value} - {tickets} * {share} = {cut.kept.value},"
        + " size {pool.size} - {tickets} * {share} = {cut.kept.size}"
    )
  }
}

fn question_text(question: Question) -> Text {
  match question {
    :range(low, high) => "range {low} to {high}"
    :choice(weights) => "choice{listed(weights)}"
    :flip(heads, out_of) => "flip {heads} in {out_of}"
  }
}

fn tickets_text(request: Request) -> Text {
  tickets = request.odds.tickets
  match request.question {
    :range(_, _) => "{tickets}, one for each number"
    :choice(_) => "{tickets}, split among the options as{listed(request.odds.counts())}"
    :flip(_, _) => "{tickets}, split between heads and tails as{listed(request.odds.counts())}"
  }
}

fn holder_text(request: Request, block: Block) -> Text {
  outcome = request.outcome_of(block)
  if request.question is :range(low, _) { return "and {low} + {block.first} = {outcome}" }
  last = block.first.add(block.count).sub_int(1)
  if last == block.first { return "and {outcome} holds ticket {last}" }
  "and {outcome} holds tickets {block.first} to {last}"
}

// Puts a space before each item.
fn listed<T: Shown>(items: [T]) -> Text {
  var text = ""
  for item in items { text.add(" {item}") }
  text
}
