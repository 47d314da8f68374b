// Laws that compare calls. This file is only here for its proofs, and users can't import it.
// `is_cut` is what `Leftover.cut` claims that it does, and `is_draw` and `takes_just_enough` are
// the same for a pool's draws.

import ./digits { Digit }
import ./draws { Pool }
import ./leftover { Cut, Leftover, is_cut }
import ./lines { without_blanks, words_by_line }
import ./odds { Odds }
import ./reservoir {
  Attempt, Reservoir, is_draw, number, shares_of, span, stops_of, takes_just_enough, winner_of,
}

// A replay accepts any pool's transcript, and gives the same results. It even gives the same pool,
// so the figures and all later draws agree too.
pub fn replaying_gives_the_same_pool(pool: Pool) -> ProofOnly<Bool> fails draws.BadTranscript {
  claim succeeds and result

  text = pool.transcript()
  again = draws.replay(text)
  (results, results_again) = (pool.results(), again.results())
  proof_only(results_again == results and identical(again, pool))
}

// Two texts with the same words are both refused, or both give the same pool, whatever white space
// is between those words. Only the white space in its notes can differ.
pub fn spacing_never_matters(text: Str, respaced: Str) -> ProofOnly<Bool> {
  claim if words_by_line(without_blanks(text.lines()))
      == words_by_line(without_blanks(respaced.lines())) {
    result
  }

  pool: Pool? = draws.replay(text) catch _ { none }
  again: Pool? = draws.replay(respaced) catch _ { none }
  if pool is some(first) and again is some(second) and not first.notes().is_empty() {
    return proof_only(second.is_like(first))
  }

  proof_only(identical(again, pool))
}

// Each new value comes from exactly one old value and digit. So if those are fair, it's fair too.
pub proof fn mixing_is_one_to_one(before: Leftover, digit: Digit) {
  claim before.mixed_with(digit).value.value() / digit.base == before.value.value()
  claim before.mixed_with(digit).value.value() % digit.base == digit.value
}

// Take any outcome, and any value that could be kept after it. Exactly one value of the pool gives
// that pair. So an outcome's chance is in proportion to its tickets, and whichever one comes up,
// what's kept is uniform.
pub proof fn winning_is_one_to_one(
  cut: Cut,
  value: Int,
  size: Int,
  odds: Odds,
  outcome: Int,
  kept: Int,
) {
  require size >= odds.tickets.value(), is_cut(cut, value, size, odds)
  require 0 <= outcome < odds.outcome_count()
  require 0 <= kept < cut.share.value() * odds.tickets_of(outcome)

  spec source = cut.share.value() * odds.first_ticket(outcome) + kept

  claim 0 <= source < size
  claim (value == source)
    == (cut.winner is some(block)
      and block.outcome.value() == outcome
      and cut.kept.value.value() == kept)

  odds.stretches_are_in_order(cut.share.value(), outcome, outcome)
  if cut.winner is some(block) {
    odds.stretches_are_in_order(cut.share.value(), outcome, block.outcome.value())
  }
}

// The same goes for each value that could be kept after a rejection.
pub proof fn rejection_is_one_to_one(cut: Cut, value: Int, size: Int, odds: Odds, kept: Int) {
  require size >= odds.tickets.value(), is_cut(cut, value, size, odds)
  require 0 <= kept < cut.spare.value()

  spec source = cut.share.value() * odds.tickets.value() + kept

  claim 0 <= source < size
  claim (value == source) == (cut.winner is none and cut.kept.value.value() == kept)
}

// This is `winning_is_one_to_one` for a whole draw, with its waiting digits and its rejections.
// Take any number of rejections, any outcome, and any whole value that could be kept after them.
// Exactly one whole value gives all three.
pub proof fn drawing_is_one_to_one(
  attempts: [Attempt],
  before: Reservoir,
  after: Reservoir,
  odds: Odds,
  rejections: Int,
  outcome: Int,
  kept: Int,
) {
  spec shares = before.shares(odds)
  spec tickets = odds.tickets.value()

  require is_draw(attempts, before, after, odds)
  require 0 <= rejections < shares.size, 0 <= outcome < odds.outcome_count()
  require 0 <= kept < shares[rejections] * odds.tickets_of(outcome)

  spec source =
    tickets * shares[..rejections].sum() + shares[rejections] * odds.first_ticket(outcome) + kept

  claim 0 <= source < before.whole_size()
  claim (before.whole_value() == source)
    == (winner_of(attempts) is some(block)
      and attempts.size == rejections + 1
      and block.outcome.value() == outcome
      and after.whole_value() == kept)

  answers_as_often_as_possible(before, odds)
  attempts_are_in_order(shares, tickets, rejections, shares.size)
  odds.stretches_are_in_order(shares[rejections], outcome, outcome)
  if winner_of(attempts) is some(block) {
    last = attempts.size - 1
    odds.stretches_are_in_order(shares[last], block.outcome.value(), outcome)
    if last < rejections { attempts_are_in_order(shares, tickets, last, rejections) }
    if rejections < last { attempts_are_in_order(shares, tickets, rejections, last) }
  }
}

// The whole values that no attempt can use are kept one to one too. No exact method could answer
// for more of them, since fewer are left than there are tickets.
pub proof fn running_short_is_one_to_one(
  attempts: [Attempt],
  before: Reservoir,
  after: Reservoir,
  odds: Odds,
) {
  require is_draw(attempts, before, after, odds)

  spec tickets = odds.tickets.value()
  spec usable = before.whole_size() / tickets * tickets

  claim (winner_of(attempts) is none) == (before.whole_value() >= usable)
  claim if winner_of(attempts) is none {
    after.whole_value() == before.whole_value() - usable
      and after.whole_size() == before.whole_size() - usable
  }

  answers_as_often_as_possible(before, odds)
  if winner_of(attempts) is some(block) {
    shares = before.shares(odds)
    last = attempts.size - 1
    odds.stretches_are_in_order(shares[last], block.outcome.value(), block.outcome.value())
    attempts_are_in_order(shares, tickets, last, shares.size)
  }
}

// Over all of its attempts, a draw gives each ticket as many whole values as can be shared equally.
pub proof fn answers_as_often_as_possible(reservoir: Reservoir, odds: Odds) {
  claim reservoir.shares(odds).sum() == reservoir.whole_size() / odds.tickets.value()

  shares_leave_little(
    reservoir.leftover.size.value(),
    reservoir.digits[reservoir.used..],
    odds.tickets.value(),
    reservoir.headroom,
  )
}

// The stretches are laid out without a look at any digit's value.
pub proof fn layout_ignores_values(size: Int, a: [Digit], b: [Digit], tickets: Int, headroom: Int) {
  require have_same_bases(a, b)
  decreases (a.size, size)
  claim shares_of(size, a, tickets, headroom) == shares_of(size, b, tickets, headroom)
  claim stops_of(size, a, tickets, headroom) == stops_of(size, b, tickets, headroom)

  digits_are_one_to_one(a, b)
  if size < 1 or tickets < 1 { return }
  if not a.is_empty() {
    layout_ignores_values(size * a[0].base, a[1..], b[1..], tickets, headroom)
  }

  if size >= tickets {
    layout_ignores_values(size % tickets, a, b, tickets, headroom)
  }
}

// Take two pools that differ only in their values, and whose draws looked the same to a user. They
// still differ only in their values. So the next draw lays both out alike, and so on for a series.
pub proof fn draws_keep_pools_alike(a: Step, b: Step, odds: Odds) {
  require a.is_draw_at(odds), b.is_draw_at(odds), are_alike(a.before, b.before)
  require a.attempts.size == b.attempts.size, winner_of(a.attempts) == winner_of(b.attempts)

  claim are_alike(a.after, b.after)

  (waiting, others) = (a.before.digits[a.before.used..], b.before.digits[b.before.used..])
  size = a.before.leftover.size.value()
  layout_ignores_values(size, waiting, others, odds.tickets.value(), a.before.headroom)
  prove a.before.shares(odds) == b.before.shares(odds)
  prove a.before.stops(odds) == b.before.stops(odds)
  prove a.before.whole_size() == b.before.whole_size()
  prove a.after.whole_size() == b.after.whole_size()

  taken = a.after.used - a.before.used
  rest_is_alike(
    waiting,
    others,
    taken,
    a.after.leftover.size.value(),
    b.after.leftover.size.value(),
  )
}

pub data Step { before: Reservoir, attempts: List<Attempt>, after: Reservoir }

spec fn Step.is_draw_at(self, odds: Odds) -> Bool {
  is_draw(@attempts, @before, @after, odds) and takes_just_enough(@attempts, @before, @after, odds)
}

spec fn are_alike(a: Reservoir, b: Reservoir) -> Bool {
  a.headroom == b.headroom
    and a.leftover.size.value() == b.leftover.size.value()
    and have_same_bases(a.digits[a.used..], b.digits[b.used..])
}

// Different digits make different numbers, so fair digits make a fair whole value.
pub proof fn digits_are_one_to_one(a: [Digit], b: [Digit]) {
  require have_same_bases(a, b)
  claim span(a) == span(b)
  claim if number(a) == number(b) { a == b }

  if not a.is_empty() { digits_are_one_to_one(a[1..], b[1..]) }
}

spec fn have_same_bases(a: [Digit], b: [Digit]) -> Bool {
  a.size == b.size and every at in 0..a.size { a[at].base == b[at].base }
}

proof fn rest_is_alike(a: [Digit], b: [Digit], taken: Int, a_size: Int, b_size: Int) {
  require have_same_bases(a, b), 0 <= taken <= a.size
  require a_size * span(a[taken..]) == b_size * span(b[taken..])
  claim a_size == b_size and have_same_bases(a[taken..], b[taken..])

  digits_are_one_to_one(a[taken..], b[taken..])
}

proof fn shares_leave_little(size: Int, digits: [Digit], tickets: Int, headroom: Int) {
  require size >= 0, tickets >= 1, headroom >= 1
  decreases (digits.size, size)
  claim 0
    <= size * span(digits) - tickets * shares_of(size, digits, tickets, headroom).sum()
    < tickets

  if not digits.is_empty() {
    shares_leave_little(size * digits[0].base, digits[1..], tickets, headroom)
  }

  if size >= tickets {
    shares_leave_little(size % tickets, digits, tickets, headroom)
  }
}

// One attempt's stretches end before those of a later one begin.
proof fn attempts_are_in_order(shares: [Int], tickets: Int, earlier: Int, later: Int) {
  require tickets >= 1, 0 <= earlier < later <= shares.size, every share in shares { share >= 1 }
  claim 0 <= tickets * shares[..earlier].sum()
  claim tickets * shares[..earlier].sum() + shares[earlier] * tickets
    <= tickets * shares[..later].sum()
}
