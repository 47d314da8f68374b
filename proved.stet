// Laws that compare calls. This file is only here for its proofs, and users can't import it.
// `is_cut` is what `Leftover.cut` claims of its result.

import ./digits { Digit }
import ./leftover { Cut, Leftover, is_cut }
import ./odds { Odds }

// Each new value comes from exactly one old value and digit. So if those are fair, it's fair too.
pub proof fn mixing_is_one_to_one(before: Leftover, digit: Digit) {
  claim before.mixed_with(digit).value.value() / digit.base == before.value.value()
  claim before.mixed_with(digit).value.value() % digit.base == digit.value
}

// Take any outcome, and any value that could be kept after it. Exactly one value of the pool gives
// that pair. So an outcome's chance is in proportion to its tickets, and whichever one comes up,
// what's kept is uniform.
pub proof fn winning_is_one_to_one(
  cut: Cut,
  value: Int,
  size: Int,
  odds: Odds,
  outcome: Int,
  kept: Int,
) {
  require size >= odds.tickets.value(), is_cut(cut, value, size, odds)
  require 0 <= outcome < odds.outcome_count()
  require 0 <= kept < cut.share.value() * odds.tickets_of(outcome)

  spec source = cut.share.value() * odds.first_ticket(outcome) + kept

  claim 0 <= source < size
  claim (value == source)
    == (cut.winner is some(block)
      and block.outcome.value() == outcome
      and cut.kept.value.value() == kept)

  odds.stretches_are_in_order(cut.share.value(), outcome, outcome)
  if cut.winner is some(block) {
    odds.stretches_are_in_order(cut.share.value(), outcome, block.outcome.value())
  }
}

// The same goes for each value that could be kept after a rejection.
pub proof fn rejection_is_one_to_one(cut: Cut, value: Int, size: Int, odds: Odds, kept: Int) {
  require size >= odds.tickets.value(), is_cut(cut, value, size, odds)
  require 0 <= kept < cut.spare.value()

  spec source = cut.share.value() * odds.tickets.value() + kept

  claim 0 <= source < size
  claim (value == source) == (cut.winner is none and cut.kept.value.value() == kept)
}

pub proof fn no_ticket_never_wins(pool: Leftover, odds: Odds) {
  require pool.size.value() >= odds.tickets.value()

  claim if pool.cut(odds).winner is some(block) { odds.tickets_of(block.outcome.value()) > 0 }
}
