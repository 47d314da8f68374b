// The uniform value that's carried from each draw into the next, and the two things that happen to
// it: a digit is mixed in, or it's cut up to decide a draw. Both map values one to one, which is
// why it stays uniform.
//
// A `proved require` here could break callers' releases, so a function's conditions are in a
// plain `require`. See "Why the helpers avoid `proved require`" in CONTRIBUTING.md.

import big { Division, Integer }
import ./digits { Digit }
import ./divisors { divide }
import ./odds { Block, Odds }

// One of `size` equally likely values.
pub type Leftover { pub readonly value: Integer, pub readonly size: Integer }
  claim 0 <= @value.value() < @size.value()

// One attempt at a draw. Each ticket gets `share` consecutive values, and `spare` values remain at
// the top. If the value is one of those, the attempt is rejected and there's no winner.
pub type Cut {
  pub readonly share: Integer,
  pub readonly spare: Integer,
  pub readonly winner: Block?,
  pub readonly kept: Leftover,
}
  claim @share.value() >= 1

// Returns the leftover that holds no randomness.
pub fn Leftover.empty() -> Leftover {
  claim result.size.value() == 1

  Leftover { value: Integer.from_int(0), size: Integer.from_int(1) }
}

pub fn Leftover.mixed_with(self, digit: Digit) -> Leftover {
  claim result.value.value() == @value.value() * digit.base + digit.value
  claim result.size.value() == @size.value() * digit.base

  Leftover {
    value: @value.mul_int(digit.base).add_int(digit.value),
    size: @size.mul_int(digit.base),
  }
}

// Finds which stretch the value is in, either an outcome's or the spare one, and keeps its place
// in that stretch.
pub fn Leftover.cut(self, odds: Odds) -> Cut {
  require @size.compare(odds.tickets) >= 0
  claim is_cut(result, @value.value(), @size.value(), odds)

  Division { quotient: share, remainder: spare } = divide(@size, odds.tickets)
  ticket = divide(@value, share).quotient
  if ticket.compare(odds.tickets) >= 0 {
    kept = Leftover { value: @value.sub(share.mul(odds.tickets)), size: spare }
    return Cut { share, spare, winner: none, kept }
  }

  block = odds.block_of(ticket)
  kept = Leftover { value: @value.sub(share.mul(block.first)), size: share.mul(block.count) }
  Cut { share, spare, winner: block, kept }
}

pub spec fn is_cut(cut: Cut, value: Int, size: Int, odds: Odds) -> Bool {
  tickets = odds.tickets.value()
  share = size / tickets
  cut.share.value() == share
    and cut.spare.value() == size % tickets
    and (cut.winner is none) == (value >= share * tickets)
    and if cut.winner is some(block) {
      odds.is_block(block)
        and cut.kept.value.value() == value - share * block.first.value()
        and cut.kept.size.value() == share * block.count.value()
    } else {
      cut.kept.value.value() == value - share * tickets and cut.kept.size.value() == size % tickets
    }
}
