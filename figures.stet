// Accounts for the bits that a pool was fed.

import big { Integer }
import ./history { Entry }
import ./leftover { Cut }
import ./reservoir { Attempt, Reservoir }

// The bits that were fed equal those that were delivered, lost and left, apart from rounding.
pub data Figures {
  digits_fed: Size = 0,
  digits_waiting: Size = 0,
  results: Size = 0,
  rejections: Size = 0,
  bits_fed: F64 = 0.0,
  bits_delivered: F64 = 0.0,  // A result whose chance was p delivers log2(1 / p) bits.
  bits_lost: F64 = 0.0,       // These went on deciding whether attempts were rejected.
  bits_left: F64 = 0.0,       // These are in the leftover and the waiting digits.
}

// Returns the part of the spent bits that went into results, or none if none have been spent.
pub fn Figures.efficiency(self) -> F64? {
  spent = @bits_delivered + @bits_lost
  if spent > 0.0 { @bits_delivered / spent } else { none }
}

Figures is Shown {
  fn text(self) -> Text {
    efficiency = @efficiency().map(part => ", {(part * 100.0).to_fixed(2)}% efficient") else ""
    "{@bits_fed.to_fixed(3)} bits fed = {@bits_delivered.to_fixed(3)} delivered"
      + " + {@bits_lost.to_fixed(3)} lost + {@bits_left.to_fixed(3)} left{efficiency}"
  }
}

// Each figure is worked out by itself, and none as what remains of the others, so that their
// balance is a real check.
pub fn tally(history: [Entry], reservoir: Reservoir) -> Figures {
  claim counts(result, history)
  claim result.digits_waiting == reservoir.digits.size - reservoir.used

  var figures = Figures {}
  for at, entry in history {
    invariant counts(figures, history[..at])

    match entry {
      :fed(digits) => {
        figures.digits_fed += digits.values.size
        figures.bits_fed += F64(digits.values.size) * F64(digits.base).log2()
      }
      :drew(draw) => for attempt in draw.attempts { figures.add_cut(attempt.cut, draw.tickets()) }
      :opened(_, _) | :noted(_) => {}
    }
  }

  waiting = reservoir.digits[reservoir.used..]
  figures.digits_waiting = waiting.size
  figures.bits_left = bits_between(reservoir.leftover.size, Integer.from_int(1))
  for digit in waiting { figures.bits_left += F64(digit.base).log2() }
  figures
}

fn Figures.add_cut(edit self, cut: Cut, tickets: Integer) {
  dealt = cut.share.mul(tickets)
  size = dealt.add(cut.spare)
  if cut.winner is some(block) {
    @results += 1
    @bits_delivered += bits_between(tickets, block.count)
    @bits_lost += bits_between(size, dealt)
  } else {
    @rejections += 1
    @bits_lost += bits_between(size, cut.spare)
  }
}

// Returns log2(larger / smaller). It stays accurate if the two are close, or too large for floats.
fn bits_between(larger: Integer, smaller: Integer) -> F64 {
  whole_bits = max(larger.magnitude.bit_length() - smaller.magnitude.bit_length() - 1, 0)
  scaled = smaller.shl(whole_bits)
  excess = larger.sub(scaled).divide_to_float(scaled) else panic("the ratio is from 1 to 4")
  F64(whole_bits) + excess.log1p() / F64(2).ln()
}

// Whether the figures count each digit, result and rejection in a history.
pub spec fn counts(figures: Figures, history: [Entry]) -> Bool {
  figures.digits_fed
      == history.sum(entry => if entry is :fed(digits) { digits.values.size } else { 0 })
    and figures.results
      == history.sum(entry => attempts_in(entry).count(attempt => attempt.cut.winner is not none))
    and figures.rejections
      == history.sum(entry => attempts_in(entry).count(attempt => attempt.cut.winner is none))
}

spec fn attempts_in(entry: Entry) -> [Attempt] {
  if entry is :drew(draw) { draw.attempts } else { [] }
}
