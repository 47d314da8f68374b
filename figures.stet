// Accounts for the bits that a pool was fed.

import big { Integer }
import ./digits { Base, Digits }
import ./history { Draw, Entry }
import ./leftover { Cut }
import ./reservoir { Attempt, Reservoir }

// The bits that were fed equal those that were delivered, lost and left, apart from rounding.
pub data Figures {
  digits_fed: Size = 0,
  digits_waiting: Size = 0,
  results: Size = 0,
  rejections: Size = 0,
  bits_fed: F64 = 0.0,
  bits_delivered: F64 = 0.0,  // A result whose chance was p delivers log2(1 / p) bits.
  bits_lost: F64 = 0.0,       // These went on deciding whether attempts were rejected.
  bits_left: F64 = 0.0,       // These are in the leftover and the waiting digits.
}

// Returns the part of the spent bits that went into results, or none if none have been spent.
pub fn Figures.efficiency(self) -> F64? {
  spent = @bits_delivered + @bits_lost
  if spent > 0.0 { @bits_delivered / spent } else { none }
}

Figures is Shown {
  fn text(self) -> Text {
    efficiency = @efficiency().map(part => ", {(part * 100.0).to_fixed(2)}% efficient") else ""
    "{@bits_fed.to_fixed(3)} bits fed = {@bits_delivered.to_fixed(3)} delivered"
      + " + {@bits_lost.to_fixed(3)} lost + {@bits_left.to_fixed(3)} left{efficiency}"
  }
}

// Running totals for a history, so that reading its figures needn't go through it. Each is kept by
// itself, and none as what remains of the others, so that their balance is a real check.
pub type Tally {
  pub readonly so_far: Figures,  // This leaves out what's waiting or left.
  waiting_units: i128,           // The waiting digits' bits.
}

// Any base's bits, as a float, are a whole number of these units. So a digit that's taken comes off
// the total exactly, where a float would keep the rounding of every digit before it.
const units_per_bit = F64(1 << 52)

pub fn Tally.new() -> Tally {
  claim counts(result.so_far, [])

  Tally { so_far: Figures {}, waiting_units: 0 }
}

pub fn Tally.add_feed(edit self, digits: Digits) {
  @so_far.digits_fed += digits.values.size
  @so_far.bits_fed += F64(digits.values.size) * F64(digits.base).log2()
  @waiting_units += digits.values.size * units_in(digits.base)
}

pub fn Tally.add_draw(edit self, draw: Draw) {
  claim @so_far.digits_fed == old @so_far.digits_fed
  claim @so_far.results == old @so_far.results + wins_in(draw.attempts)
  claim @so_far.rejections == old @so_far.rejections + rejections_in(draw.attempts)

  for attempt in draw.attempts {
    for digit in attempt.taken { @waiting_units -= units_in(digit.base) }
    @so_far.add_cut(attempt.cut, draw.tickets())
  }
}

pub fn Tally.figures(self, reservoir: Reservoir) -> Figures {
  Figures {
    ..@so_far,
    digits_waiting: reservoir.digits.size - reservoir.used,
    bits_left: bits_between(reservoir.leftover.size, Integer.from_int(1))
      + F64(@waiting_units) / units_per_bit,
  }
}

fn units_in(base: Base) -> i128 {
  (F64(base).log2() * units_per_bit).to_int() else panic("a digit has at most 63 bits")
}

fn Figures.add_cut(edit self, cut: Cut, tickets: Integer) {
  dealt = cut.share.mul(tickets)
  size = dealt.add(cut.spare)
  if cut.winner is some(block) {
    @results += 1
    @bits_delivered += bits_between(tickets, block.count)
    @bits_lost += bits_between(size, dealt)
  } else {
    @rejections += 1
    @bits_lost += bits_between(size, cut.spare)
  }
}

// Returns log2(larger / smaller). It stays accurate if the two are close, or too large for floats.
fn bits_between(larger: Integer, smaller: Integer) -> F64 {
  whole_bits = max(larger.magnitude.bit_length() - smaller.magnitude.bit_length() - 1, 0)
  F64(whole_bits) + excess_over(larger, smaller, whole_bits).log1p() / F64(2).ln()
}

// Returns larger / (smaller << shift) - 1. Every draw needs this, so Ints take a quicker way.
fn excess_over(larger: Integer, smaller: Integer, shift: Size) -> F64 {
  if larger.to_int() is some(a) and smaller.to_int() is some(b) {
    return F64(a - (b << shift)) / F64(b << shift)
  }

  scaled = smaller.shl(shift)
  larger.sub(scaled).divide_to_float(scaled) else panic("the ratio is from 1 to 4")
}

// The claims are written in terms of these definitions.

pub spec fn Tally.sums_up(self, history: [Entry]) -> Bool {
  identical(tally_of(history), some(self)) and counts(@so_far, history)
}

pub spec fn tally_of(history: [Entry]) -> Tally? {
  last = history.last() else return Tally.new()
  earlier = try tally_of(history[..history.size - 1])
  match last {
    :fed(digits) => earlier.after_feed(digits)
    :drew(draw) => earlier.after_draw(draw)
    :opened(_, _) | :noted(_) => earlier
  }
}

// Whether the figures count each digit, result and rejection in a history.
pub spec fn counts(figures: Figures, history: [Entry]) -> Bool {
  figures.digits_fed
      == history.sum(entry => if entry is :fed(digits) { digits.values.size } else { 0 })
    and figures.results == history.sum(entry => wins_in(attempts_in(entry)))
    and figures.rejections == history.sum(entry => rejections_in(attempts_in(entry)))
}

spec fn wins_in(attempts: [Attempt]) -> Int {
  attempts.count(attempt => attempt.cut.winner is not none)
}

spec fn rejections_in(attempts: [Attempt]) -> Int {
  attempts.count(attempt => attempt.cut.winner is none)
}

spec fn attempts_in(entry: Entry) -> [Attempt] {
  if entry is :drew(draw) { draw.attempts } else { [] }
}

// These are ordinary code, so that they can make the real calls. Only claims use them.

fn Tally.after_feed(self, digits: Digits) -> Tally? {
  var after = copy self
  after.add_feed(digits)
  after
}

fn Tally.after_draw(self, draw: Draw) -> Tally? {
  var after = copy self
  after.add_draw(draw)
  after
}
