// Decides when to mix in a digit, and when to attempt a draw.
//
// Digits wait in line until a draw wants them, which keeps the numbers short enough to check by
// hand. Every decision here has to go by sizes and bases alone. One that looked at a value would
// bias the leftover.
//
// A `proved require` here could break callers' releases, so a function's conditions are in a
// `claim if`. See "Why the helpers avoid `proved require`" in CONTRIBUTING.md.

import big { Integer }
import ./digits { Digit, Digits }
import ./divisors { divide }
import ./leftover { Cut, Leftover }
import ./odds { Block, Odds }

// How many values a draw would like for each of its tickets. An attempt that has that many is
// rejected less than once in that many times.
pub type Headroom = Int where it >= 1

// The digits from `used` on are still waiting.
pub type Reservoir {
  pub readonly headroom: Headroom,
  pub readonly leftover: Leftover,
  pub readonly digits: List<Digit>,
  pub readonly used: Size,
} where used <= digits.size

// The digits that were mixed in for an attempt, and how it then went.
pub data Attempt { taken: List<Digit>, cut: Cut }

pub fn Reservoir.new(headroom: Headroom) -> Reservoir {
  claim result.whole_size() == 1 and result.headroom == headroom

  Reservoir { headroom, leftover: Leftover.empty(), digits: [], used: 0 }
}

pub fn Reservoir.feed(edit self, digits: Digits) {
  claim @is_after_feeding(old self, digits)

  for value in digits.values { @digits.push(Digit { value, base: digits.base }) }
}

// Makes attempts until one has a winner, or too little is left for another.
pub fn Reservoir.draw(edit self, odds: Odds) -> List<Attempt> {
  claim is_draw(result, old self, self, odds)
  claim takes_just_enough(result, old self, self, odds)
  claim @digits == old @digits and @used >= old @used and @headroom == old @headroom
  claim result.is_empty() == ((old self).whole_size() < odds.tickets.value())
  claim if result.is_empty() { identical(self, old self) }

  spec all = @shares(odds)
  var attempts = List<Attempt>()
  loop {
    invariant attempts.size <= all.size and @shares(odds) == all[attempts.size..]
    invariant (old self).whole_value()
      == odds.tickets.value() * all[..attempts.size].sum() + @whole_value()
    invariant (old self).whole_size()
      == odds.tickets.value() * all[..attempts.size].sum() + @whole_size()

    invariant @stops(odds) == (old self).stops(odds)[attempts.size..]

    // Only the last attempt can win.
    invariant every attempt in attempts { attempt.cut.winner is none }

    decreases all.size - attempts.size

    attempt = @attempt(odds) else break
    has_winner = attempt.cut.winner is not none
    attempts.push(attempt)
    if has_winner { break }
  }

  attempts
}

// Returns none, and changes nothing, if there are fewer values than tickets.
fn Reservoir.attempt(edit self, odds: Odds) -> Attempt? {
  spec tickets = odds.tickets.value()
  spec shares = (old self).shares(odds)

  claim @digits == old @digits and @used >= old @used and @headroom == old @headroom
  claim (result is none) == ((old self).whole_size() < tickets)
  claim (result is none) == shares.is_empty()
  claim if result is none { identical(self, old self) }
  claim if result is some(attempt) and attempt.cut.winner is some(block) {
    odds.is_block(block)
      and (old self).whole_value() == shares[0] * block.first.value() + @whole_value()
      and @whole_size() == shares[0] * block.count.value()
  }

  claim if result is some(attempt) and attempt.cut.winner is none {
    (old self).whole_value() == shares[0] * tickets + @whole_value()
      and (old self).whole_size() == shares[0] * tickets + @whole_size()
      and @shares(odds) == shares[1..]
  }

  claim if result is some(attempt) {
    @digits.size - @used == (old self).stops(odds)[0]
      and (attempt.cut.winner is not none or @stops(odds) == (old self).stops(odds)[1..])
  }

  (pool, used) = @topped_up(odds)
  if pool.size.compare(odds.tickets) < 0 { return none }
  prove shares[0] == pool.size.value() / tickets * span(@digits[used..])
  attempt = Attempt { taken: copy @digits[@used..used], cut: pool.cut(odds) }
  @leftover = attempt.cut.kept
  @used = used
  attempt
}

// Returns what the leftover and `used` would be with the digits that these odds want mixed in.
pub fn Reservoir.topped_up(self, odds: Odds) -> (Leftover, Size) {
  claim @used <= result.1 <= @digits.size
  claim @is_same_as(result.0, @digits[result.1..], odds)
  claim result.1 == @digits.size
    or not is_short(result.0.size.value(), odds.tickets.value(), @headroom)

  var pool = @leftover, used = @used
  while used < @digits.size and wants_more(pool.size, odds.tickets, @headroom) {
    invariant @used <= used <= @digits.size
    invariant @is_same_as(pool, @digits[used..], odds)

    pool = pool.mixed_with(@digits[used])
    used += 1
  }

  (pool, used)
}

// A size that the tickets divide can't be rejected, so it needs no headroom.
pub fn wants_more(size: Integer, tickets: Integer, headroom: Headroom) -> Bool {
  claim if size.value() >= 1 and tickets.value() >= 1 {
    result == is_short(size.value(), tickets.value(), headroom)
  }

  division = divide(size, tickets)
  not division.remainder.is_zero() and division.quotient.compare(Integer.from_int(headroom)) < 0
}

// The claims are written in terms of these definitions.

// The new digits go to the back of the line, and nothing else changes.
pub spec fn Reservoir.is_after_feeding(self, before: Reservoir, fed: Digits) -> Bool {
  @digits == before.digits + fed.values.map(value => Digit { value, base: fed.base })
    and @used == before.used
    and @leftover == before.leftover
    and @headroom == before.headroom
}

// The leftover and the waiting digits make one long number, the whole value, which is below the
// whole size. With fair digits, each such number is equally likely.
pub spec fn Reservoir.whole_value(self) -> Int {
  claim 0 <= result < @whole_size()

  @leftover.value.value() * span(@digits[@used..]) + number(@digits[@used..])
}

pub spec fn Reservoir.whole_size(self) -> Int { @leftover.size.value() * span(@digits[@used..]) }

pub spec fn span(digits: [Digit]) -> Int {
  claim result >= 1

  if digits.is_empty() { 1 } else { digits[0].base * span(digits[1..]) }
}

pub spec fn number(digits: [Digit]) -> Int {
  claim 0 <= result < span(digits)

  if digits.is_empty() { 0 } else { digits[0].value * span(digits[1..]) + number(digits[1..]) }
}

pub spec fn is_short(size: Int, tickets: Int, headroom: Int) -> Bool {
  tickets >= 1 and size % tickets != 0 and size / tickets < headroom
}

// Lists how many whole values each ticket gets in each attempt that a draw could make.
pub spec fn Reservoir.shares(self, odds: Odds) -> [Int] {
  shares_of(@leftover.size.value(), @digits[@used..], odds.tickets.value(), @headroom)
}

pub spec fn shares_of(size: Int, digits: [Digit], tickets: Int, headroom: Int) -> [Int] {
  decreases (digits.size, size)
  claim every share in result { share >= 1 }

  if size < 1 or tickets < 1 { return [] }
  if not digits.is_empty() and is_short(size, tickets, headroom) {
    return shares_of(size * digits[0].base, digits[1..], tickets, headroom)
  }

  if size < tickets { return [] }
  [size / tickets * span(digits)] + shares_of(size % tickets, digits, tickets, headroom)
}

// Lists how many digits are still waiting at each of those attempts.
pub spec fn Reservoir.stops(self, odds: Odds) -> [Int] {
  stops_of(@leftover.size.value(), @digits[@used..], odds.tickets.value(), @headroom)
}

pub spec fn stops_of(size: Int, digits: [Digit], tickets: Int, headroom: Int) -> [Int] {
  decreases (digits.size, size)
  claim result.size == shares_of(size, digits, tickets, headroom).size
  claim every waiting in result { 0 <= waiting <= digits.size }

  if size < 1 or tickets < 1 { return [] }
  if not digits.is_empty() and is_short(size, tickets, headroom) {
    return stops_of(size * digits[0].base, digits[1..], tickets, headroom)
  }

  if size < tickets { return [] }
  [digits.size] + stops_of(size % tickets, digits, tickets, headroom)
}

// Whether a leftover and some waiting digits are this reservoir's, with a few more mixed in.
spec fn Reservoir.is_same_as(self, pool: Leftover, waiting: [Digit], odds: Odds) -> Bool {
  pool.value.value() * span(waiting) + number(waiting) == @whole_value()
    and pool.size.value() * span(waiting) == @whole_size()
    and shares_of(pool.size.value(), waiting, odds.tickets.value(), @headroom) == @shares(odds)
    and stops_of(pool.size.value(), waiting, odds.tickets.value(), @headroom) == @stops(odds)
}

// The whole values are laid out in stretches: one for each outcome in the first attempt, the same
// for each later attempt, and last those that no attempt can use. A draw finds the stretch that the
// whole value is in, and keeps its place there as the new whole value.
pub spec fn is_draw(attempts: [Attempt], before: Reservoir, after: Reservoir, odds: Odds) -> Bool {
  shares = before.shares(odds)
  tickets = odds.tickets.value()
  if winner_of(attempts) is some(block) {
    last = attempts.size - 1
    last < shares.size
      and odds.is_block(block)
      and before.whole_value()
        == tickets * shares[..last].sum() + shares[last] * block.first.value() + after.whole_value()
      and after.whole_size() == shares[last] * block.count.value()
  } else {
    before.whole_value() == tickets * shares.sum() + after.whole_value()
      and before.whole_size() == tickets * shares.sum() + after.whole_size()
      and after.whole_size() < tickets
  }
}

// Whether a draw took just the digits that its attempts called for. Taking another wouldn't change
// the whole value, but it would change the next draw's stretches.
pub spec fn takes_just_enough(
  attempts: [Attempt],
  before: Reservoir,
  after: Reservoir,
  odds: Odds,
) -> Bool {
  stops = before.stops(odds)
  after.digits == before.digits
    and after.headroom == before.headroom
    and attempts.size <= stops.size
    and (winner_of(attempts) is not none or attempts.size == stops.size)
    and if attempts.is_empty() {
      after.used == before.used
    } else {
      after.digits.size - after.used == stops[attempts.size - 1]
    }
}

pub spec fn winner_of(attempts: [Attempt]) -> Block? {
  if attempts.is_empty() { none } else { attempts[attempts.size - 1].cut.winner }
}
