// Decides when to mix in a digit, and when to attempt a draw.
//
// Digits wait in line until a draw wants them, which keeps the numbers short enough to check by
// hand. Every decision here has to go by sizes and bases alone. One that looked at a value would
// bias the leftover.

import big { Integer }
import ./digits { Digit, Digits }
import ./leftover { Cut, Leftover, divide }
import ./odds { Odds }

// How many values a draw would like for each of its tickets. An attempt that has that many is
// rejected less than once in that many times.
pub type Headroom = Int where it >= 1

// The digits from `used` on are still waiting.
pub type Reservoir {
  pub readonly headroom: Headroom,
  pub readonly leftover: Leftover,
  pub readonly digits: List<Digit>,
  pub readonly used: Size,
} where used <= digits.size

// The digits that were mixed in for an attempt, and how it then went.
pub data Attempt { taken: List<Digit>, cut: Cut }

pub fn Reservoir.new(headroom: Headroom) -> Reservoir {
  Reservoir { headroom, leftover: Leftover.empty(), digits: [], used: 0 }
}

pub fn Reservoir.feed(edit self, digits: Digits) {
  for value in digits.values { @digits.push(Digit { value, base: digits.base }) }
}

// Makes attempts until one has a winner, or too little is left for another.
pub fn Reservoir.draw(edit self, odds: Odds) -> List<Attempt> {
  var attempts = List<Attempt>()
  while @attempt(odds) is some(attempt) {
    has_winner = attempt.cut.winner is not none
    attempts.push(attempt)
    if has_winner { break }
  }

  attempts
}

// Returns none, and changes nothing, if there are fewer values than tickets.
fn Reservoir.attempt(edit self, odds: Odds) -> Attempt? {
  (pool, used) = @topped_up(odds)
  if pool.size.compare(odds.tickets) < 0 { return none }
  attempt = Attempt { taken: copy @digits[@used..used], cut: pool.cut(odds) }
  @leftover = attempt.cut.kept
  @used = used
  attempt
}

// Returns what the leftover and `used` would be with the digits that these odds want mixed in.
pub fn Reservoir.topped_up(self, odds: Odds) -> (Leftover, Size) {
  var pool = @leftover, used = @used
  while used < @digits.size and wants_more(pool.size, odds.tickets, @headroom) {
    pool = pool.mixed_with(@digits[used])
    used += 1
  }

  (pool, used)
}

// A size that the tickets divide can't be rejected, so it needs no headroom.
pub fn wants_more(size: Integer, tickets: Integer, headroom: Headroom) -> Bool {
  proved require size.value() >= 1, tickets.value() >= 1

  division = divide(size, tickets)
  not division.remainder.is_zero() and division.quotient.compare(Integer.from_int(headroom)) < 0
}
