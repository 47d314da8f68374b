// Small helpers for any test. They're here since a script can't import a .tests file.

import big { Integer }
import draws { Digits, Headroom, Outcome, Pool }

// Returns the rolls 3 1 4 6 2 5, this many times over.
pub fn six_rolls(times: Size) -> Digits {
  Digits.dice(6, List.filled_by(6 * times, at => [3, 1, 4, 6, 2, 5][at % 6]))
}

pub fn dice(rolls: [Int]) -> Digits { Digits.dice(6, rolls) }

// Returns a new pool that has been fed these digits.
pub fn pool_with(digits: Digits, headroom: Headroom = draws.default_headroom) -> Pool {
  var pool = Pool.new(headroom)
  pool.feed(digits)
  pool
}

pub fn shown(outcomes: [Outcome]) -> Text { outcomes.map(outcome => "{outcome}").join(", ") }

pub fn small(number: Integer) -> Int { number.to_int() else panic("too large for this test") }
