import draws { Digits }

// Returns the same six rolls, this many times over.
pub fn rolled(times: Size) -> Digits {
  Digits.dice(6, List.filled_by(6 * times, at => [3, 1, 4, 6, 2, 5][at % 6]))
}
