import big { Integer }
import ./digits { Digit }
import ./odds { Odds }

fn leftover(value: Int, size: Int) -> Leftover {
  require 0 <= value < size

  Leftover { value: Integer.from_int(value), size: Integer.from_int(size) }
}

test "a digit is mixed in as the lowest place" {
  mixed = Leftover.empty()
    .mixed_with(Digit { value: 4, base: 6 })
    .mixed_with(Digit { value: 7, base: 10 })

  expect mixed == leftover(47, 60)
}

test "each value of 8 gives its own outcome and leftover, at odds of 2 to 1" {
  odds = Odds.weighted([Integer.from_int(2), Integer.from_int(1)])
  cuts = List.filled_by(8, value => {
    cut = leftover(value, 8).cut(odds)
    outcome = cut.winner.map(block => "{block.outcome}") else "rejected"
    "{outcome}: {cut.kept.value} of {cut.kept.size}"
  })

  expect cuts[..4] == ["0: 0 of 4", "0: 1 of 4", "0: 2 of 4", "0: 3 of 4"]
  expect cuts[4..6] == ["1: 0 of 2", "1: 1 of 2"]
  expect cuts[6..] == ["rejected: 0 of 2", "rejected: 1 of 2"]
}

test "a certain outcome costs nothing" {
  expect leftover(5, 8).cut(Odds.equal(Integer.from_int(1))).kept == leftover(5, 8)
}
