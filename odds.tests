import big { Integer }
import /test/support/shorthands { small }

// Lists the outcome that holds each ticket.
fn holders(odds: Odds) -> List<Int> {
  List.filled_by(small(odds.tickets), ticket => {
    small(odds.block_of(Integer.from_int(ticket)).outcome)
  })
}

fn weighted(weights: [Int]) -> Odds {
  require weights.all(weight => weight >= 0), weights.any(weight => weight > 0)

  Odds.weighted(weights.map(weight => Integer.from_int(weight)))
}

test "equal odds give each outcome one ticket" {
  expect holders(Odds.equal(Integer.from_int(3))) == [0, 1, 2]
}

test "weights are put in lowest terms" {
  expect holders(weighted([30, 10, 20])) == [0, 0, 0, 1, 2, 2]
  expect holders(weighted([7])) == [0]
}

test "a weight of 0 holds no ticket, wherever it stands" {
  expect holders(weighted([0, 0, 2, 0, 0, 1, 0])) == [2, 2, 5]
}

test "a block says where it starts and how long it is" {
  block = weighted([3, 4, 2]).block_of(Integer.from_int(each(3, 6)))
  expect (small(block.outcome), small(block.first), small(block.count)) == (1, 3, 4)
}

test "the total weight may be too large for an Int" {
  odds = weighted([Int.max_value(), Int.max_value(), 1])
  expect "{odds.tickets}" == "18446744073709551615"
  expect small(odds.block_of(odds.tickets.sub_int(1)).outcome) == 2
  expect small(odds.block_of(odds.tickets.sub_int(2)).outcome) == 1
}

// Lowest terms are only proved for weights that fit in an Int.
test "weights of any size are put in lowest terms" (counts: List<u64>, factor: u64, power: u8) {
  // Two neighbors have no common factor, so these are in lowest terms already.
  last = Integer.from_i128(counts.sum(count => i128(count)))
  lowest = counts.map(count => Integer.from_i128(count)) + [last, last.add_int(1)]
  scale = Integer.from_i128(i128(factor) + 1).pow(power)
  expect Odds.weighted(lowest.map(count => count.mul(scale))).counts() == lowest
}
