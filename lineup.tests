import random
import /test/support/shorthands { small }

fn weighted(weights: [Int]) -> Frozen<Lineup> {
  Lineup.weighted(weights.map(weight => Integer.from_int(weight)))
}

// Checks the sums, and who is at each point, against a plain list of the weights.
fn Lineup.expect_weights(self, weights: [Int]) {
  var factor = 0, start = 0
  for position, weight in weights {
    for point in start..start + weight {
      found = @entrant_at(Integer.from_int(point))
      expect [found.position, found.start, found.weight].map(small) == [position, start, weight]
    }

    factor = factor.gcd(weight)
    start += weight
  }

  expect [@count, @total, @factor].map(small) == [weights.size, start, factor]
}

fn Lineup.is_balanced(self) -> Bool {
  :halves(left, right) = @parts else return @height == 0
  @height == max(left.height, right.height) + 1
    and (left.height - right.height).abs() <= 1
    and left.is_balanced()
    and right.is_balanced()
}

// Takes everyone out, in an order that the seed gives.
fn empty_out(take first: Frozen<Lineup>, take weights: List<Int>, seed: u64) {
  var lineup = first, rng = random.new(seed)
  var order = List.filled_by(weights.size, at => at).filter(at => weights[at] > 0)
  rng.shuffle(edit order)
  lineup.expect_weights(weights)
  for position in order {
    lineup = lineup.without(Integer.from_int(position))
    weights[position] = 0
    lineup.expect_weights(weights)
    expect lineup.is_balanced()
  }
}

type Weight = Int where 0 <= it <= 12
type Weights = List<Weight> where 1 <= it.size <= 20
type Count = Int where 1 <= it <= 50

test "a list's lineup follows its weights as they're taken out" (weights: Weights, seed: u64) {
  plain = weights.map(weight => Int(weight))
  empty_out(weighted(plain), plain, seed)
}

test "so does that of equal entrants" (count: Count, seed: u64) {
  empty_out(Lineup.equal(Integer.from_int(count)), List.filled(count, 1), seed)
}

test "the common factor grows as entrants go" {
  lineup = weighted([6, 1, 4, 12])
  expect small(lineup.without(one).factor) == 2
  expect small(lineup.without(one).without(Integer.from_int(2)).factor) == 6
  lineup.expect_weights([6, 1, 4, 12])
}

test "a huge range stays shallow, even if its winners come in order" {
  count = Integer.from_int(10).pow(100)
  (start, step) = each((zero, 1), (zero, 2), (count.sub_int(1), -1), (count.sub_int(1), -2))
  var lineup = Lineup.equal(count)
  for turn in 0..1000 { lineup = lineup.without(start.add_int(turn * step)) }
  expect lineup.is_balanced() and lineup.height <= 14
  expect lineup.total == count.sub_int(1000)
}
