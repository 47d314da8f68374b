// The weights of a raffle's entrants, in order, with 0 for each one who has won.
//
// It's a balanced tree, so finding a winner and taking them out needs only a step for each level.
// A range is one leaf until its winners split it. A lineup never changes, and the one that follows
// it shares all but one path, so raffles on the same list can start from the same tree.
//
// A `proved require` here could break callers' releases, so a function's conditions are in a
// `claim if` or a plain `require`. See "Why the helpers avoid `proved require`" in CONTRIBUTING.md.

part proofs/lineup

import big { Integer }
import ./divisors { checked_gcd, divide, divides, divisors_carry_over, gcd_is_greatest, is_gcd }

pub type Lineup {
  pub readonly count: Integer,   // This includes those whose weight is 0.
  pub readonly total: Integer,   // The sum of the weights.
  pub readonly factor: Integer,  // Their greatest common divisor, which is 0 if they all are.
  height: Size,
  parts: Parts,
}
  claim @count.value() >= 1 and @total.value() >= 0 and @factor.value() >= 0
  claim (@factor.value() == 0) == (@total.value() == 0)
  claim match @parts {
    :run(length) => 0 <= length.value() <= @count.value()
      and @total.value() == length.value() * @factor.value()
      and (length.value() == 0) == (@factor.value() == 0)
    :halves(left, right) => @count.value() == left.count.value() + right.count.value()
      and @total.value() == left.total.value() + right.total.value()
      and is_gcd(@factor.value(), left.factor.value(), right.factor.value())
  }

type Parts =
  | run(Integer)  // This many come first, and each weighs `factor`. Any others weigh 0.
  | halves(Frozen<Lineup>, Frozen<Lineup>)

// An entrant's position, the total weight of those before it, and its own.
pub data Entrant { position: Integer, start: Integer, weight: Integer }

const zero = Integer.from_int(0)
const one = Integer.from_int(1)

// Lines up `count` entrants who each weigh 1.
pub fn Lineup.equal(count: Integer) -> Frozen<Lineup> {
  claim if count.value() >= 1 {
    result.count.value() == count.value() == result.total.value()
      and every weight in result.weights() { weight == 1 }
  }

  run(count, one, count)
}

// allow(deep-input): each call halves the list.
pub fn Lineup.weighted(weights: [Integer]) -> Frozen<Lineup> {
  require not weights.is_empty()
  claim if every weight in weights { weight.value() >= 0 } {
    result.weights() == weights.map(weight => weight.value())
  }

  claim terminates

  if weights is [weight] {
    return run(if weight.is_zero() { zero } else { one }, weight, one)
  }

  middle = weights.size / 2
  joined(Lineup.weighted(weights[..middle]), Lineup.weighted(weights[middle..]))
}

// Lays the weights end to end, and returns the entrant whose weight covers this point.
pub fn Lineup.entrant_at(self, point: Integer) -> Entrant {
  spec is_covered = 0 <= point.value() < @total.value()

  claim if is_covered { 0 <= result.position.value() < @count.value() }
  claim if is_covered {
    result.start.value() == @weights()[..result.position.value()].sum()
  }

  claim if is_covered { result.weight.value() == @weights()[result.position.value()] }
  claim if is_covered {
    result.start.value() <= point.value() < result.start.value() + result.weight.value()
  }

  match @parts {
    :run(length) => {
      position = divide(point, @factor).quotient
      prove if is_covered { position.value() < length.value() and @factor.value() >= 1 }
      prove if is_covered {
        @weights()[..position.value()]
          == run_weights(position.value(), @factor.value(), position.value())
      }

      Entrant { position, start: position.mul(@factor), weight: @factor }
    }
    :halves(left, right) => {
      if point.compare(left.total) < 0 { return left.entrant_at(point) }
      found = right.entrant_at(point.sub(left.total))
      prove if is_covered {
        @weights()[..left.count.value() + found.position.value()]
          == left.weights() + right.weights()[..found.position.value()]
      }

      Entrant {
        position: left.count.add(found.position),
        start: left.total.add(found.start),
        weight: found.weight,
      }
    }
  }
}

// Returns the lineup with this entrant's weight set to 0.
pub fn Lineup.without(self, position: Integer) -> Frozen<Lineup> {
  spec is_left = 0 <= position.value() < @count.value() and @weights()[position.value()] > 0

  claim if is_left {
    result.weights() == @weights().with_item_at(position.value(), 0)
  }

  match @parts {
    :run(length) => {
      prove if is_left { position.value() < length.value() }  // This meets `run`'s `require`.
      next = position.add_int(1)
      front = run(position, @factor, next)
      if next.compare(@count) == 0 { return front }
      joined(front, run(length.sub(next), @factor, @count.sub(next)))
    }
    :halves(left, right) => if position.compare(left.count) < 0 {
      balanced(left.without(position), right)
    } else {
      balanced(left, right.without(position.sub(left.count)))
    }
  }
}

// Of `count` entrants, the first `length` have this weight, and the rest have 0.
// allow(slow-guard): it goes through these numbers anyway.
fn run(length: Integer, weight: Integer, count: Integer) -> Frozen<Lineup> {
  require length.sign() >= 0, length.compare(count) <= 0, count.sign() > 0
  require weight.sign() > 0 or (weight.is_zero() and length.is_zero())
  claim result.weights() == run_weights(length.value(), weight.value(), count.value())
  claim result.total.value() == length.value() * weight.value()

  factor = if length.is_zero() { zero } else { copy weight }
  Frozen.of(Lineup { count, total: length.mul(weight), factor, height: 0, parts: :run(length) })
}

fn joined(take left: Frozen<Lineup>, take right: Frozen<Lineup>) -> Frozen<Lineup> {
  claim result.weights() == (old left).weights() + (old right).weights()

  Frozen.of(Lineup {
    count: left.count.add(right.count),
    total: left.total.add(right.total),
    factor: checked_gcd(left.factor, right.factor),
    height: max(left.height, right.height) + 1,
    parts: :halves(left, right),
  })
}

// Joins two lineups whose heights differ by up to 2, with the rotations of an AVL tree.
fn balanced(take left: Frozen<Lineup>, take right: Frozen<Lineup>) -> Frozen<Lineup> {
  claim result.weights() == (old left).weights() + (old right).weights()

  if left.height > right.height + 1 and left.parts is :halves(outer, inner) {
    if inner.height > outer.height and inner.parts is :halves(first, second) {
      return joined(joined(outer, first), joined(second, right))
    }

    return joined(outer, joined(inner, right))
  }

  if right.height > left.height + 1 and right.parts is :halves(inner, outer) {
    if inner.height > outer.height and inner.parts is :halves(first, second) {
      return joined(joined(left, first), joined(second, outer))
    }

    return joined(joined(left, inner), outer)
  }

  joined(left, right)
}

// The claims are written in terms of these definitions.

pub spec fn Lineup.weights(self) -> [Int] {
  claim result.size == @count.value() and result.sum() == @total.value()
  claim every weight in result { weight >= 0 }

  match @parts {
    :run(length) => run_weights(length.value(), @factor.value(), @count.value())
    :halves(left, right) => left.weights() + right.weights()
  }
}

spec fn run_weights(length: Int, weight: Int, count: Int) -> [Int] {
  claim result.size == max(count, 0)
  claim every at, item in result {
    item == if at < length { weight } else { 0 }
  }

  claim if 0 <= length and 0 <= count { result.sum() == min(length, count) * weight }

  if count <= 0 { return [] }
  run_weights(length, weight, count - 1) + [if count <= length { weight } else { 0 }]
}

// The total weight of the entrants before this position.
pub spec fn Lineup.weight_before(self, position: Int) -> Int {
  @weights()[..min(max(position, 0), @count.value())].sum()
}

pub spec fn Lineup.has_int_weights(self) -> Bool {
  every weight in @weights() { weight <= Int.max_value() }
}
