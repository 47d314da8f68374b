// The weights of a raffle's entrants, in order, with 0 for each one who has won.
//
// It's a balanced tree, so finding a winner and taking them out needs only a step for each level.
// A range is one leaf until its winners split it. A lineup never changes, and the one that follows
// it shares all but one path, so raffles on the same list can start from the same tree.

import big { Integer }
import ./divisors { greatest_common_divisor }
import ./leftover { divide }

pub type Lineup {
  pub readonly count: Integer,   // This includes those whose weight is 0.
  pub readonly total: Integer,   // The sum of the weights.
  pub readonly factor: Integer,  // Their greatest common divisor, which is 0 if they all are.
  height: Size,
  parts: Parts,
}

type Parts =
  | run(Integer)  // This many come first, and each weighs `factor`. Any others weigh 0.
  | halves(Frozen<Lineup>, Frozen<Lineup>)

// An entrant's position, the total weight of those before it, and its own.
pub data Entrant { position: Integer, start: Integer, weight: Integer }

const zero = Integer.from_int(0)
const one = Integer.from_int(1)

// Lines up `count` entrants who each weigh 1.
pub fn Lineup.equal(count: Integer) -> Frozen<Lineup> { run(count, one, count) }

pub fn Lineup.weighted(weights: [Integer]) -> Frozen<Lineup> {
  require not weights.is_empty()

  if weights is [weight] {
    return run(if weight.is_zero() { zero } else { one }, weight, one)
  }

  middle = weights.size / 2
  joined(Lineup.weighted(weights[..middle]), Lineup.weighted(weights[middle..]))
}

// Lays the weights end to end, and returns the entrant whose weight covers this point.
pub fn Lineup.entrant_at(self, point: Integer) -> Entrant {
  match @parts {
    :run(_) => {
      position = divide(point, @factor).quotient
      Entrant { position, start: position.mul(@factor), weight: @factor }
    }
    :halves(left, right) => {
      if point.compare(left.total) < 0 { return left.entrant_at(point) }
      found = right.entrant_at(point.sub(left.total))
      Entrant {
        position: left.count.add(found.position),
        start: left.total.add(found.start),
        weight: found.weight,
      }
    }
  }
}

// Returns the lineup with this entrant's weight set to 0. It has to be above 0 now.
pub fn Lineup.without(self, position: Integer) -> Frozen<Lineup> {
  match @parts {
    :run(length) => {
      next = position.add_int(1)
      front = run(position, @factor, next)
      if next.compare(@count) == 0 { return front }
      joined(front, run(length.sub(next), @factor, @count.sub(next)))
    }
    :halves(left, right) => if position.compare(left.count) < 0 {
      balanced(left.without(position), right)
    } else {
      balanced(left, right.without(position.sub(left.count)))
    }
  }
}

// Of `count` entrants, the first `length` have this weight, and the rest have 0.
fn run(length: Integer, weight: Integer, count: Integer) -> Frozen<Lineup> {
  factor = if length.is_zero() { zero } else { weight }
  Frozen.of(Lineup { count, total: length.mul(weight), factor, height: 0, parts: :run(length) })
}

fn joined(take left: Frozen<Lineup>, take right: Frozen<Lineup>) -> Frozen<Lineup> {
  Frozen.of(Lineup {
    count: left.count.add(right.count),
    total: left.total.add(right.total),
    factor: greatest_common_divisor(left.factor, right.factor),
    height: max(left.height, right.height) + 1,
    parts: :halves(left, right),
  })
}

// Joins two lineups whose heights differ by up to 2, with the rotations of an AVL tree.
fn balanced(take left: Frozen<Lineup>, take right: Frozen<Lineup>) -> Frozen<Lineup> {
  if left.height > right.height + 1 and left.parts is :halves(outer, inner) {
    if inner.height > outer.height and inner.parts is :halves(first, second) {
      return joined(joined(outer, first), joined(second, right))
    }

    return joined(outer, joined(inner, right))
  }

  if right.height > left.height + 1 and right.parts is :halves(inner, outer) {
    if inner.height > outer.height and inner.parts is :halves(first, second) {
      return joined(joined(left, first), joined(second, outer))
    }

    return joined(joined(left, inner), outer)
  }

  joined(left, right)
}

// The claims are written in terms of these definitions.

// The total weight of the entrants before this position.
pub spec fn Lineup.weight_before(self, position: Int) -> Int {
  match @parts {
    :run(length) => min(max(position, 0), length.value()) * @factor.value()
    :halves(left, right) =>
      left.weight_before(position) + right.weight_before(position - left.count.value())
  }
}
