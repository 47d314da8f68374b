// Compares a pool with a plain model, which deals out the pool's values one by one.

import draws { Digits, Pool, Request }

type Small = Int where 0 <= it <= 9
type Weights = List<Small> where it.size <= 4
type Step = feed(Small, Small) | choose(Weights)

type Model { headroom: Int, value: Int = 0, size: Int = 1, waiting: List<(Int, Int)> = [] }

// Returns none if it needs more digits.
fn Model.choose(edit self, weights: [Int]) -> Int? {
  var factor = weights.sum()
  while weights.any(weight => weight % factor != 0) { factor -= 1 }
  tickets = weights.sum() / factor
  loop {
    var next = copy self
    while next.size % tickets != 0 and next.size < tickets * @headroom {
      (digit, base) = next.waiting.first() else break
      next.waiting.remove(0)
      next.value = next.value * base + digit
      next.size *= base
    }

    if next.size < tickets { return none }
    var owners = List<Int?>()
    for option, weight in weights {
      owners.grow_by(next.size / tickets * weight / factor, option)
    }

    owners.grow_to(next.size, none)
    owner = owners[next.value]
    @waiting = next.waiting
    @value = owners[..next.value].count(other => other == owner)
    @size = owners.count(other => other == owner)
    if owner is not none { return owner }
  }
}

test "a pool agrees with the model" (headroom: Small, steps: List<Step>) {
  var pool = Pool.new(headroom + 1), model = Model { headroom: headroom + 1 }
  for step in steps {
    match step {
      :feed(digit, extra) => {
        base = max(digit + 1 + extra, 2)
        pool.feed(Digits.of(base, [digit]))
        model.waiting.push((digit, base))
      }
      :choose(weights) => if weights.sum() == 0 {
        expect pool.choose(weights) fails draws.BadRequest.no_positive_weight
      } else if model.choose(weights.map(weight => Int(weight))) is some(option) {
        expect pool.choose(weights) == option
      } else {
        expect pool.choose(weights) fails draws.NeedMore { .. }
      }
    }
  }
}
