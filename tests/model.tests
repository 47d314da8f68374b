// Compares a pool with a plain model, which deals out the pool's values one by one.

import draws { Digits, Figures, Pool }
import random

type Small = Int where 0 <= it <= 9
type Weights = List<Small> where it.size <= 4
type Step = feed(Small, Small) | choose(Weights)

type Model {
  headroom: Int,
  value: Int = 0,
  size: Int = 1,
  waiting: List<(Int, Int)> = [],
  spent: Figures = Figures {},
}

fn Model.feed(edit self, digit: Int, base: Int) {
  @waiting.push((digit, base))
  @spent.digits_fed += 1
  @spent.bits_fed += F64(base).log2()
}

// Returns none if it needs more digits.
fn Model.choose(edit self, weights: [Int]) -> Int? {
  var factor = weights.sum()
  while weights.any(weight => weight % factor != 0) { factor -= 1 }
  tickets = weights.sum() / factor
  loop {
    var next = copy self
    while next.size % tickets != 0 and next.size < tickets * @headroom {
      (digit, base) = next.waiting.first() else break
      next.waiting.remove(0)
      next.value = next.value * base + digit
      next.size *= base
    }

    if next.size < tickets { return none }
    var owners = List<Int?>()
    for option, weight in weights {
      owners.grow_by(next.size / tickets * weight / factor, option)
    }

    owners.grow_to(next.size, none)
    owner = owners[next.value]
    @waiting = next.waiting
    @value = owners[..next.value].count(other => other == owner)
    @size = owners.count(other => other == owner)
    if owner is some(option) {
      @spent.results += 1
      @spent.bits_delivered += surprise(weights[option], weights.sum())
      @spent.bits_lost += surprise(owners.count(other => other is not none), owners.size)
      return option
    }

    @spent.rejections += 1
    @spent.bits_lost += surprise(@size, owners.size)
  }
}

// Returns the bits in something that happens `ways` times in `out_of`.
fn surprise(ways: Int, out_of: Int) -> F64 { (F64(out_of) / F64(ways)).log2() }

fn Model.expect_figures(self, figures: Figures) {
  expect (figures.digits_fed, figures.digits_waiting) == (@spent.digits_fed, @waiting.size)
  expect (figures.results, figures.rejections) == (@spent.results, @spent.rejections)

  var left = surprise(1, @size)
  for (_, base) in @waiting { left += surprise(1, base) }
  expect (figures.bits_fed - @spent.bits_fed).abs() < 1e-9
  expect (figures.bits_delivered - @spent.bits_delivered).abs() < 1e-9
  expect (figures.bits_lost - @spent.bits_lost).abs() < 1e-9
  expect (figures.bits_left - left).abs() < 1e-9
}

// Takes the steps with both, and returns the figures at the end.
fn compare(headroom: Small, steps: [Step]) -> Figures {
  var pool = Pool.new(headroom + 1), model = Model { headroom: headroom + 1 }
  for step in steps {
    match step {
      :feed(digit, extra) => {
        base = max(digit + 1 + extra, 2)
        pool.feed(Digits.of(base, [digit]))
        model.feed(digit, base)
      }
      :choose(weights) => if weights.sum() == 0 {
        expect pool.choose(weights) fails draws.BadRequest.no_positive_weight
      } else if model.choose(weights.map(weight => Int(weight))) is some(option) {
        expect pool.choose(weights) == option
      } else {
        expect pool.choose(weights) fails draws.NeedMore { .. }
      }
    }

    model.expect_figures(pool.figures())
  }

  pool.figures()
}

test "a pool and its figures agree with the model" (headroom: Small, steps: List<Step>) {
  _ = compare(headroom, steps)
}

test "they still agree after many rejections" {
  var rng = random.new(1)
  steps = List.filled_by(1000, _ => {
    if rng.below(2) == 0 { return Step.feed(rng.below(10), rng.below(3)) }
    Step.choose(List.filled_by(3, _ => Small(rng.below(10))))
  })

  expect compare(0, steps).rejections > 50
}
