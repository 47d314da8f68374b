import big { Integer }
import draws { Digits, Headroom, Pool, Request }
import random
import /test/support/shorthands { dice, pool_with }
import ./support/sessions { Step }

fn is_near(a: F64, b: F64) -> Bool { (a - b).abs() <= 1e-12 * max(a, b) }

test "every bit that was fed is delivered, lost or left" (headroom: Headroom, steps: List<Step>) {
  pool = sessions.after(headroom, steps)
  figures = pool.figures()
  expect is_near(figures.bits_fed, figures.bits_delivered + figures.bits_lost + figures.bits_left)
  expect figures.bits_delivered >= 0.0 and figures.bits_lost >= 0.0 and figures.bits_left >= 0.0
  expect figures.results == pool.results().size
}

test "a pool that has spent nothing has no efficiency" {
  var pool = Pool.new()
  pool.feed(Digits.parse(16, "ff"))
  expect pool.figures().efficiency() is none
  expect "{pool.figures()}" == "8.000 bits fed = 0.000 delivered + 0.000 lost + 8.000 left"
}

test "a rejection and a result are each charged what they cost" {
  var pool = Pool.new(headroom: 1)
  pool.feed(Digits.parse(10, "905"))
  expect pool.flip(3, 7) == false  // 9 of 10 is rejected, and 20 of 30 is tails.
  figures = pool.figures()
  expect (figures.digits_fed, figures.digits_waiting) == (3, 1)
  expect (figures.results, figures.rejections) == (1, 1)
  expect is_near(figures.bits_delivered, (7.0 / 4.0).log2())
  expect is_near(figures.bits_lost, (10.0 / 3.0 * 30.0 / 28.0).log2())
  expect is_near(figures.bits_left, F64(16 * 10).log2())
  expect "{figures}"
    == "9.966 bits fed = 0.807 delivered + 1.837 lost + 7.322 left, 30.54% efficient"
}

test "a long shot needs a large pool, and spends hardly any of it" {
  var pool = pool_with(dice([3, 1, 4, 6, 2, 5, 3, 1, 4, 6, 2, 5, 3, 1, 4]))
  expect pool.flip(1, 1_000_000_000_000) fails draws.NeedMore(need)
    and "{need.size} of {need.needed}" == "470184984576 of 1000000000000"
    and need.digits(6) == 1

  pool.feed(dice([6]))
  expect not pool.flip(1, 1_000_000_000_000)
  expect "{pool.figures()}"
    == "41.359 bits fed = 0.000 delivered + 0.496 lost + 40.863 left, 0.00% efficient"
}

test "a range that's too large for a float is still accounted for" {
  var pool = Pool.new()
  pool.feed(Digits.bytes(List.filled(251, u8(7))))
  _ = pool.draw(Request.of(:range(Integer.from_int(1), Integer.from_int(2).pow(2000))))
  expect "{pool.figures()}"
    == "2008.000 bits fed = 2000.000 delivered + 0.000 lost + 8.000 left, 100.00% efficient"
}

test "a loss that's too small for a float counts as none, and a huge one in full" {
  // Of 2^2000 values, only the last is rejected.
  request = Request.of(:range(Integer.from_int(2), Integer.from_int(2).pow(2000)))
  (byte, spent) = each(
    (u8(7), "2000.000 delivered + 0.000 lost + 0.000 left, 100.00%"),
    (u8(255), "0.000 delivered + 2000.000 lost + 0.000 left, 0.00%"),
  )

  var pool = Pool.new()
  pool.feed(Digits.bytes(List.filled(250, byte)))
  _ = pool.draw(request) catch _ {}
  expect "{pool.figures()}" == "2000.000 bits fed = {spent} efficient"
}

test "a thousand dice give about as many twenty-sided rolls as they could" {
  var rng = random.new(1), pool = Pool.new()
  pool.feed(Digits.of(6, List.filled_by(1000, _ => rng.below(6))))
  loop {
    _ = pool.range(1, 20) catch _ { break }
  }

  // They hold 598.1 rolls' worth of bits.
  expect pool.results().size >= 597
}

test "the bits left keep no trace of the digits that have been used" {
  var pool = Pool.new()
  bases = List.filled_by(3000, at => Int.max_value() / (at + 1))
  for base in bases { pool.feed(Digits.of(base, [0])) }
  pool.feed(Digits.of(3, [0]))
  for base in bases { _ = pool.range(1, base) }
  expect pool.figures().bits_left == F64(3).log2()
  _ = pool.range(1, 3)
  expect pool.figures().bits_left == 0.0
}
