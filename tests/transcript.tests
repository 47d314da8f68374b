import big { Integer }
import draws { Digits, Headroom, Pool, Request }
import /test/support/shorthands { dice, pool_with }
import ./support/sessions { Step }
import ./support/transcripts { worked, worked_raffles }

test "a transcript works through each feed, rejection and result" {
  var pool = Pool.new(headroom: 10)
  expect pool.range(1, 20) fails draws.NeedMore { .. }  // This changes nothing, so it isn't shown.
  pool.feed(dice([6, 3]))
  expect pool.range(1, 20) fails draws.NeedMore { .. }
  pool.feed(Digits.parse(10, "741"))
  expect pool.range(1, 20) == 16 and pool.choose([20, 0, 50]) == 2 and not pool.flip(1, 3)
  expect pool.transcript() == worked
}

test "a transcript explains each raffle once, and works through each place" {
  var pool = Pool.new(headroom: 1)
  pool.feed(Digits.parse(10, "4193"))
  list = pool.open_raffle(Request.choice([4, 1, 0, 6]))
  range = pool.open_raffle(Request.range(11, 15))
  _ = (pool.draw_places(list, 2), pool.draw_places(range, 2))
  expect pool.transcript() == worked_raffles
}

test "an outcome with one ticket names just that one" {
  var pool = pool_with(dice([2]))
  expect pool.flip(1, 3)
  expect pool.transcript().contains("1 = 0 * 2 + 1, so ticket 0, and heads holds ticket 0\n")
}

test "a feed's line shows that text is read one character to a digit" {
  var pool = Pool.new()
  pool.feed(Digits.parse(20, "12 7 19"))
  expect pool.transcript().contains("\nfeed base 20 digits 1 2 7 1 9\n")
}

// Works out text such as "value 7 - 2 * 3", and ignores its words.
fn evaluate(text: Str) -> Integer {
  if text.cut('/') is (dividend, some(divisor)) {
    division = evaluate(dividend).div_rem_floor(evaluate(divisor)) else panic("it divides by 0")
    expect division.remainder.is_zero()
    return division.quotient
  }

  var total = Integer.from_int(0), term = Integer.from_int(1)
  for word in text.words() {
    if word == "+" or word == "-" {
      total = total.add(term)
      term = Integer.from_int(if word == "+" { 1 } else { -1 })
    } else if Integer.parse_decimal(word) is some(number) {
      term = term.mul(number)
    }
  }

  total.add(term)
}

// A replay shares the code that writes the sums, so it wouldn't notice a wrong one.
test "every sum in a transcript is true" (headroom: Headroom, steps: List<Step>) {
  for line in sessions.after(headroom, steps).transcript().lines() {
    for clause in (line.cut(':').1 else "").split(',') {
      (left, right) = clause.cut('=')
      if right is some(answer) { expect evaluate(left) == evaluate(answer) }
    }
  }
}
