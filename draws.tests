import big { Integer }
import /test/support/shorthands { dice, pool_with, shown }

// Returns how many digits of a base the pool asks for. It's 0 if the request is answered.
fn Pool.asks_for(edit self, request: Request, base: Base) -> Int {
  _ = @draw(request) catch need { return need.digits(base) }
  0
}

test "four dice answer a range, a choice and a flip" {
  // The rolls make 2 * 216 + 0 * 36 + 3 * 6 + 5 = 455 of 1296.
  var pool = pool_with(dice([3, 1, 4, 6]))
  expect pool.range(1, 20) == 8       // 455 = 7 * 64 + 7, which leaves 7 of 64.
  expect pool.choose([1, 4, 3]) == 0  // That leaves 7 of 8.
  expect not pool.flip(3, 4)
  expect shown(pool.results()) == "8, option 0, tails"
}

test "a range gives each of its numbers for one digit, whatever their signs" {
  low = each(Int.min_value(), -9, -5, -2, 0, 1, Int.max_value() - 5)
  roll = each(1..=6)
  var pool = pool_with(dice([roll]))
  expect pool.range(low, low + 5) == low + (roll - 1)
}

test "digits of different bases make one number" {
  var pool = pool_with(dice([6]))
  pool.feed(Digits.spelled("HT", "T"))
  pool.feed(Digits.parse(10, "3"))
  expect pool.range(0, 119) == (5 * 2 + 1) * 10 + 3
}

test "a pool that's too small says how many digits it needs, and changes nothing" {
  var pool = pool_with(dice([3]))
  expect pool.asks_for(Request.range(1, 216), 6) == 2
  expect pool.asks_for(Request.range(1, 217), 6) == 3
  expect pool.asks_for(Request.range(1, 216), 2) == 6
  expect pool.reservoir == pool_with(dice([3])).reservoir and pool.history.size == 1
  expect pool.range(1, 6) == 3
}

test "being asked for more can be shown to a person" {
  var pool = pool_with(dice([3]))
  _ = pool.draw(Request.range(1, 20)) catch need {
    expect "{need}"
      == "more digits are needed: the pool has 6 of the 20 values that this draw takes"
    return
  }

  expect false
}

test "a rejection's remainder can go to another request" {
  var pool = pool_with(dice([6]))
  expect pool.range(1, 4) fails NeedMore { .. }
  expect pool.results().is_empty()
  expect pool.range(0, 1) == 1
}

test "a certain result needs no digits" {
  var pool = Pool.new()
  expect pool.range(4, 4) == 4 and pool.choose([0, 9, 0]) == 1
  expect pool.flip(5, 5) and not pool.flip(0, 5)
  expect pool.flip(1, 2) fails NeedMore { .. }
}

test "a bad request costs nothing" {
  var pool = pool_with(dice([3]))
  expect pool.range(2, 1) fails BadRequest.empty_range
  expect pool.choose([]) fails BadRequest.no_positive_weight
  expect pool.flip(1, 0) fails BadRequest.not_a_chance
  expect pool.range(1, 6) == 3
}

test "a range may be all the Ints, or larger" {
  var pool = Pool.new()
  pool.feed(Digits.bytes(List.filled(48, u8(255))))
  expect pool.range(Int.min_value(), Int.max_value()) == Int.max_value()
  pool.feed(Digits.of(2, [0]))
  top = Integer.from_int(2).pow(321)
  expect pool.draw(Request.of(:range(Integer.from_int(1), top))) == :number(top.sub_int(1))
}

test "a series carries on from where the pool ran short" {
  requests = [Request.range(1, 6), Request.flip(1, 2), Request.choice([1, 1, 1])]
  var pool = pool_with(dice([5])), results = List<Outcome>()
  expect pool.draw_series(requests, edit results) fails NeedMore { .. }
  expect shown(results) == "5"
  pool.feed(dice([3]))
  pool.draw_series(requests, edit results)
  expect shown(results) == "5, heads, option 2"
}

test "the digits that a request wants count those that are waiting" {
  pool = pool_with(dice([1]), headroom: 100)
  expect pool.digits_wanted(Request.range(1, 7), 6) == 3  // 216 < 700 <= 1296
  expect pool.digits_wanted(Request.range(1, 4), 6) == 1  // 4 divides 36.
  expect pool.digits_wanted(Request.range(1, 3), 6) == 0
}

test "requests with the same odds are each recorded as they were asked" {
  var pool = pool_with(dice([3, 1, 4, 6]))
  pool.feed(Digits.spelled("HT", "HTT"))
  expect pool.choose([1, 2]) == 1 and pool.choose([2, 4]) == 0
  expect pool.range(1, 2) == 1 and pool.flip(1, 2) and pool.choose([1, 2]) == 0

  text = pool.transcript()
  expect text.lines().filter_map(line => line.strip_prefix("draw "))
    == ["choice 1 2", "choice 2 4", "range 1 to 2", "flip 1 in 2", "choice 1 2"]
  expect text.ends_with("\nend with 5 results, value 3, size 4 and 4 digits waiting\n")
  expect replay(text).transcript() == text
}
