import big { Integer }
import draws { BadRaffle, BadRequest, Digits, Pool, Request }
import ./replay { refusal }

// Feeds the rolls 3 1 4 6 2 5, this many times.
fn rolled(times: Size) -> Pool {
  var pool = Pool.new()
  pool.feed(Digits.dice(6, List.filled_by(6 * times, at => [3, 1, 4, 6, 2, 5][at % 6])))
  pool
}

fn open_on_list(edit pool: Pool, weights: [Int]) -> Size {
  pool.open_raffle(Request.choice(weights))
}

fn open_on_range(edit pool: Pool, low: Int, high: Int) -> Size {
  pool.open_raffle(Request.range(low, high))
}

fn expect_same_raffles(pool: Pool, again: Pool) {
  expect again.results() == pool.results() and again.raffle_count() == pool.raffle_count()
  for number in 1..=pool.raffle_count() { expect again.entrants(number) == pool.entrants(number) }
}

fn expect_replays(pool: Pool) { expect_same_raffles(pool, draws.replay(pool.transcript())) }

test "raffles are numbered from 1, and opening one takes no digits" {
  var pool = rolled(1)
  (list, range) = (Request.choice([10, 0, 4]), Request.range(-2, 7))
  expect [pool.open_raffle(list), pool.open_raffle(range), pool.open_raffle(list)] == [1, 2, 3]
  expect pool.entrants(2) == range.question.value and pool.entrants(3) == list.question.value
  expect pool.figures() == rolled(1).figures()
  expect pool.transcript().lines().filter_map(line => line.strip_prefix("open raffle "))
    == ["1 on choice 10 0 4", "2 on range -2 to 7", "3 on choice 10 0 4"]
  expect_replays(pool)
}

test "a raffle that's refused changes nothing, and uses up no number" {
  var pool = rolled(1)
  expect open_on_list(edit pool, [0, 0]) fails BadRequest.no_positive_weight
  expect open_on_list(edit pool, [1, -1]) fails BadRequest.negative_weight(1)
  expect open_on_range(edit pool, 5, 4) fails BadRequest.empty_range
  expect pool.open_raffle(Request.flip(1, 2)) fails BadRaffle.flip_has_no_entrants
  expect pool.entrants(each(Int.min_value(), 0, 1)) fails :unknown_raffle(_)
  expect pool.transcript() == rolled(1).transcript()
  expect pool.open_raffle(Request.range(4, 5)) == 1
}

test "a replay refuses an opening that a pool wouldn't make" {
  var pool = Pool.new()
  _ = pool.open_raffle(Request.range(1, 4))
  (forged, reason) = each(
    ("2 on range 1 to 4", `this should say "open raffle 1 on range 1 to 4"`),
    ("1 on range 5 to 4", "a range's lowest number can't be above its highest"),
    ("1 on flip 1 in 4", "a raffle's entrants have to be a range or a choice"),
    ("1 on", "this can't be read"),
  )

  expect refusal(pool.transcript().replace("1 on range 1 to 4", forged)) == "line 7: {reason}"
}

test "a replay's limit covers a raffle's numbers, even if no place is drawn" {
  var pool = Pool.new()
  long = Integer.from_int(10).pow(30)
  _ = pool.open_raffle(Request.of(each(:range(long, long), :choice([long]))))
  expect draws.replay(pool.transcript(), max_number_length: 30) fails draws.BadTranscript {
    line: 7,
    fault: :number_too_long(30),
  }

  expect_same_raffles(pool, draws.replay(pool.transcript(), max_number_length: 31))
}
