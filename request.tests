import big { Integer }

// Lists the outcome of each of a request's tickets.
fn raffle(request: Request) -> Text {
  count = request.odds.tickets.to_int() else panic("too large for this test")
  List
    .filled_by(count, ticket => {
      "{request.recorded().outcome_of(request.odds.block_of(Integer.from_int(ticket)))}"
    })
    .join(", ")
}

test "a range includes both of its ends" {
  expect raffle(Request.range(-1, 2)) == "-1, 0, 1, 2"
  expect raffle(Request.range(7, 7)) == "7"
  expect "{Request.range(Int.min_value(), Int.max_value()).odds.tickets}" == "18446744073709551616"
  expect Request.range(2, 1) fails :empty_range
}

test "a choice follows its weights" {
  expect raffle(Request.choice([10, 0, 20])) == "option 0, option 2, option 2"
  expect Request.choice([3, -1]) fails :negative_weight(1)
  expect Request.choice([0, 0]) fails :no_positive_weight
  expect Request.choice([]) fails :no_positive_weight
}

test "a flip's chance is from 0 to 1" {
  expect raffle(Request.flip(2, 6)) == "heads, tails, tails"
  expect raffle(Request.flip(0, 9)) == "tails"
  expect raffle(Request.flip(9, 9)) == "heads"
  expect Request.flip(each(-1, 3), 2) fails :not_a_chance
  expect Request.flip(each(0, -1), each(0, -2)) fails :not_a_chance
}

test "a refusal says what's wrong" {
  expect Request.choice([0, 0]) fails problem
    and "{problem}" == "a choice needs an option whose weight is above 0"
  expect Request.flip(3, 2) fails problem
    and "{problem}" == "a chance has to be from 0 to 1, with a denominator above 0"
}
