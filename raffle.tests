import ./digits { Digits }
import ./request { Request }
import ./reservoir { Headroom }

fn holding(headroom: Headroom, bytes: [u8]) -> Reservoir {
  var reservoir = Reservoir.new(headroom)
  reservoir.feed(Digits.bytes(bytes))
  reservoir
}

// Draws each place both ways, until the places or the digits run out.
fn compare(entrants: Request, take weights: List<Int>, start: Reservoir) {
  var raffle = Raffle.new(entrants.recorded()), reservoir = copy start, plain = copy start
  while weights.any(weight => weight > 0) {
    odds = Request.choice(weights).odds
    expect raffle.odds().tickets == odds.tickets
    attempts = plain.draw(odds)
    expect raffle.draw(edit reservoir) == attempts and reservoir == plain
    block = attempts.last()?.cut.winner else return
    weights[block.outcome.to_int() else panic("an option is in a list")] = 0
  }

  expect raffle.draw(edit reservoir) fails :too_few_entrants
  expect reservoir == plain
}

type Weight = Int where 0 <= it <= 12
type Count = Int where 1 <= it <= 30

test "each place is a choice with the winners' weights set to 0" (
  others: List<Weight>,
  last: Count,
  headroom: Headroom,
  bytes: List<u8>,
) {
  // Any Int may be a weight, so a total may be too large for one.
  scale = each(1, 6, Int.max_value() / 30)
  weights = others.map(weight => weight * scale) + [last * each(1, scale)]
  compare(Request.choice(weights), weights, holding(headroom, bytes))
}

test "a range's numbers each have weight 1" (count: Count, headroom: Headroom, bytes: List<u8>) {
  compare(Request.range(-3, count - 4), List.filled(count, 1), holding(headroom, bytes))
}

test "there's a place for each entrant whose weight is above 0" {
  raffle = Raffle.new(each(Request.choice([2, 0, 9, 1, 0]), Request.range(-1, 1)).recorded())
  expect raffle.check_count(each(0..=3)) succeeds
  expect raffle.check_count(4) fails :too_few_entrants
  expect raffle.check_count(-1) fails :negative_count
}

test "a flip has no entrants" {
  expect Raffle.new(Request.flip(1, 2).recorded()) fails :flip_has_no_entrants
}
