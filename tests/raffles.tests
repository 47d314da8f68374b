import big { Integer }
import draws { BadRaffle, BadRequest, Digits, Headroom, Pool, Request }
import /test/support/shorthands { dice, pool_with, shown, six_rolls }
import ./support/replaying { refusal }
import ./support/sessions { Step }

fn open_on_list(edit pool: Pool, weights: [Int]) -> Size {
  pool.open_raffle(Request.choice(weights))
}

fn open_on_range(edit pool: Pool, low: Int, high: Int) -> Size {
  pool.open_raffle(Request.range(low, high))
}

// Asks for places that the pool is too small for, and returns what it says that it has.
fn shortfall(edit pool: Pool, raffle: Int, count: Int) -> Text {
  _ = pool.draw_places(raffle, count) catch draws.NeedMore(need) {
    return "{need.size} of {need.needed}"
  }

  "enough"
}

fn expect_same_raffles(pool: Pool, again: Pool) {
  expect again.results() == pool.results() and again.raffle_count() == pool.raffle_count()
  for number in 1..=pool.raffle_count() {
    expect again.entrants(number) == pool.entrants(number)
    expect again.winners(number) == pool.winners(number)
  }
}

fn expect_replays(pool: Pool) { expect_same_raffles(pool, draws.replay(pool.transcript())) }

test "raffles are numbered from 1, and opening one takes no digits" {
  var pool = pool_with(six_rolls(1))
  (list, range) = (Request.choice([10, 0, 4]), Request.range(-2, 7))
  expect [pool.open_raffle(list), pool.open_raffle(range), pool.open_raffle(list)] == [1, 2, 3]
  expect pool.entrants(2) == range.question.value and pool.entrants(3) == list.question.value
  expect pool.figures() == pool_with(six_rolls(1)).figures()
  expect pool.transcript().lines().filter_map(line => line.strip_prefix("open raffle "))
    == ["1 on choice 10 0 4", "2 on range -2 to 7", "3 on choice 10 0 4"]
  expect_replays(pool)
}

test "a raffle that's refused changes nothing, and uses up no number" {
  var pool = pool_with(six_rolls(1))
  expect open_on_list(edit pool, [0, 0]) fails BadRequest.no_positive_weight
  expect open_on_list(edit pool, [1, -1]) fails BadRequest.negative_weight(1)
  expect open_on_range(edit pool, 5, 4) fails BadRequest.empty_range
  expect pool.open_raffle(Request.flip(1, 2)) fails BadRaffle.flip_has_no_entrants
  expect pool.entrants(each(Int.min_value(), 0, 1)) fails :unknown_raffle(_)
  expect pool.transcript() == pool_with(six_rolls(1)).transcript()
  expect pool.open_raffle(Request.range(4, 5)) == 1
}

test "a replay refuses an opening that a pool wouldn't make" {
  var pool = Pool.new()
  _ = pool.open_raffle(Request.range(1, 4))
  (forged, reason) = each(
    ("2 on range 1 to 4", `this should say "open raffle 1 on range 1 to 4"`),
    ("1 on range 5 to 4", "a range's lowest number can't be above its highest"),
    ("1 on flip 1 in 4", "a raffle's entrants have to be a range or a choice"),
    ("1 on", "this can't be read"),
  )

  expect refusal(pool.transcript().replace("1 on range 1 to 4", forged)) == "line 7: {reason}"
}

test "a replay's limit covers a raffle's numbers, even if no place is drawn" {
  var pool = Pool.new()
  long = Integer.from_int(10).pow(30)
  _ = pool.open_raffle(Request.of(each(:range(long, long), :choice([long]))))
  expect draws.replay(pool.transcript(), max_number_length: 30) fails draws.BadTranscript {
    line: 7,
    fault: :number_too_long(30),
  }

  expect_same_raffles(pool, draws.replay(pool.transcript(), max_number_length: 31))
}

test "places are drawn among those who are left, and then stand" {
  var pool = pool_with(dice([3, 1, 4, 6]))
  pool.feed(Digits.spelled("HT", "HTT"))
  raffle = open_on_list(edit pool, [1, 4, 3, 0, 2])
  opened = pool.transcript()
  expect pool.draw_places(raffle, each(5, Int.max_value())) fails BadRaffle.too_few_entrants
  expect pool.draw_places(raffle, -1) fails BadRaffle.negative_count
  expect "{BadRaffle.negative_count}" == "the number of places can't be negative"
  expect pool.draw_places(2, each(0, 1)) fails BadRaffle.unknown_raffle(2)
  expect pool.draw_places(raffle, 0) == []
  expect pool.transcript() == opened

  expect shown(pool.draw_places(raffle, 4)) == "option 1, option 2, option 4, option 0"
  drawn = pool.transcript()
  expect drawn.lines().filter_map(line => line.strip_prefix("  tickets: weight left ")) == [
    "10 / common factor 1 = 10",
    "6 / common factor 1 = 6",
    "3 / common factor 1 = 3",
    "1 / common factor 1 = 1",
  ]

  expect drawn.contains("\nend with 4 results, value 1227, size 1380 and")
  expect shown(pool.draw_places(raffle, 2)) == "option 1, option 2"
  expect pool.transcript() == drawn

  expect open_on_list(edit pool, each([0, 0], [1, -1])) fails BadRequest(_)
  expect open_on_range(edit pool, 5, 4) fails BadRequest(_)
  expect open_on_range(edit pool, 4, 5) == 2
  expect_replays(pool)
}

test "after running short, the same request carries on in lowest terms" {
  var pool = Pool.new()
  raffle = open_on_list(edit pool, [4, 1, 6])
  expect shortfall(edit pool, raffle, 3) == "1 of 11"
  pool.feed(Digits.of(11, [4]))
  expect shortfall(edit pool, raffle, 3) == "1 of 5"
  expect shown(pool.winners(raffle)) == "option 1"
  expect pool.digits_wanted_for_place(raffle, 6) == 9
  pool.feed(Digits.of(5, [3]))
  expect shown(pool.draw_places(raffle, 3)) == "option 1, option 2, option 0"
  expect pool.transcript().contains("\nend with 3 results, value 1, size 3 and")
  expect_replays(pool)
}

test "a rejected place keeps its remainder, and each place is one result" {
  var pool = pool_with(dice([6]))
  raffle = open_on_range(edit pool, 1, 4)
  expect shortfall(edit pool, raffle, 4) == "2 of 4"
  expect_replays(pool)
  pool.feed(dice([2, 5]))
  expect shown(pool.draw_places(raffle, 4)) == "3, 2, 4, 1"
  expect pool.results() == pool.winners(raffle)
  expect pool.transcript().contains("\nend with 4 results, value 1, size 3 and")
  figures = pool.figures()
  expect (figures.results, figures.rejections) == (4, 1)
  expect "{figures}".contains("= 4.585 delivered + 1.585 lost")
  expect_replays(pool)
}

test "the same rolls give other winners with another headroom, or if they're fed later" {
  rolls = [3, 1, 4, 6, 2, 5, 5, 1, 2, 6, 4, 3]
  (headroom, fed_first, winners, waiting) = each(
    (draws.default_headroom, 12, "4, 6, 7", 0),
    (1, 12, "5, 2, 9", 7),
    (draws.default_headroom, 2, "5, 2, 10", 7),
  )

  var pool = Pool.new(headroom)
  pool.feed(dice(rolls[..fed_first]))
  raffle = open_on_range(edit pool, 1, 10)
  if fed_first < rolls.size {
    expect shortfall(edit pool, raffle, 3) == "3 of 9"
    pool.feed(dice(rolls[fed_first..]))
  }

  expect shown(pool.draw_places(raffle, 3)) == winners
  expect pool.figures().digits_waiting == waiting
}

test "the next place wants what its choice would, until no place is left" {
  var pool = pool_with(six_rolls(1))
  raffle = open_on_list(edit pool, [4, 0, 1, 6])
  var weights: List<Int> = [4, 0, 1, 6]
  base = each(2, 6, 7)
  for count in 1..=3 {
    expect pool.digits_wanted_for_place(raffle, base)
      == pool.digits_wanted(Request.choice(weights), base)
    :option(winner) = pool.draw_places(raffle, count)[count - 1] else panic("a list has options")
    weights[winner] = 0
  }

  expect pool.digits_wanted_for_place(raffle, base) fails :too_few_entrants
  expect pool.digits_wanted_for_place(2, base) fails :unknown_raffle(2)
}

// Draws 6 of 49, and runs short twice on the way.
fn lottery() -> Pool {
  var pool = pool_with(six_rolls(1))
  raffle = open_on_range(edit pool, 1, 49)
  expect shortfall(edit pool, raffle, 6) == "19 of 47" and shown(pool.winners(raffle)) == "18, 11"
  pool.feed(dice([6, 6, 6]))
  expect shortfall(edit pool, raffle, 6) == "1 of 45"
  expect shown(pool.winners(raffle)) == "18, 11, 45, 20"
  pool.feed(dice([2, 5, 3, 1, 4, 6]))
  expect shown(pool.draw_places(raffle, 6)) == "18, 11, 45, 20, 14, 48"
  pool
}

test "a lottery is drawn across several feeds" {
  pool = lottery()
  expect pool.transcript().contains("\nend with 6 results, value 17, size 23 and")
  expect_replays(pool)
}

test "a lottery is drawn from a hash's hex text" {
  var pool = Pool.new()
  pool.feed(Digits.parse(16, "e3b0c44298fc1c149afbf4c8996fb92427ae41e4649b934ca495991b7852b855"))
  raffle = open_on_range(edit pool, 1, 49)
  expect shown(pool.draw_places(raffle, 6)) == "44, 28, 45, 30, 9, 41"
  expect pool.transcript()
    .ends_with("\nend with 6 results, value 121108, size 7156840 and 50 digits waiting\n")
}

test "a replay refuses a changed winner, a changed range or a place out of turn" {
  text = lottery().transcript()
  (honest, forged, reason) = each(
    ("result 2: 11", "result 2: 18", `this should say "result 2: 11"`),
    ("1 to 49", "1 to 50", `this should say "tickets: 50, one for each number that's left"`),
    ("place 2 of", "place 1 of", `this should say "draw place 2 of raffle 1"`),
    ("place 2 of", "place 49 of", `this should say "draw place 2 of raffle 1"`),
    ("2 of raffle 1", "2 of raffle 2", "there's no raffle 2"),
    ("2 of raffle 1", "2 of raffle one", "this can't be read"),
    ("feed base 6 digits 2 0 3 5 1 4", "", "too few digits have been fed to attempt this draw"),
  )

  expect refusal(text.replace(honest, forged)).ends_with(": {reason}")
}

test "a replay refuses a place whose raffle wasn't opened, or has none left" {
  entries = lottery().transcript().split_text("\n\n").map(entry => "{entry}")
  expect refusal(entries.filter(entry => not entry.starts_with("open")).join("\n\n"))
    == "line 9: there's no raffle 1"

  var pool = Pool.new()
  raffle = open_on_list(edit pool, [0, 3])
  _ = pool.draw_places(raffle, 1)
  expect refusal(pool.transcript().replace("end with", "draw place 2 of raffle 1\nend with"))
    .ends_with(": a raffle has only one place for each entrant whose weight is above 0")
}

test "raffles on the same entrants are separate, and carry on after a pasted replay" {
  var pool = pool_with(six_rolls(2))
  (first, second) = (open_on_list(edit pool, [5, 3, 2]), open_on_list(edit pool, [5, 3, 2]))
  expect shown(pool.draw_places(first, 1)) == "option 0" and not pool.flip(1, 3)
  expect shown(pool.draw_places(second, 2)) == "option 1, option 0"
  expect_replays(pool)

  var again = draws.replay(pool.transcript().replace(" ", "\u{a0}"))
  expect_same_raffles(pool, again)
  expect shown(again.draw_places(first, 2)) == "option 0, option 1"
  expect again.transcript()
    .ends_with("\nend with 5 results, value 181085, size 431901 and 3 digits waiting\n")
  expect_replays(again)
}

test "a few winners are drawn from a huge range" {
  var pool = pool_with(six_rolls(25))
  raffle = pool.open_raffle(Request.of(:range(Integer.from_int(1), Integer.from_int(10).pow(30))))
  expect pool.draw_places(raffle, 3).map(winner => "{winner}") == [
    "351302200542969289549341982870",
    "456412355391889689774314981982",
    "743677651952613530839279381306",
  ]

  expect pool.figures().digits_waiting == 26
  expect draws.replay(pool.transcript(), max_number_length: 30) fails draws.BadTranscript {
    fault: :number_too_long(30),
    ..,
  }

  expect_same_raffles(pool, draws.replay(pool.transcript(), max_number_length: 31))
}

test "weights that are too large for an Int are put in lowest terms too" {
  var pool = pool_with(six_rolls(25)), plain = pool_with(six_rolls(25))
  weights: List<Int> = [4, 0, 6, 1, 12]
  scale = Integer.from_int(10).pow(30)
  raffle = pool.open_raffle(Request.of(:choice(weights.map(weight => scale.mul_int(weight)))))
  expect open_on_list(edit plain, weights) == raffle
  expect pool.draw_places(raffle, 4) == plain.draw_places(raffle, 4)
  expect pool.figures() == plain.figures()
  expect_replays(pool)
}

fn expect_places_stand(headroom: Headroom, steps: [Step], stop: Size) {
  (earlier, later) = (sessions.after(headroom, steps[..stop]), sessions.after(headroom, steps))
  for number in 1..=earlier.raffle_count() {
    (first, all) = (earlier.winners(number), later.winners(number))
    expect later.entrants(number) == earlier.entrants(number) and all[..first.size] == first
    expect Set.of(all.map(winner => "{winner}")).size == all.size
  }

  expect_replays(later)
}

test "nobody wins twice, and no place changes" (headroom: Headroom, steps: List<Step>) {
  expect_places_stand(headroom, steps, steps.size / 2)
}

test "nor in a long session" {
  expect_places_stand(1, sessions.many_raffle_steps(), each(100, 1000))
}

test "the README's raffle has an alternate, and its shuffle has every number" {
  var pool = pool_with(dice([3, 1, 4, 6, 2, 5, 5, 1, 2, 6]))
  prizes = pool.open_raffle(Request.choice([1, 4, 3, 0, 2]))
  expect "{pool.draw_places(prizes, 2)}" == "[option 1, option 2]"
  expect "{pool.draw_places(prizes, 3)[2]}" == "option 4"
  order = pool.open_raffle(Request.range(1, 5))
  expect "{pool.draw_places(order, 5)}" == "[5, 2, 4, 1, 3]"
}
