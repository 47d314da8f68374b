// Tries every string of some fair digits, and counts the results. No odds here are approximate.

import draws { Digits, Outcome, Pool, Request }

// A request, and the weight that each of its outcomes should have.
data Case { request: Request, weights: List<(Text, Int)> }

fn cases() -> List<Case> {
  [
    Case { request: Request.range(-1, 1), weights: [("-1", 1), ("0", 1), ("1", 1)] },
    Case { request: Request.flip(4, 14), weights: [("heads", 2), ("tails", 5)] },
    Case {
      request: Request.choice([3, 0, 1, 4]),
      weights: [("option 0", 3), ("option 1", 0), ("option 2", 1), ("option 3", 4)],
    },
    Case { request: Request.flip(3, 5), weights: [("heads", 3), ("tails", 2)] },
  ]
}

const bases: List<Int> = [6, 2, 10, 3, 7]
const string_count = 6 * 2 * 10 * 3 * 7

fn digit_string(number: Int) -> List<Digits> {
  var rest = number, string = List<Digits>()
  for base in bases {
    string.push(Digits.of(base, [rest % base]))
    rest /= base
  }

  string
}

type User =
  | feeds_at_the_start
  | feeds_when_asked
  | changes_request_when_asked
  | picks_request_by_last_result

// All that a user has seen before an answer, and the case that they asked for.
data Past { events: Text, asked: Size }

// Draws until the digits run out, and counts each answer under its past.
fn play(user: User, take pool: Pool, number: Int, edit counts: Map<Past, Map<Text, Int>>) {
  all = cases()
  var unfed = digit_string(number), events = "", asked = 0
  if user is :feeds_at_the_start {
    while unfed.pop() is some(digits) { pool.feed(digits) }
  }

  for _ in 0..10 {
    outcome = pool.draw(all[asked].request) catch need {
      pool.feed(unfed.pop() else return)
      events.add("asked with {need.size}, ")
      if user is :changes_request_when_asked { asked = (asked + 1) % all.size }
      continue
    }

    counts.get_or_insert(Past { events, asked }, Map()).increment("{outcome}")
    events.add("{outcome}, ")
    step = if user is :picks_request_by_last_result and outcome is :heads { 2 } else { 1 }
    asked = (asked + step) % all.size
  }
}

test "after any past, each outcome comes up in exactly its proportion" {
  set_time_limit(120s)
  user = each(User.all)
  headroom = each(1, 3, draws.default_headroom)
  var counts = Map<Past, Map<Text, Int>>()
  for number in 0..string_count { play(user, Pool.new(headroom), number, edit counts) }

  all = cases()
  for past, seen in counts {
    weights = all[past.asked].weights
    total_weight = weights.sum(((_, weight)) => weight)
    for (outcome, weight) in weights {
      expect (seen.get(outcome) else 0) * total_weight == weight * seen.values().sum()
    }
  }

  // A pool that never answered would pass the checks above.
  expect every asked in 0..all.size { counts.any((past, _) => past.asked == asked) }
}

test "draws that use up a pool exactly give every string its own results" {
  headroom = each(1, draws.default_headroom)
  var seen = Set<List<Int>>()
  for number in 0..string_count {
    var pool = Pool.new(headroom)
    for digits in digit_string(number) { pool.feed(digits) }
    seen.add([pool.range(1, 12), pool.range(1, 5), pool.range(1, 2), pool.range(1, 21)])
    expect pool.flip(1, 2) fails draws.NeedMore { .. }
  }

  expect seen.size == string_count
}

// Returns the next place's winner, and notes each time that it was asked for more on the way.
fn next_winner(edit pool: Pool, edit unfed: List<Digits>, edit events: Text) -> Outcome? {
  count = pool.winners(1).size + 1
  loop {
    return pool.draw_places(1, count).last() catch draws.NeedMore(need) {
      pool.feed(try unfed.pop())
      events.add("asked with {need.size}, ")
      continue
    }
  }
}

test "after any past, each place has exactly its odds among those who are left" {
  set_time_limit(120s)
  user = each(User.feeds_at_the_start, User.feeds_when_asked)
  headroom = each(1, draws.default_headroom)
  entrants = each(
    Case { request: Request.range(-1, 2), weights: [("-1", 1), ("0", 1), ("1", 1), ("2", 1)] },
    Case {
      request: Request.choice([4, 0, 1, 6, 2]),
      weights: [
        ("option 0", 4),
        ("option 1", 0),
        ("option 2", 1),
        ("option 3", 6),
        ("option 4", 2),
      ],
    },
  )

  // A past is the events so far, and the winners among them.
  var counts = Map<(Text, List<Text>), Map<Text, Int>>()
  for number in 0..string_count {
    var pool = Pool.new(headroom), unfed = digit_string(number), events = "", won = List<Text>()
    if user is :feeds_at_the_start {
      while unfed.pop() is some(digits) { pool.feed(digits) }
    }

    _ = pool.open_raffle(entrants.request)
    for _ in 0..4 {
      winner = next_winner(edit pool, edit unfed, edit events) else break
      counts.get_or_insert((events, won), Map()).increment("{winner}")
      won.push("{winner}")

      // Another draw comes between the places, unless the pool is too small for it.
      between = ("{pool.flip(1, 2)}") catch _ { "no flip" }
      events.add("{winner}, {between}, ")
    }
  }

  for (_, won), seen in counts {
    left = entrants.weights.filter(((outcome, _)) => not won.has(outcome))
    total_weight = left.sum(((_, weight)) => weight)
    for (outcome, weight) in left {
      expect (seen.get(outcome) else 0) * total_weight == weight * seen.values().sum()
    }
  }

  // The digits run out before some rare orders end, but each place has to have been tried.
  expect every earlier in 0..4 { counts.keys().any(((_, won)) => won.size == earlier) }
}
