// Checks transcripts as a person would, from their text alone. A replay shares the code that writes
// each line, so it wouldn't notice a false one.

import big { Integer }
import draws { Headroom, Pool }
import ./support/sessions { Step }

const zero = Integer.from_int(0)
const one = Integer.from_int(1)

// What the lines so far have established.
type Auditor {
  lines: List<Text>,
  at: Size = 0,
  headroom: Integer = one,
  value: Integer = zero,
  size: Integer = one,
  waiting: Deque<(Integer, Integer)> = Deque(),
  results: List<Text> = [],
  raffles: List<Raffle> = [],
}

// The numbers in a raffle's opening, and its winners so far.
data Raffle { kind: Text, asked: List<Integer>, winners: List<Integer> = [] }

// A range has no list of counts, since each of its numbers has one ticket.
data Terms {
  kind: Text,
  tickets: Integer,
  counts: List<Integer> = [],
  low: Integer = zero,
  factor: Integer = one,
  raffle: Size? = none,  // This is an index, if the draw is for a place.
  passed_over: List<Integer> = [],
}

fn numbers_in(line: Str) -> List<Integer> {
  line.words().filter_map(word => Integer.parse_decimal(word.trim_suffix(":").replace(",", "")))
}

fn sum(numbers: [Integer]) -> Integer {
  var total = zero
  for number in numbers { total = total.add(number) }
  total
}

fn divide(number: Integer, divisor: Integer) -> (Integer, Integer) {
  division = number.div_rem_floor(divisor) else panic("no divisor here is 0")
  (division.quotient, division.remainder)
}

// Takes the next line, which has to begin with `label` and have just these numbers.
fn Auditor.read(edit self, label: Str, numbers: [Integer]) -> Text {
  line = @lines[@at]
  expect line.starts_with(label) and numbers_in(line) == numbers
  @at += 1
  line
}

fn Auditor.read_terms(edit self) -> Terms {
  kind: Text = copy @lines[@at].words().list()[1]
  asked = numbers_in(@lines[@at])
  _ = @read("draw", asked)
  if kind == "place" { return @read_place(asked[0], asked[1]) }
  if kind == "range" {
    tickets = asked[1].sub(asked[0]).add(one)
    _ = @read("tickets", [tickets])
    return Terms { kind, tickets, low: asked[0] }
  }

  weights: List<Integer> = if kind == "flip" { [asked[0], asked[1].sub(asked[0])] } else { asked }
  terms = in_lowest_terms(kind, weights)
  _ = @read("tickets", [terms.tickets] + terms.counts)
  terms
}

fn in_lowest_terms(kind: Str, weights: [Integer]) -> Terms {
  var factor = zero
  for weight in weights { factor = factor.magnitude.gcd(weight.magnitude).to_integer() }
  counts = weights.map(weight => divide(weight, factor).0)
  Terms { kind, tickets: sum(counts), counts, factor }
}

fn Auditor.read_opening(edit self) {
  kind: Text = copy @lines[@at].words().list()[4]
  asked = copy numbers_in(@lines[@at])[1..]
  _ = @read("open raffle", [Integer.from_int(@raffles.size + 1)] + asked)
  @raffles.push(Raffle { kind, asked })
  @at += if kind == "range" { 3 } else { 4 }
}

// Follows the rules that the raffle's opening gives.
fn Auditor.read_place(edit self, rank: Integer, number: Integer) -> Terms {
  at = Size((number.to_int() else panic("no raffle has such a number")) - 1)
  Raffle { kind, asked, winners } = copy @raffles[at]
  expect rank == Integer.from_int(winners.size + 1)
  if kind == "range" {
    tickets = asked[1].sub(asked[0]).add(one).sub_int(winners.size)
    _ = @read("tickets", [tickets])
    return Terms { kind, tickets, low: asked[0], raffle: at, passed_over: winners }
  }

  weights = List.filled_by(asked.size, option => {
    if winners.has(Integer.from_int(option)) { zero } else { asked[option] }
  })

  terms = in_lowest_terms(kind, weights)
  _ = @read("tickets", [sum(weights), terms.factor, terms.tickets])
  Terms { ..terms, raffle: at }
}

// Follows the rule that the transcript's opening gives.
fn Auditor.read_takes(edit self, tickets: Integer) {
  while divide(@size, tickets).1 != zero and @size.compare(tickets.mul(@headroom)) < 0 {
    (digit, base) = @waiting.pop_front() else return
    (value, size) = (@value.mul(base).add(digit), @size.mul(base))
    _ = @read("take", [digit, @value, base, digit, value, @size, base, size])
    (@value, @size) = (value, size)
  }
}

// Returns the outcome, or none if the attempt was rejected.
fn Auditor.read_attempt(edit self, terms: Terms) -> Text? {
  tickets = terms.tickets
  @read_takes(tickets)
  (share, spare) = divide(@size, tickets)
  _ = @read("deal", [@size, tickets, share, spare, share])
  (ticket, place) = divide(@value, share)
  if ticket.compare(tickets) >= 0 {
    kept = @value.sub(tickets.mul(share))
    _ = @read("reject", [@value, tickets, share])
    _ = @read("keep", [@value, tickets, share, kept, @size, tickets, share, spare])
    (@value, @size) = (kept, spare)
    return none
  }

  (outcome, first, count, holder) = holder_of(terms, ticket)
  expect @read("find", [@value, ticket, share, place, ticket] + numbers_in(holder))
    .ends_with(holder)
  if terms.raffle is not none and terms.kind == "choice" {
    factor = terms.factor
    _ = @read("holder", [first.mul(factor), factor, first, count.mul(factor), factor, count])
  }

  (value, size) = (@value.sub(first.mul(share)), count.mul(share))
  _ = @read("keep", [@value, first, share, value, count, share, size])
  (@value, @size) = (value, size)
  outcome
}

// Returns the outcome that holds a ticket, its first ticket, how many it has, and how to say so.
fn holder_of(terms: Terms, ticket: Integer) -> (Text, Integer, Integer, Text) {
  if terms.kind == "range" {
    var number = terms.low.add(ticket), winners = copy terms.passed_over
    winners.sort_with((a, b) => a.compare(b) < 0)
    for winner in winners {
      if winner.compare(number) <= 0 { number = number.add(one) }
    }

    below = winners.count(winner => winner.compare(number) < 0)
    passed = if terms.raffle is none { "" } else { " + {below} passed over" }
    return ("{number}", ticket, one, "{terms.low} + {ticket}{passed} = {number}")
  }

  var option = 0
  while sum(terms.counts[..option + 1]).compare(ticket) <= 0 { option += 1 }
  (first, count) = (sum(terms.counts[..option]), terms.counts[option])
  outcome = if terms.kind == "flip" { "{["heads", "tails"][option]}" } else { "option {option}" }
  held = if count == one {
    "ticket {first}"
  } else {
    "tickets {first} to {first.add(count).sub(one)}"
  }

  (outcome, first, count, "{outcome} holds {held}")
}

fn Auditor.can_attempt(self, tickets: Integer) -> Bool {
  var size = @size
  for (_, base) in @waiting {
    if size.compare(tickets) < 0 { size = size.mul(base) }
  }

  size.compare(tickets) >= 0
}

fn Auditor.read_draw(edit self) {
  terms = @read_terms()
  expect @can_attempt(terms.tickets)
  while @can_attempt(terms.tickets) {
    outcome = @read_attempt(terms) else continue
    if terms.raffle is some(at) { @raffles[at].winners.push(numbers_in(outcome)[0]) }
    @results.push(outcome)
    line = "result {@results.size}: {outcome}"
    expect @read("result", numbers_in(line)) == line
    return
  }

  _ = @read("no result", [])
}

fn audit(pool: Pool) {
  lines = pool.transcript().lines().filter(line => not line.is_blank()).map(line => "{line.trim()}")
  var auditor = Auditor { lines, headroom: numbers_in(lines[0])[0], at: 5 }
  while auditor.at < lines.size - 1 {
    if lines[auditor.at].starts_with("feed") {
      fed = numbers_in(lines[auditor.at])
      for digit in fed[1..] { auditor.waiting.push_back((digit, fed[0])) }
      auditor.at += 1
    } else if lines[auditor.at].starts_with("open") {
      auditor.read_opening()
    } else {
      auditor.read_draw()
    }
  }

  (results, waiting) =
    (Integer.from_int(auditor.results.size), Integer.from_int(auditor.waiting.size))
  _ = auditor.read("end", [results, auditor.value, auditor.size, waiting])
  expect auditor.results == pool.results().map(outcome => "{outcome}")
  expect auditor.raffles.size == pool.raffle_count()
  for at, raffle in auditor.raffles {
    expect raffle.winners == pool.winners(at + 1).flat_map(winner => numbers_in("{winner}"))
  }
}

test "each line is true, and goes on from the one before" (headroom: Headroom, steps: List<Step>) {
  audit(sessions.after(headroom, steps))
}

test "so is each line of a long session" {
  headroom = each(1, 4, draws.default_headroom)
  pool = sessions.after(headroom, sessions.many_small_steps())
  expect pool.figures().results > 100
  if headroom <= 4 { expect pool.figures().rejections > 10 }
  audit(pool)
}

test "so is each line of a long session with raffles" {
  pool = sessions.after(each(1, draws.default_headroom), sessions.many_raffle_steps())
  expect pool.transcript().count("draw place") > 300
  audit(pool)
}

test "so is a last line whose counts have commas" {
  pool = sessions.after(
    1,
    [Step.feed(0, List.filled(2000, u32(1)))] + List.filled(1000, Step.flip(1, 1)),
  )
  expect pool.transcript().ends_with("1,000 results, value 0, size 1 and 1,000 digits waiting\n")
  audit(pool)
}
