// Checks transcripts as a person would, from their text alone. A replay shares the code that writes
// each line, so it wouldn't notice a false one.

import big { Integer }
import draws { Headroom, Pool }
import ./sessions { Step }

const zero = Integer.from_int(0)
const one = Integer.from_int(1)

// What the lines so far have established.
type Auditor {
  lines: List<Text>,
  at: Size = 0,
  headroom: Integer = one,
  value: Integer = zero,
  size: Integer = one,
  waiting: Deque<(Integer, Integer)> = Deque(),
  results: List<Text> = [],
}

// A range has no list of counts, since each of its numbers has one ticket.
data Raffle { kind: Text, tickets: Integer, counts: List<Integer> = [], low: Integer = zero }

fn numbers_in(line: Str) -> List<Integer> {
  line.words().filter_map(word => Integer.parse_decimal(word.trim_suffix(":").replace(",", "")))
}

fn sum(numbers: [Integer]) -> Integer {
  var total = zero
  for number in numbers { total = total.add(number) }
  total
}

fn divide(number: Integer, divisor: Integer) -> (Integer, Integer) {
  division = number.div_rem_floor(divisor) else panic("no divisor here is 0")
  (division.quotient, division.remainder)
}

// Takes the next line, which has to begin with `label` and have just these numbers.
fn Auditor.read(edit self, label: Str, numbers: [Integer]) -> Text {
  line = @lines[@at]
  expect line.starts_with(label) and numbers_in(line) == numbers
  @at += 1
  line
}

fn Auditor.read_raffle(edit self) -> Raffle {
  kind: Text = copy @lines[@at].words().list()[1]
  asked = numbers_in(@lines[@at])
  _ = @read("draw", asked)
  if kind == "range" {
    tickets = asked[1].sub(asked[0]).add(one)
    _ = @read("tickets", [tickets])
    return Raffle { kind, tickets, low: asked[0] }
  }

  weights: List<Integer> = if kind == "flip" { [asked[0], asked[1].sub(asked[0])] } else { asked }
  var factor = zero
  for weight in weights { factor = factor.magnitude.gcd(weight.magnitude).to_integer() }
  counts = weights.map(weight => divide(weight, factor).0)
  _ = @read("tickets", [sum(counts)] + counts)
  Raffle { kind, tickets: sum(counts), counts }
}

// Follows the rule that the transcript's opening gives.
fn Auditor.read_takes(edit self, tickets: Integer) {
  while divide(@size, tickets).1 != zero and @size.compare(tickets.mul(@headroom)) < 0 {
    (digit, base) = @waiting.pop_front() else return
    (value, size) = (@value.mul(base).add(digit), @size.mul(base))
    _ = @read("take", [digit, @value, base, digit, value, @size, base, size])
    (@value, @size) = (value, size)
  }
}

// Returns the outcome, or none if the attempt was rejected.
fn Auditor.read_attempt(edit self, raffle: Raffle) -> Text? {
  tickets = raffle.tickets
  @read_takes(tickets)
  (share, spare) = divide(@size, tickets)
  _ = @read("deal", [@size, tickets, share, spare, share])
  (ticket, place) = divide(@value, share)
  if ticket.compare(tickets) >= 0 {
    kept = @value.sub(tickets.mul(share))
    _ = @read("reject", [@value, tickets, share])
    _ = @read("keep", [@value, tickets, share, kept, @size, tickets, share, spare])
    (@value, @size) = (kept, spare)
    return none
  }

  (outcome, first, count, holder) = holder_of(raffle, ticket)
  expect @read("find", [@value, ticket, share, place, ticket] + numbers_in(holder))
    .ends_with(holder)
  (value, size) = (@value.sub(first.mul(share)), count.mul(share))
  _ = @read("keep", [@value, first, share, value, count, share, size])
  (@value, @size) = (value, size)
  outcome
}

// Returns the outcome that holds a ticket, its first ticket, how many it has, and how to say so.
fn holder_of(raffle: Raffle, ticket: Integer) -> (Text, Integer, Integer, Text) {
  if raffle.kind == "range" {
    number = raffle.low.add(ticket)
    return ("{number}", ticket, one, "{raffle.low} + {ticket} = {number}")
  }

  var option = 0
  while sum(raffle.counts[..option + 1]).compare(ticket) <= 0 { option += 1 }
  (first, count) = (sum(raffle.counts[..option]), raffle.counts[option])
  outcome = if raffle.kind == "flip" { "{["heads", "tails"][option]}" } else { "option {option}" }
  held = if count == one {
    "ticket {first}"
  } else {
    "tickets {first} to {first.add(count).sub(one)}"
  }

  (outcome, first, count, "{outcome} holds {held}")
}

fn Auditor.can_attempt(self, tickets: Integer) -> Bool {
  var size = @size
  for (_, base) in @waiting {
    if size.compare(tickets) < 0 { size = size.mul(base) }
  }

  size.compare(tickets) >= 0
}

fn Auditor.read_draw(edit self) {
  raffle = @read_raffle()
  expect @can_attempt(raffle.tickets)
  while @can_attempt(raffle.tickets) {
    outcome = @read_attempt(raffle) else continue
    @results.push(outcome)
    line = "result {@results.size}: {outcome}"
    expect @read("result", numbers_in(line)) == line
    return
  }

  _ = @read("no result", [])
}

fn audit(pool: Pool) {
  lines = pool.transcript().lines().filter(line => not line.is_blank()).map(line => "{line.trim()}")
  var auditor = Auditor { lines, headroom: numbers_in(lines[0])[0], at: 5 }
  while auditor.at < lines.size - 1 {
    if lines[auditor.at].starts_with("feed") {
      fed = numbers_in(lines[auditor.at])
      for digit in fed[1..] { auditor.waiting.push_back((digit, fed[0])) }
      auditor.at += 1
    } else {
      auditor.read_draw()
    }
  }

  (results, waiting) =
    (Integer.from_int(auditor.results.size), Integer.from_int(auditor.waiting.size))
  _ = auditor.read("end", [results, auditor.value, auditor.size, waiting])
  expect auditor.results == pool.results().map(outcome => "{outcome}")
}

test "each line is true, and goes on from the one before" (headroom: Headroom, steps: List<Step>) {
  audit(sessions.after(headroom, steps))
}

test "so is each line of a long session" {
  headroom = each(1, 4, draws.default_headroom)
  pool = sessions.after(headroom, sessions.many_small_steps())
  expect pool.figures().results > 100
  if headroom <= 4 { expect pool.figures().rejections > 10 }
  audit(pool)
}

test "so is a last line whose counts have commas" {
  pool = sessions.after(
    1,
    [Step.feed(0, List.filled(2000, u32(1)))] + List.filled(1000, Step.flip(1, 1)),
  )
  expect pool.transcript().ends_with("1,000 results, value 0, size 1 and 1,000 digits waiting\n")
  audit(pool)
}
