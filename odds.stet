// Odds as a raffle. There are some equally likely tickets, numbered from 0, and each outcome holds
// a block of consecutive ones. Outcomes are numbered from 0 too.

import big { Integer }

pub type Odds { pub readonly tickets: Integer, layout: Layout }
  claim @tickets.value() >= 1
  claim if @layout is :weighted(starts) { runs_up_to(starts, @tickets.value()) }

// A weighted layout lists each outcome's first ticket, and then the number of tickets.
type Layout = one_each | weighted(List<Integer>)

// The tickets that one outcome holds.
pub data Block { outcome: Integer, first: Integer, count: Integer }

// Returns the odds of `count` equally likely outcomes.
pub fn Odds.equal(take count: Integer) -> Odds {
  proved require count.value() >= 1
  claim result.outcome_count() == old count.value() == result.tickets.value()
  claim every outcome in 0..result.outcome_count() { result.tickets_of(outcome) == 1 }

  Odds { tickets: count, layout: :one_each }
}

// Returns odds in proportion to the weights. They're put in lowest terms, so that 50 to 50 needs no
// larger a pool than 1 to 1 does.
pub fn Odds.weighted(weights: [Integer]) -> Odds {
  proved require every weight in weights { weight.value() >= 0 }
  proved require any weight in weights { weight.value() > 0 }
  claim result.outcome_count() == weights.size

  // An outcome's part of the tickets is exactly its part of the total weight.
  claim every outcome, weight in weights {
    result.tickets_of(outcome) * total(weights) == weight.value() * result.tickets.value()
  }

  factor = common_factor(weights)
  var tickets = Integer.from_int(0)
  var starts: List<Integer> = [tickets]
  for at, weight in weights {
    invariant starts.size == at + 1 and runs_up_to(starts, tickets.value())
    invariant tickets.value() * factor.value() == total(weights[..at])
    invariant every i in 0..at {
      (starts[i + 1].value() - starts[i].value()) * factor.value() == weights[i].value()
    }

    tickets = tickets.add(divide_exactly(weight, factor))
    starts.push(tickets)
  }

  Odds { tickets, layout: :weighted(starts) }
}

// Returns the block that a ticket is in.
pub fn Odds.block_of(self, ticket: Integer) -> Block {
  proved require 0 <= ticket.value() < @tickets.value()
  claim @is_block(result)
  claim result.first.value() <= ticket.value() < result.first.value() + result.count.value()

  match @layout {
    :one_each => Block { outcome: ticket, first: ticket, count: Integer.from_int(1) }
    :weighted(starts) => {
      next = starts.partition_point(start => start.compare(ticket) <= 0)
      first = starts[next - 1]
      Block { outcome: Integer.from_int(next - 1), first, count: starts[next].sub(first) }
    }
  }
}

// Returns how many tickets each outcome holds. Equal odds have too many outcomes to list.
pub fn Odds.counts(self) -> List<Integer> {
  :weighted(starts) = @layout else panic("only weighted odds are listed")
  List.filled_by(starts.size - 1, outcome => starts[outcome + 1].sub(starts[outcome]))
}

fn common_factor(weights: [Integer]) -> Integer {
  claim result.value() >= 1

  var factor = big.Nat.zero()
  for weight in weights { factor = factor.gcd(weight.magnitude) }
  if factor.is_zero() {
    panic("some weight is positive, so the weights have a factor")
  }

  factor.to_integer()
}

// The library's gcd isn't proved, so what the odds rely on is checked here.
fn divide_exactly(weight: Integer, factor: Integer) -> Integer {
  claim result.value() * factor.value() == weight.value()

  division = weight.div_rem_floor(factor) else panic("a common factor isn't 0")
  if not division.remainder.is_zero() { panic("a common factor divides every weight") }
  division.quotient
}

// The claims are written in terms of these definitions.

pub spec fn Odds.outcome_count(self) -> Int {
  match @layout {
    :one_each => @tickets.value()
    :weighted(starts) => starts.size - 1
  }
}

// Past the last outcome, this is the number of tickets.
pub spec fn Odds.first_ticket(self, outcome: Int) -> Int {
  match @layout {
    :one_each => outcome
    :weighted(starts) => if 0 <= outcome < starts.size { starts[outcome].value() } else { 0 }
  }
}

pub spec fn Odds.tickets_of(self, outcome: Int) -> Int {
  @first_ticket(outcome + 1) - @first_ticket(outcome)
}

pub spec fn Odds.is_block(self, block: Block) -> Bool {
  outcome = block.outcome.value()
  0 <= outcome < @outcome_count()
    and block.first.value() == @first_ticket(outcome)
    and block.count.value() == @tickets_of(outcome)
}

pub spec fn total(weights: [Integer]) -> Int { weights.sum(weight => weight.value()) }

spec fn runs_up_to(starts: [Integer], end: Int) -> Bool {
  starts.size >= 1
    and starts[0].value() == 0
    and starts[starts.size - 1].value() == end
    and every j in 0..starts.size {
      every i in 0..j { starts[i].value() <= starts[j].value() }
    }
}

// If each ticket gets `share` values, an outcome's stretch of values ends before a later one's.
pub proof fn Odds.stretches_are_in_order(self, share: Int, outcome: Int, other: Int) {
  require share >= 0, 0 <= outcome < @outcome_count(), 0 <= other < @outcome_count()

  spec start = share * @first_ticket(outcome)
  spec end = share * @first_ticket(outcome + 1)

  claim 0 <= start <= end <= share * @tickets.value()
  claim if outcome < other { end <= share * @first_ticket(other) }
  claim if other < outcome { share * @first_ticket(other + 1) <= start }
}
