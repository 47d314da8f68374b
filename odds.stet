// Odds as tickets. There are some equally likely ones, numbered from 0, and each outcome holds a
// block of consecutive ones. Outcomes are numbered from 0 too.
//
// A `proved require` here could break callers' releases, so a function's conditions are in a
// `claim if` or a plain `require`. See "Why the helpers avoid `proved require`" in CONTRIBUTING.md.

import big { Integer }
import ./divisors { divide_exactly, gcd_of, gcd_of_is_greatest, greatest_common_divisor }
import ./lineup { Lineup }

pub type Odds { pub readonly tickets: Integer, layout: Layout }
  claim @tickets.value() >= 1
  claim if @layout is :weighted(starts) { runs_up_to(starts, @tickets.value()) }
  claim if @layout is :lined_up(lineup) {
    lineup.factor.value() >= 1 and @tickets.value() * lineup.factor.value() == lineup.total.value()
  }

// A weighted layout lists each outcome's first ticket, and then the number of tickets. In a lineup,
// a ticket stands for as much weight as the common factor.
type Layout = one_each | weighted(List<Integer>) | lined_up(Frozen<Lineup>)

// The tickets that one outcome holds.
pub data Block { outcome: Integer, first: Integer, count: Integer }

// Returns the odds of `count` equally likely outcomes.
pub fn Odds.equal(take count: Integer) -> Odds {
  require count.sign() > 0
  claim result.outcome_count() == old count.value() == result.tickets.value()
  claim every outcome in 0..result.outcome_count() { result.tickets_of(outcome) == 1 }
  claim result.is_in_lowest_terms()

  Odds { tickets: count, layout: :one_each }
}

// Returns odds in proportion to the weights. They're put in lowest terms, so that 50 to 50 needs no
// larger a pool than 1 to 1 does.
// allow(slow-guard): it goes through the weights anyway.
pub fn Odds.weighted(weights: [Integer]) -> Odds {
  require every weight in weights { weight.sign() >= 0 }
  require any weight in weights { weight.sign() > 0 }
  claim result.outcome_count() == weights.size

  // An outcome's part of the tickets is exactly its part of the total weight.
  claim every outcome, weight in weights {
    result.tickets_of(outcome) * total(weights) == weight.value() * result.tickets.value()
  }

  claim if are_ints(weights) { result.is_in_lowest_terms() }

  factor = common_factor(weights)
  var tickets = Integer.from_int(0)
  var starts: List<Integer> = [tickets]
  for at, weight in weights {
    invariant starts.size == at + 1 and runs_up_to(starts, tickets.value())
    invariant tickets.value() * factor.value() == total(weights[..at])
    invariant every i in 0..at {
      (starts[i + 1].value() - starts[i].value()) * factor.value() == weights[i].value()
    }

    tickets = tickets.add(divide_exactly(weight, factor))
    starts.push(tickets)
  }

  odds = Odds { tickets, layout: :weighted(starts) }
  prove every size in 1..odds.tickets.value() {
    if are_ints(weights) { not odds.can_be_met_by(size) }
  } by {
    odds.needs_every_ticket(weights, size)
  }

  odds
}

// Returns the odds that `weighted` would give a lineup's weights, without listing them.
pub fn Odds.among(lineup: Frozen<Lineup>) -> Odds {
  require lineup.total.sign() > 0
  claim result.are_odds_of(lineup.weights())
  claim if lineup.has_int_weights() { result.is_in_lowest_terms() }

  odds = Odds { tickets: divide_exactly(lineup.total, lineup.factor), layout: :lined_up(lineup) }
  prove every outcome, weight in lineup.weights() {
    odds.tickets_of(outcome) * lineup.factor.value() == weight
  } by {
    odds.follows(lineup, outcome)
  }

  prove every size in 1..odds.tickets.value() {
    if lineup.has_int_weights() { not odds.can_be_met_by(size) }
  } by {
    odds.needs_every_ticket_of(lineup, size)
  }

  odds
}

// Returns the block that a ticket is in.
pub fn Odds.block_of(self, ticket: Integer) -> Block {
  spec is_ticket = 0 <= ticket.value() < @tickets.value()

  claim if is_ticket { @is_block(result) }
  claim if is_ticket {
    result.first.value() <= ticket.value() < result.first.value() + result.count.value()
  }

  match @layout {
    :one_each => Block { outcome: ticket, first: ticket, count: Integer.from_int(1) }
    :weighted(starts) => {
      next = starts.partition_point(start => start.compare(ticket) <= 0)
      first = starts[next - 1]
      Block { outcome: Integer.from_int(next - 1), first, count: starts[next].sub(first) }
    }
    :lined_up(lineup) => {
      entrant = lineup.entrant_at(ticket.mul(lineup.factor))
      proof if is_ticket { @follows(lineup, entrant.position.value()) }
      Block {
        outcome: entrant.position,
        first: divide_exactly(entrant.start, lineup.factor),
        count: divide_exactly(entrant.weight, lineup.factor),
      }
    }
  }
}

// Returns how many tickets each outcome holds. Equal odds have too many outcomes to list.
pub fn Odds.counts(self) -> List<Integer> {
  claim result.size == @outcome_count()
  claim every outcome, count in result { count.value() == @tickets_of(outcome) }

  :weighted(starts) = @layout else panic("only weighted odds are listed")
  List.filled_by(starts.size - 1, outcome => starts[outcome + 1].sub(starts[outcome]))
}

fn common_factor(weights: [Integer]) -> Integer {
  spec are_weights = every weight in weights { weight.value() >= 0 }

  claim if are_weights { result.value() >= 1 }
  claim if are_weights and are_ints(weights) { result.value() == gcd_of(weights) }

  var factor = Integer.from_int(0)
  for at, weight in weights {
    invariant if are_weights { factor.value() >= 0 }
    invariant if are_weights and are_ints(weights) {
      factor.value() == gcd_of(weights[..at]) <= Int.max_value()
    }

    factor = greatest_common_divisor(factor, weight)
  }

  if factor.is_zero() {
    panic("some weight is positive, so the weights have a factor")
  }

  factor
}

// The claims are written in terms of these definitions.

pub spec fn Odds.outcome_count(self) -> Int {
  match @layout {
    :one_each => @tickets.value()
    :weighted(starts) => starts.size - 1
    :lined_up(lineup) => lineup.count.value()
  }
}

// Past the last outcome, this is the number of tickets.
pub spec fn Odds.first_ticket(self, outcome: Int) -> Int {
  match @layout {
    :one_each => outcome
    :weighted(starts) => if 0 <= outcome < starts.size { starts[outcome].value() } else { 0 }
    :lined_up(lineup) => lineup.weight_before(outcome) / lineup.factor.value()
  }
}

pub spec fn Odds.tickets_of(self, outcome: Int) -> Int {
  @first_ticket(outcome + 1) - @first_ticket(outcome)
}

pub spec fn Odds.is_block(self, block: Block) -> Bool {
  outcome = block.outcome.value()
  0 <= outcome < @outcome_count()
    and block.first.value() == @first_ticket(outcome)
    and block.count.value() == @tickets_of(outcome)
}

// An outcome's part of the tickets is exactly its part of the total weight.
pub spec fn Odds.are_odds_of(self, weights: [Int]) -> Bool {
  @outcome_count() == weights.size and weights.sum() > 0 and every outcome, weight in weights {
    @tickets_of(outcome) * weights.sum() == weight * @tickets.value()
  }
}

// No pool with fewer values than there are tickets could give these odds exactly.
pub spec fn Odds.is_in_lowest_terms(self) -> Bool {
  every size in 1..@tickets.value() { not @can_be_met_by(size) }
}

// Whether each outcome's part of this many values is a whole number of them.
pub spec fn Odds.can_be_met_by(self, size: Int) -> Bool {
  every outcome in 0..@outcome_count() { @tickets_of(outcome) * size % @tickets.value() == 0 }
}

pub spec fn total(weights: [Integer]) -> Int { weights.sum(weight => weight.value()) }

pub spec fn are_ints(weights: [Integer]) -> Bool {
  every weight in weights { weight.value() <= Int.max_value() }
}

spec fn runs_up_to(starts: [Integer], end: Int) -> Bool {
  starts.size >= 1
    and starts[0].value() == 0
    and starts[starts.size - 1].value() == end
    and every j in 0..starts.size {
      every i in 0..j { starts[i].value() <= starts[j].value() }
    }
}

// If each ticket gets `share` values, an outcome's stretch of values ends before a later one's.
pub proof fn Odds.stretches_are_in_order(self, share: Int, outcome: Int, other: Int) {
  require share >= 0, 0 <= outcome < @outcome_count(), 0 <= other < @outcome_count()

  spec start = share * @first_ticket(outcome)
  spec end = share * @first_ticket(outcome + 1)

  claim 0 <= start <= end <= share * @tickets.value()
  claim if outcome < other { end <= share * @first_ticket(other) }
  claim if other < outcome { share * @first_ticket(other + 1) <= start }

  if @layout is :lined_up(lineup) {
    @follows(lineup, outcome)
    @follows(lineup, other)
    prove 0 <= @first_ticket(outcome) <= @first_ticket(outcome + 1) <= @tickets.value()
    prove if outcome < other {
      lineup.weight_before(outcome + 1) <= lineup.weight_before(other)
    }

    prove if other < outcome {
      lineup.weight_before(other + 1) <= lineup.weight_before(outcome)
    }

    prove if outcome < other { @first_ticket(outcome + 1) <= @first_ticket(other) }
    prove if other < outcome { @first_ticket(other + 1) <= @first_ticket(outcome) }
  }
}

proof fn Odds.follows(self, lineup: Lineup, outcome: Int) {
  require @layout is :lined_up(own) and own.value == lineup, 0 <= outcome < lineup.count.value()

  spec factor = lineup.factor.value()

  claim @first_ticket(outcome) * factor == lineup.weight_before(outcome)
  claim @first_ticket(outcome + 1) * factor == lineup.weight_before(outcome + 1)
  claim @tickets_of(outcome) * factor == lineup.weights()[outcome]

  lineup.factor_divides_sums(outcome)      // Its block starts at a whole ticket,
  lineup.factor_divides_sums(outcome + 1)  // and ends at one.
}

// If each outcome got a whole part of `size`, the tickets would divide it, so it isn't smaller.
proof fn Odds.needs_every_ticket(self, weights: [Integer], size: Int) {
  spec factor = gcd_of(weights)
  spec tickets = @tickets.value()

  require factor >= 1, 1 <= size < tickets, @outcome_count() == weights.size
  require every at, weight in weights { 0 <= weight.value() == @tickets_of(at) * factor }

  claim not @can_be_met_by(size)

  if @can_be_met_by(size) { gcd_of_is_greatest(weights, size, tickets * factor) }
}

// The same goes for a lineup's odds.
proof fn Odds.needs_every_ticket_of(self, lineup: Lineup, size: Int) {
  spec factor = lineup.factor.value()
  spec tickets = @tickets.value()

  require factor >= 1, 1 <= size < tickets, @outcome_count() == lineup.count.value()
  require every at, weight in lineup.weights() { weight == @tickets_of(at) * factor }

  claim if lineup.has_int_weights() { not @can_be_met_by(size) }

  if lineup.has_int_weights() and @can_be_met_by(size) {
    lineup.factor_is_greatest(size, tickets * factor)
  }
}
