// What a user may ask for, what its odds are, and what the answer means.
//
// A user's `Question` is only numbers, which may make no sense. A `Request` is one that has been
// checked, and made ready to draw. A `RecordedRequest` is the part of that which a history keeps.

import big { Integer }
import ./odds { Block, Odds, are_ints, total }
import ./packed { PackedWeights }

// What a user asks for, before it has been checked.
pub type Question =
  | range(Integer, Integer)  // The lowest and the highest number.
  | choice(List<Integer>)    // Each option's weight.
  | flip(Integer, Integer)   // The numerator and the denominator of the chance of heads.

// A question that has been checked. Copies share their weights, so one is cheap to draw many times.
pub type Request {
  pub readonly question: Frozen<Question>,
  internal readonly odds: Frozen<Odds>,
  internal readonly packed: Frozen<PackedWeights>?,  // Only a choice has this.
}
  claim is_checked(@question, @odds)
  claim @odds.value == odds_of(@question)
  claim @packed == packed_weights_of(@question)
  claim if @question is :choice(weights) {
    @packed is some(kept) and kept.holds(weights)
  } else {
    @packed is none
  }

// It leaves out the packed weights, so that a pool can let go of one copy of them for another.
pub type RecordedRequest {
  pub readonly question: Frozen<Question>,
  pub readonly odds: Frozen<Odds>,
}
  claim is_checked(@question, @odds)
  claim @odds.value == odds_of(@question)  // So asking again, as a replay does, makes this request.

// An option is a position in the list of weights, from 0.
pub type Outcome = number(Integer) | option(Size) | heads | tails

Outcome is Shown {
  fn text(self) -> Text {
    match self {
      :number(number) => "{number}"
      :option(at) => "option {at}"
      :heads => "heads"
      :tails => "tails"
    }
  }
}

pub type BadRequest = empty_range | negative_weight(Size) | no_positive_weight | not_a_chance

BadRequest is Shown {
  fn text(self) -> Text {
    match self {
      :empty_range => "a range's lowest number can't be above its highest"
      :negative_weight(at) => "the weight of option {at} is negative"
      :no_positive_weight => "a choice needs an option whose weight is above 0"
      :not_a_chance => "a chance has to be from 0 to 1, with a denominator above 0"
    }
  }
}

// Asks for a number from `low` to `high`, including both.
pub fn Request.range(low: Int, high: Int) -> Request fails BadRequest {
  claim succeeds == (low <= high)
  claim if succeeds {
    result.question is :range(a, b) and a.value() == low and b.value() == high
  }

  Request.of(:range(Integer.from_int(low), Integer.from_int(high)))
}

// Asks for an option, each with a chance in proportion to its weight.
pub fn Request.choice(weights: [Int]) -> Request fails BadRequest {
  claim succeeds == (weights.all(weight => weight >= 0) and weights.any(weight => weight > 0))
  claim if succeeds {
    result.question is :choice(kept)
      and kept.size == weights.size
      and every at, weight in weights { kept[at].value() == weight }
  }

  Request.of(:choice(weights.map(weight => Integer.from_int(weight))))
}

// Asks for a coin that comes up heads `numerator` times in `denominator`.
pub fn Request.flip(numerator: Int, denominator: Int) -> Request fails BadRequest {
  claim succeeds == (0 <= numerator <= denominator and denominator > 0)
  claim if succeeds {
    result.question is :flip(a, b) and a.value() == numerator and b.value() == denominator
  }

  Request.of(:flip(Integer.from_int(numerator), Integer.from_int(denominator)))
}

// Asks a question whose numbers may be of any size.
pub fn Request.of(question: Question) -> Request fails BadRequest {
  claim succeeds == makes_sense(question)
  claim if succeeds { result.question.value == question }

  odds = Frozen.of(odds_of(question))
  Request { question: Frozen.of(question), odds, packed: packed_weights_of(question) }
}

internal fn Request.recorded(self) -> RecordedRequest {
  RecordedRequest { question: @question, odds: @odds }
}

fn packed_weights_of(question: Question) -> Frozen<PackedWeights>? {
  if question is :choice(weights) { Frozen.of(PackedWeights.of(weights)) } else { none }
}

// The `prove` steps show that each `require` in odds.stet is met. Those can't be a
// `proved require`, which could break callers' releases, as CONTRIBUTING.md explains.
fn odds_of(question: Question) -> Odds fails BadRequest {
  match question {
    :range(low, high) => {
      if low.compare(high) > 0 { fail :empty_range }
      count = high.sub(low).add_int(1)
      prove count.value() >= 1
      Odds.equal(count)
    }
    :choice(weights) => {
      for at, weight in weights {
        if weight.sign() < 0 { fail :negative_weight(at) }
      }

      if not weights.any(weight => weight.sign() > 0) { fail :no_positive_weight }
      Odds.weighted(weights)
    }
    :flip(heads, out_of) => {
      if out_of.sign() <= 0 or heads.sign() < 0 or heads.compare(out_of) > 0 { fail :not_a_chance }
      tails = out_of.sub(heads)
      prove tails.value() >= 0 and heads.value() + tails.value() > 0
      Odds.weighted([heads, tails])
    }
  }
}

// Returns the outcome that holds a block of this request's tickets.
pub fn RecordedRequest.outcome_of(self, block: Block) -> Outcome {
  require block.outcome.sign() >= 0
  claim stands_for(result, @question, block.outcome.value())
  claim if @odds.is_block(block) and block.count.value() > 0 { is_possible(result, @question) }

  match @question {
    :range(low, _) => :number(low.add(block.outcome))
    :choice(_) => :option(Size(block.outcome.to_int() else panic("an option is in a list")))
    :flip(_, _) => if block.outcome.is_zero() { :heads } else { :tails }
  }
}

// The claims are written in terms of these definitions.

// The question makes sense, and these are its exact odds.
spec fn is_checked(question: Question, odds: Odds) -> Bool {
  makes_sense(question)
    and has_odds(question, odds)
    and if has_int_weights(question) { odds.is_in_lowest_terms() }
}

spec fn makes_sense(question: Question) -> Bool {
  match question {
    :range(low, high) => low.value() <= high.value()
    :choice(weights) => (every weight in weights { weight.value() >= 0 })
      and any weight in weights { weight.value() > 0 }
    :flip(heads, out_of) => 0 <= heads.value() <= out_of.value() and out_of.value() > 0
  }
}

pub spec fn has_int_weights(question: Question) -> Bool {
  match question {
    :range(_, _) => true
    :choice(weights) => are_ints(weights)
    :flip(_, out_of) => out_of.value() <= Int.max_value()
  }
}

// Each outcome's part of the tickets is exactly the chance that the question gives it.
pub spec fn has_odds(question: Question, odds: Odds) -> Bool {
  tickets = odds.tickets.value()
  match question {
    :range(low, high) => odds.outcome_count() == tickets == high.value() - low.value() + 1
      and every outcome in 0..tickets { odds.tickets_of(outcome) == 1 }
    :choice(weights) => odds.outcome_count() == weights.size and every at, weight in weights {
      odds.tickets_of(at) * total(weights) == weight.value() * tickets
    }
    :flip(heads, out_of) =>
      odds.outcome_count() == 2 and odds.tickets_of(0) * out_of.value() == heads.value() * tickets
  }
}

// Whether `outcome` is the question's outcome at this position.
pub spec fn stands_for(outcome: Outcome, question: Question, position: Int) -> Bool {
  match question {
    :range(low, _) => outcome is :number(number) and number.value() == low.value() + position
    :choice(_) => outcome is :option(at) and at == position
    :flip(_, _) => if position == 0 { outcome is :heads } else { outcome is :tails }
  }
}

pub spec fn position_of(outcome: Outcome, question: Question) -> Int {
  match outcome {
    :number(number) => if question is :range(low, _) { number.value() - low.value() } else { -1 }
    :option(at) => at
    :heads => 0
    :tails => 1
  }
}

// Whether the question gives this outcome any chance.
pub spec fn is_possible(outcome: Outcome, question: Question) -> Bool {
  match question {
    :range(low, high) =>
      outcome is :number(number) and low.value() <= number.value() <= high.value()
    :choice(weights) => outcome is :option(at) and at < weights.size and weights[at].value() > 0
    :flip(heads, out_of) => (outcome is :heads and heads.value() > 0)
      or (outcome is :tails and heads.value() < out_of.value())
  }
}

// This is ordinary code, so that it can make the real call. Only claims use it.
pub fn RecordedRequest.restored(self) -> Request {
  Request { question: @question, odds: @odds, packed: packed_weights_of(@question) }
}
