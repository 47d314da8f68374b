// A raffle: fixed entrants, from whom places are drawn one at a time, so that nobody wins twice.

import big { Integer }
import ./lineup { Lineup }
import ./odds { Odds }
import ./request { Outcome, Question, RecordedRequest, has_int_weights, is_possible, position_of }
import ./reservoir { Attempt, Reservoir, is_draw, takes_just_enough, winner_of }

pub type Raffle {
  pub readonly entrants: RecordedRequest,
  pub readonly winners: List<Outcome>,
  pub readonly left: Frozen<Lineup>,
  places: Integer,  // There's one for each entrant whose weight is above 0.
}
  // Nobody wins twice, or wins without having had a chance.
  claim every j in 0..@winners.size {
    every i in 0..j { @winners[i] != @winners[j] }
  }
  claim every winner in @winners { is_possible(winner, @entrants.question) }
  claim @entrants.question is not :flip(_, _)
  claim @left.weights() == weights_left(@entrants.question, @winners)
  claim @places.value() == places_in(@entrants.question)
  claim @places.value() == @winners.size + @left.weights().count(weight => weight > 0)

pub type BadRaffle = flip_has_no_entrants | unknown_raffle(Int) | negative_count | too_few_entrants

BadRaffle is Shown {
  fn text(self) -> Text {
    match self {
      :flip_has_no_entrants => "a raffle's entrants have to be a range or a choice"
      :unknown_raffle(number) => "there's no raffle {number}"
      :negative_count => "the number of places can't be negative"
      :too_few_entrants => "a raffle has only one place for each entrant whose weight is above 0"
    }
  }
}

pub fn Raffle.new(entrants: RecordedRequest) -> Raffle fails BadRaffle {
  claim fails == (entrants.question is :flip(_, _))
  claim if succeeds { result.entrants == entrants and result.winners.is_empty() }

  (left, places) = match entrants.question {
    :range(_, _) => (Lineup.equal(entrants.odds.tickets), entrants.odds.tickets)
    :choice(weights) =>
      (Lineup.weighted(weights), Integer.from_int(weights.count(weight => weight.sign() > 0)))
    :flip(_, _) => fail :flip_has_no_entrants
  }

  Raffle { entrants, winners: [], left, places }
}

// Fails unless the raffle has at least this many places, drawn or not.
pub fn Raffle.check_count(self, count: Int) fails BadRaffle {
  claim succeeds == (0 <= count <= places_in(@entrants.question))

  if count < 0 { fail :negative_count }
  if Integer.from_int(count).compare(@places) > 0 { fail :too_few_entrants }
}

// Returns the odds for the next place.
pub fn Raffle.odds(self) -> Odds fails BadRaffle {
  claim succeeds == @has_place_left()

  // They're exactly the odds of a choice with the winners' weights set to 0.
  claim if succeeds {
    result.are_odds_of(weights_left(@entrants.question, @winners))
  }

  claim if succeeds and has_int_weights(@entrants.question) { result.is_in_lowest_terms() }

  prove (@left.total.value() > 0) == (@left.weights().count(weight => weight > 0) > 0)
  if @left.total.is_zero() { fail :too_few_entrants }

  // This meets `Odds.among`'s `require`. CONTRIBUTING.md says why that isn't a `proved require`.
  prove @left.total.value() > 0
  Odds.among(@left)
}

// Draws the next place. It has no winner yet if the reservoir runs short.
pub fn Raffle.draw(edit self, edit reservoir: Reservoir) -> List<Attempt> fails BadRaffle {
  claim succeeds == (old self).has_place_left()
  claim if fails or result.is_empty() { self == old self and reservoir == old reservoir }
  claim if succeeds {
    @is_after_drawing(old self, result, old reservoir, reservoir)
  }

  claim if succeeds and winner_of(result) is some(block) {
    @winners == old @winners + [@entrants.outcome_of(block)]
  }

  attempts = reservoir.draw(@odds())
  if attempts.last()?.cut.winner is some(block) {
    spec position = block.outcome.value()
    prove @left.weights()[position] > 0
    prove every winner in @winners { position_of(winner, @entrants.question) != position }
    @winners.push(@entrants.outcome_of(block))
    prove position_of(@winners[@winners.size - 1], @entrants.question) == position
    @left = @left.without(block.outcome)
  }

  attempts
}

// The claims are written in terms of these definitions.

// The entrants' weights as they were given.
pub spec fn weights_of(entrants: Question) -> [Int] {
  match entrants {
    :range(low, high) => range_list(0, high.value() - low.value() + 1).map(_ => 1)
    :choice(weights) => weights.map(weight => weight.value())
    :flip(_, _) => []
  }
}

// The same, with 0 for each winner.
pub spec fn weights_left(entrants: Question, winners: [Outcome]) -> [Int] {
  weights = weights_of(entrants)
  range_list(0, weights.size).map(at => {
    if winners.any(winner => position_of(winner, entrants) == at) { 0 } else { weights[at] }
  })
}

pub spec fn places_in(entrants: Question) -> Int {
  weights_of(entrants).count(weight => weight > 0)
}

pub spec fn Raffle.has_place_left(self) -> Bool { @winners.size < places_in(@entrants.question) }

// One draw was made at the odds of the next place, and that place went to its winner, if it had
// one.
pub spec fn Raffle.is_after_drawing(
  self,
  earlier: Raffle,
  attempts: [Attempt],
  before: Reservoir,
  after: Reservoir,
) -> Bool {
  odds = earlier.next_odds() else return false
  @entrants == earlier.entrants
    and is_draw(attempts, before, after, odds)
    and takes_just_enough(attempts, before, after, odds)
    and attempts.is_empty() == (before.whole_size() < odds.tickets.value())
    and if winner_of(attempts) is some(block) {
      @winners.size == earlier.winners.size + 1
        and earlier.winners.is_prefix_of(@winners)
        and position_of(@winners[earlier.winners.size], @entrants.question) == block.outcome.value()
    } else {
      self == earlier
    }
}

pub spec fn Raffle.next_odds(self) -> Odds? {
  if @left.total.value() > 0 { Odds.among(@left) } else { none }
}

// This is ordinary code, so that it can make the real call. Only claims use it.
pub fn as_opened(entrants: RecordedRequest) -> Raffle? {
  Raffle.new(entrants) catch _ { none }
}
