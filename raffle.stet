// A raffle: fixed entrants, from whom places are drawn one at a time, so that nobody wins twice.

import big { Integer }
import ./lineup { Lineup }
import ./odds { Odds }
import ./request { Outcome, Request }
import ./reservoir { Attempt, Reservoir }

pub type Raffle {
  pub readonly entrants: Request,
  pub readonly winners: List<Outcome>,
  pub readonly left: Frozen<Lineup>,
  places: Integer,  // There's one for each entrant whose weight is above 0.
}

pub type BadRaffle = flip_has_no_entrants | unknown_raffle(Int) | negative_count | too_few_entrants

BadRaffle is Shown {
  fn text(self) -> Text {
    match self {
      :flip_has_no_entrants => "a raffle's entrants have to be a range or a choice"
      :unknown_raffle(number) => "there's no raffle {number}"
      :negative_count => "the number of places can't be negative"
      :too_few_entrants => "a raffle has only one place for each entrant whose weight is above 0"
    }
  }
}

pub fn Raffle.new(entrants: Request) -> Raffle fails BadRaffle {
  (left, places) = match entrants.question {
    :range(_, _) => (Lineup.equal(entrants.odds.tickets), entrants.odds.tickets)
    :choice(weights) =>
      (Lineup.weighted(weights), Integer.from_int(weights.count(weight => weight.sign() > 0)))
    :flip(_, _) => fail :flip_has_no_entrants
  }

  Raffle { entrants, winners: [], left, places }
}

// Fails unless the raffle has at least this many places, drawn or not.
pub fn Raffle.check_count(self, count: Int) fails BadRaffle {
  if count < 0 { fail :negative_count }
  if Integer.from_int(count).compare(@places) > 0 { fail :too_few_entrants }
}

// Returns the odds for the next place.
pub fn Raffle.odds(self) -> Odds fails BadRaffle {
  if @left.total.is_zero() { fail :too_few_entrants }
  Odds.among(@left)
}

// Draws the next place. It has no winner yet if the reservoir runs short.
pub fn Raffle.draw(edit self, edit reservoir: Reservoir) -> List<Attempt> fails BadRaffle {
  attempts = reservoir.draw(@odds())
  if attempts.last()?.cut.winner is some(block) {
    @winners.push(@entrants.outcome_of(block))
    @left = @left.without(block.outcome)
  }

  attempts
}
