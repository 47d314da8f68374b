// The record of what a pool has done, from which its results, notes and transcript are made.

import big { Integer }
import ./digits { Digits }
import ./note { Note, joined }
import ./raffle { BadRaffle, Raffle, as_opened }
import ./request { Outcome, RecordedRequest, Request }
import ./reservoir { Attempt, Headroom, Reservoir }

pub type Entry =
  | fed(Digits)
  | drew(Draw)
  | opened(Size, RecordedRequest)  // A raffle's number and its entrants.
  | noted(Note)

// Every attempt but the last was rejected. If the last was too, the user was asked for more.
pub data Draw { request: RecordedRequest, attempts: List<Attempt>, place: Frozen<Place>? = none }

// If a draw is for a place, what was asked is the raffle's entrants, and its tickets are those of
// the entrants who were left. Their weights were divided by `factor`.
pub data Place { raffle: Size, rank: Size, tickets: Integer, factor: Integer }

// Draws the next place of the raffle that has this number.
pub fn Draw.of_place(number: Size, edit raffle: Raffle, edit reservoir: Reservoir) -> Draw
    fails BadRaffle {
  place = Place {
    raffle: number,
    rank: raffle.winners.size + 1,
    tickets: raffle.odds().tickets,
    factor: raffle.left.factor,
  }

  attempts = raffle.draw(edit reservoir)
  Draw { request: raffle.entrants, attempts, place: Frozen.of(place) }
}

pub fn Draw.tickets(self) -> read Integer {
  if @place is some(place) { place.tickets } else { @request.odds.tickets }
}

pub fn Draw.outcome(self) -> Outcome? {
  last = try @attempts.last()
  @request.outcome_of(try last.cut.winner)
}

// The claims are written in terms of these definitions.

pub data Standing { reservoir: Reservoir, raffles: List<Raffle> }

// Does all of a history again, from a new pool. It's none if any entry goes another way.
pub spec fn standing_after(history: [Entry], headroom: Headroom) -> Standing? {
  last = history.last() else return Standing { reservoir: Reservoir.new(headroom), raffles: [] }
  redone(try standing_after(history[..history.size - 1], headroom), last)
}

// This is ordinary code, so that it can make the real calls. Only claims use it.
pub fn redone(before: Standing, entry: Entry) -> Standing? {
  var after = copy before
  match entry {
    :fed(digits) => after.reservoir.feed(digits)
    :drew(draw) => if draw.place is some(place) {
      edit raffle = after.raffles.get(place.raffle - 1) else return none
      again = Draw.of_place(place.raffle, edit raffle, edit after.reservoir) catch _ { return none }
      if again.attempts.is_empty() or again != draw { return none }
    } else {
      attempts = after.reservoir.draw(draw.request.odds)
      if attempts.is_empty() or attempts != draw.attempts { return none }
    }
    :opened(number, entrants) => {
      after.raffles.push(try as_opened(entrants))
      if number != after.raffles.size { return none }
    }
    :noted(_) => {}
  }

  after
}

// Whether it's a draw of this very request, and not a place in a raffle on it.
pub spec fn Draw.answers(self, request: Request) -> Bool {
  @request == request.recorded() and @place is none
}

pub spec fn results_in(history: [Entry]) -> [Outcome] {
  history.filter_map(entry => if entry is :drew(draw) { draw.outcome() } else { none })
}

pub spec fn notes_in(history: [Entry]) -> [List<u8>] {
  history.filter_map(entry => if entry is :noted(note) { joined(note.lines) } else { none })
}

// If a history can be done again, so can its start.
pub proof fn start_can_be_redone(history: [Entry], headroom: Headroom, count: Int) {
  require 0 <= count <= history.size, standing_after(history, headroom) is not none
  claim standing_after(history[..count], headroom) is not none

  if count < history.size {
    start_can_be_redone(history[..history.size - 1], headroom, count)
  }
}
