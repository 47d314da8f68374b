// Lets a history keep just one copy of a choice's weights, however often it's asked for.

import ./history { Entry }
import ./raffle { BadRaffle, Raffle, as_opened }
import ./request { Request }

// The first choice that was drawn with each hash, and the first raffle as it was when it opened. A
// range or a flip has no list, so it isn't here.
pub type Choices { by_hash: Map<u64, Request>, raffles: Map<u64, Raffle> = Map() }
  claim every _, raffle in @raffles { as_opened(raffle.entrants) == some(raffle) }

pub fn Choices.new() -> Choices { Choices { by_hash: Map() } }

// Returns an equal request, which shares its memory with any such choice that came before.
pub fn Choices.share(edit self, request: Request) -> Request {
  claim result == request

  packed = request.packed else return request
  first = @by_hash.get_or_insert(packed.hash, request)

  // A list that only has the same hash as another goes unshared, so forged ones can't slow a
  // replay.
  if first.is_same_choice(request) { first } else { request }
}

// Returns a new raffle, which shares its memory with any that was opened on the same choice.
pub fn Choices.new_raffle(edit self, entrants: Request) -> Raffle fails BadRaffle {
  claim fails == (entrants.question is :flip(_, _))
  claim if fails { identical(self, old self) }
  claim if succeeds { as_opened(entrants) == some(result) }

  packed = entrants.packed else return Raffle.new(entrants)
  if not @raffles.has(packed.hash) { @raffles[packed.hash] = Raffle.new(@share(entrants)) }
  first = @raffles[packed.hash]
  if first.entrants.is_same_choice(entrants) { first } else { Raffle.new(entrants) }
}

// The claims are written in terms of these definitions.

pub spec fn choices_in(history: [Entry]) -> Choices? {
  last = history.last() else return Choices.new()
  earlier = try choices_in(history[..history.size - 1])
  match last {
    :fed(_) | :noted(_) => earlier
    :drew(draw) => if draw.place is none { earlier.after_sharing(draw.request) } else { earlier }
    :opened(_, entrants) => earlier.after_opening(entrants)
  }
}

// These are ordinary code, so that they can make the real calls. Only claims use them.

fn Choices.after_sharing(self, request: Request) -> Choices? {
  var after = copy self
  _ = after.share(request)
  after
}

fn Choices.after_opening(self, entrants: Request) -> Choices? {
  var after = copy self
  _ = after.new_raffle(entrants) catch _ { return none }
  after
}
