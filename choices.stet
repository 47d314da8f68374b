// Lets a history keep just one copy of a choice's weights, however often it's asked for.

import ./history { Entry }
import ./raffle { BadRaffle, Raffle, as_opened }
import ./request { RecordedRequest, Request }

// The first choice that came with each hash. A range or a flip has no list, so it isn't here.
pub type Choices { by_hash: Map<u64, Choice> }

// If a raffle has been opened on it, `raffle` is that one as it was then.
type Choice { request: Request, raffle: Frozen<Raffle>? = none }
  claim if @raffle is some(opened) { as_opened(@request.recorded()) == some(opened.value) }

pub fn Choices.new() -> Choices { Choices { by_hash: Map() } }

// Returns what a request asks, sharing its memory with any such choice that came before.
pub fn Choices.share(edit self, request: Request) -> RecordedRequest {
  claim result == request.recorded()

  packed = request.packed else return request.recorded()
  edit first = @by_hash.get_or_insert(packed.hash, Choice { request })

  // A list that only has the same hash as another goes unshared, so forged ones can't slow a
  // replay.
  if first.request.recognize(request) { first.request.recorded() } else { request.recorded() }
}

// Returns a new raffle, which shares its memory with any that was opened on the same choice.
pub fn Choices.new_raffle(edit self, entrants: Request) -> Raffle fails BadRaffle {
  claim fails == (entrants.question is :flip(_, _))
  claim if fails { identical(self, old self) }
  claim if succeeds { as_opened(entrants.recorded()) == some(result) }

  packed = entrants.packed else return Raffle.new(entrants.recorded())
  edit first = @by_hash.get_or_insert(packed.hash, Choice { request: entrants })
  if not first.request.recognize(entrants) { return Raffle.new(entrants.recorded()) }
  opened = first.raffle else Frozen.of(Raffle.new(first.request.recorded()))
  first.raffle = opened
  opened.value
}

// The claims are written in terms of these definitions.

pub spec fn choices_in(history: [Entry]) -> Choices? {
  last = history.last() else return Choices.new()
  earlier = try choices_in(history[..history.size - 1])
  match last {
    :fed(_) | :noted(_) => earlier
    :drew(draw) => if draw.place is none { earlier.after_sharing(draw.request) } else { earlier }
    :opened(_, entrants) => earlier.after_opening(entrants)
  }
}

// These are ordinary code, so that they can make the real calls. Only claims use them.

fn Choices.after_sharing(self, recorded: RecordedRequest) -> Choices? {
  var after = copy self
  _ = after.share(recorded.restored())
  after
}

fn Choices.after_opening(self, entrants: RecordedRequest) -> Choices? {
  var after = copy self
  _ = after.new_raffle(entrants.restored()) catch _ { return none }
  after
}
