// Lets a pool keep just one copy of a list of weights, however often it's drawn from, and of the
// raffle that it starts as, however many are opened on it.

import ./history { Entry }
import ./packed { PackedWeights, packing_is_one_to_one }
import ./raffle { BadRaffle, Raffle, as_opened }
import ./request { RecordedRequest, Request }

// The first list that came with each hash.
pub type ListCache { by_hash: Map<u64, CachedList> }

type CachedList {
  request: RecordedRequest,
  packed: Frozen<PackedWeights>,
  raffle: Frozen<Raffle>? = none,  // If one has been opened on the list, this is how it started.
}
  claim @request.restored().packed == some(@packed)
  claim @request.question is :choice(weights) and @packed.holds(weights)
  claim if @raffle is some(opened) { as_opened(@request) == some(opened.value) }

pub fn ListCache.new() -> ListCache { ListCache { by_hash: Map() } }

// Returns what to record of a request, which shares its memory with any earlier one for its list.
pub fn ListCache.share(edit self, request: Request) -> RecordedRequest {
  claim result == request.recorded()

  cached = @find_or_add(request) else return request.recorded()
  cached.request
}

// Returns a new raffle, which shares its memory with any that was opened on the same list.
pub fn ListCache.new_raffle(edit self, entrants: Request) -> Raffle fails BadRaffle {
  claim fails == (entrants.question is :flip(_, _))
  claim if fails { identical(self, old self) }
  claim if succeeds { as_opened(entrants.recorded()) == some(result) }

  edit cached = @find_or_add(entrants) else return Raffle.new(entrants.recorded())
  opened = cached.raffle else Frozen.of(Raffle.new(cached.request))
  cached.raffle = opened
  opened.value
}

// Returns none for a range or a flip, which has no list. A list that only has the same hash as
// another isn't cached either, so that forged ones can't slow a replay.
fn ListCache.find_or_add(edit self, request: Request) -> edit CachedList? {
  packed = try request.packed
  edit cached =
    @by_hash.get_or_insert(packed.hash, CachedList { request: request.recorded(), packed })
  if not cached.is_for(request) { return none }

  // These are equal already. Holding this very copy means that the request's next lookup won't
  // have to read them.
  cached.packed = packed
  cached
}

fn CachedList.is_for(self, request: Request) -> Bool {
  claim result == (@request == request.recorded())

  proof if @request.question is :choice(a) and request.question is :choice(b) {
    packing_is_one_to_one(a, b)
  }

  request.packed is some(packed) and packed == @packed
}

// The claims are written in terms of these definitions.

pub spec fn cache_after(history: [Entry]) -> ListCache? {
  last = history.last() else return ListCache.new()
  earlier = try cache_after(history[..history.size - 1])
  match last {
    :fed(_) | :noted(_) => earlier
    :drew(draw) => if draw.place is none { earlier.after_sharing(draw.request) } else { earlier }
    :opened(_, entrants) => earlier.after_opening(entrants)
  }
}

// These are ordinary code, so that they can make the real calls. Only claims use them.

fn ListCache.after_sharing(self, request: RecordedRequest) -> ListCache? {
  var after = copy self
  _ = after.share(request.restored())
  after
}

fn ListCache.after_opening(self, entrants: RecordedRequest) -> ListCache? {
  var after = copy self
  _ = after.new_raffle(entrants.restored()) catch _ { return none }
  after
}
