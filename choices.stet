// Lets a history keep just one copy of a choice's weights, however often it's asked for.

import ./history { Entry }
import ./request { Request }

// The first choice that was drawn with each hash. A range or a flip has no list, so it isn't here.
pub type Choices { by_hash: Map<u64, Request> }

pub fn Choices.new() -> Choices { Choices { by_hash: Map() } }

// Returns an equal request, which shares its memory with any such choice that came before.
pub fn Choices.share(edit self, request: Request) -> Request {
  claim result == request

  packed = request.packed else return request
  first = @by_hash.get_or_insert(packed.hash, request)

  // A list that only has the same hash as another goes unshared, so forged ones can't slow a
  // replay.
  if first.is_same_choice(request) { first } else { request }
}

// The claims are written in terms of these definitions.

pub spec fn choices_in(history: [Entry]) -> Choices? {
  last = history.last() else return Choices.new()
  earlier = try choices_in(history[..history.size - 1])
  match last {
    :fed(_) => earlier
    :drew(draw) => if draw.place is none { earlier.after_sharing(draw.request) } else { earlier }
    :opened(_, entrants) => earlier.after_sharing(entrants)
  }
}

// This is ordinary code, so that it can make the real call. Only claims use it.
fn Choices.after_sharing(self, request: Request) -> Choices? {
  var after = copy self
  _ = after.share(request)
  after
}
