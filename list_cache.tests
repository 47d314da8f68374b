fn packed_of(choice: Request) -> Frozen<PackedWeights> {
  choice.packed else panic("a choice has packed weights")
}

// Returns a cache that has one choice and its raffle, filed under another's hash.
fn colliding(held: Request, other: Request) -> ListCache {
  raffle = Frozen.of(Raffle.new(held.recorded()))
  cached = CachedList { request: held.recorded(), packed: packed_of(held), raffle }
  ListCache { by_hash: Map.of_pairs([(packed_of(other).hash, cached)]) }
}

test "a choice isn't mistaken for another that has its hash" {
  (first, second) = (Request.choice([1, 2]), Request.choice(each([2, 4], [2, 1])))
  var cache = colliding(first, second)
  expect cache.share(second) == second.recorded()
}

test "choices that are nearly alike are each kept, and just once" {
  var cache = ListCache.new()
  for turn in 0..2000 {
    _ = cache.share(Request.choice("{turn % 1000 + 1}".bytes.map(digit => Int(digit - '0'))))
  }

  expect cache.by_hash.size == 1000
}

test "a raffle isn't opened on another list that has its hash" {
  (first, second) = (Request.choice([1, 2]), Request.choice(each([2, 4], [2, 1])))
  var cache = colliding(first, second)
  expect cache.new_raffle(second) == Raffle.new(second.recorded())
}
