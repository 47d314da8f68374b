test "a choice isn't mistaken for another that has its hash" {
  (first, second) = (Request.choice([1, 2]), Request.choice(each([2, 4], [2, 1])))
  packed = second.packed else panic("a choice has packed weights")
  var choices = Choices { by_hash: Map.of_pairs([(packed.hash, Choice { request: first })]) }
  expect choices.share(second) == second.recorded()
}

test "choices that are nearly alike are each kept, and just once" {
  var choices = Choices.new()
  for turn in 0..2000 {
    _ = choices.share(Request.choice("{turn % 1000 + 1}".bytes.map(digit => Int(digit - '0'))))
  }

  expect choices.by_hash.size == 1000
}

test "a raffle isn't opened on another list that has its hash" {
  (first, second) = (Request.choice([1, 2]), Request.choice(each([2, 4], [2, 1])))
  packed = second.packed else panic("a choice has packed weights")
  known = Choice { request: first, raffle: Frozen.of(Raffle.new(first.recorded())) }
  var choices = Choices { by_hash: Map.of_pairs([(packed.hash, known)]) }
  expect choices.new_raffle(second) == Raffle.new(second.recorded())
}
