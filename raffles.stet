// A pool's raffles, which pick several different winners from the same entrants.

part of draws

// Opens a raffle, and returns its number, which counts from 1. Its entrants are a choice's options
// or a range's numbers, and are fixed from now on. This takes no digits.
pub fn Pool.open_raffle(edit self, entrants: Request) -> Size fails BadRaffle {
  if entrants.question is :flip(_, _) { fail :flip_has_no_entrants }
  shared = @choices.share(entrants)
  @raffles.push(Raffle.new(shared))
  @history.push(:opened(@raffles.size, shared))
  @raffles.size
}

// Returns how many raffles have been opened, which is also the number of the latest.
pub fn Pool.raffle_count(self) -> Size { @raffles.size }

// Returns the range or the choice that a raffle was opened on.
pub fn Pool.entrants(self, number: Int) -> Question fails BadRaffle {
  @raffles[@raffle_index(number)].entrants.question
}

fn Pool.raffle_index(self, number: Int) -> Size fails BadRaffle {
  if not 1 <= number <= @raffles.size { fail :unknown_raffle(number) }
  number - 1
}
