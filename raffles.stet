// A pool's raffles, which pick several different winners from the same entrants.

part of draws

// Opens a raffle, and returns its number, which counts from 1. Its entrants are a choice's options
// or a range's numbers, and are fixed from now on. This takes no digits.
pub fn Pool.open_raffle(edit self, entrants: Request) -> Size fails BadRaffle {
  opened = @choices.new_raffle(entrants)
  @history.push(:opened(@raffles.size + 1, opened.entrants))
  @raffles.push(opened)
  @raffles.size
}

// Returns the winners of a raffle's first `count` places, in order, and draws those that haven't
// been drawn yet. So one more place is an alternate, and all of them are a shuffle. If the pool
// runs short, the places so far stand. Feed it, and make the same call again.
pub fn Pool.draw_places(edit self, number: Int, count: Int) -> List<Outcome>
    fails BadRaffle | NeedMore {
  at = @raffle_index(number)
  @raffles[at].check_count(count)
  while @raffles[at].winners.size < count { @draw_place(number) }
  copy @raffles[at].winners[..count]
}

fn Pool.draw_place(edit self, number: Int) fails BadRaffle | NeedMore {
  at = @raffle_index(number)
  draw = Draw.of_place(at + 1, edit @raffles[at], edit @reservoir)
  has_winner = draw.outcome() is not none
  if not draw.attempts.is_empty() { @history.push(:drew(draw)) }
  if not has_winner { fail @need_for(@raffles[at].odds()) }
}

// Returns how many more digits of this base would give a raffle's next place its full headroom.
pub fn Pool.digits_wanted_for_place(self, number: Int, base: Base) -> Int fails BadRaffle {
  @digits_wanted_at(@raffles[@raffle_index(number)].odds(), base)
}

// Returns the winners of the places that have been drawn, in order.
pub fn Pool.winners(self, number: Int) -> List<Outcome> fails BadRaffle {
  @raffles[@raffle_index(number)].winners
}

// Returns how many raffles have been opened, which is also the number of the latest.
pub fn Pool.raffle_count(self) -> Size { @raffles.size }

// Returns the range or the choice that a raffle was opened on.
pub fn Pool.entrants(self, number: Int) -> Question fails BadRaffle {
  @raffles[@raffle_index(number)].entrants.question
}

fn Pool.raffle_index(self, number: Int) -> Size fails BadRaffle {
  if not 1 <= number <= @raffles.size { fail :unknown_raffle(number) }
  number - 1
}
