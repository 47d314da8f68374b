// The calls that open, draw and read a pool's raffles. One raffle's own rules are in raffle.stet.

part of draws

// Opens a raffle, and returns its number, which counts from 1. Its entrants are a choice's options
// or a range's numbers, and are fixed from now on. This takes no digits.
pub fn Pool.open_raffle(edit self, entrants: Request) -> Size fails BadRaffle {
  claim fails == (entrants.question is :flip(_, _))
  claim if fails { identical(self, old self) }
  claim if succeeds {
    result == (old @raffles).size + 1
      and @raffles == old @raffles + [Raffle.new(entrants.recorded())]
      and @history == old @history + [:opened(result, entrants.recorded())]
      and @reservoir == old @reservoir
  }

  opened = @cache.new_raffle(entrants)
  @history.push(:opened(@raffles.size + 1, opened.entrants))
  @raffles.push(opened)
  @raffles.size
}

// Returns the winners of a raffle's first `count` places, in order, and draws those that haven't
// been drawn yet. So one more place is an alternate, and all of them are a shuffle. If the pool
// runs short, the places so far stand. Feed it, and make the same call again.
pub fn Pool.draw_places(edit self, number: Int, count: Int) -> List<Outcome>
    fails BadRaffle | NeedMore {
  spec drawn = (old self).winners_of(number).size

  claim (fails BadRaffle(_)) == not (old self).has_places(number, count)
  claim if fails BadRaffle(_) or count <= drawn { identical(self, old self) }
  claim @has_only_drawn_places(old self, number)
  claim if succeeds {
    @winners_of(number).size == max(drawn, count) and result == @winners_of(number)[..count]
  }

  claim if fails NeedMore(need) {
    @winners_of(number).size < count and @lacks_for_place(number, need)
  }

  at = @raffle_index(number)
  @raffles[at].check_count(count)
  while @raffles[at].winners.size < count {
    invariant @has_only_drawn_places(old self, number)
    invariant @winners_of(number).size <= max(drawn, count)
    invariant if count <= drawn { identical(self, old self) }

    if @try_place(number) is not :won(_) { fail @need_for(@raffles[at].odds()) }
  }

  copy @raffles[at].winners[..count]
}

fn Pool.try_place(edit self, number: Int) -> DrawEnding fails BadRaffle {
  spec drawn = (old self).winners_of(number).size

  claim fails == not (old self).has_places(number, drawn + 1)
  claim if fails { identical(self, old self) } else { @has_tried_next_place(old self, number) }
  claim @has_only_drawn_places(old self, number)
  claim @winners_of(number).size == drawn + if succeeds and result is :won(_) { 1 } else { 0 }
  claim if succeeds and result is not :won(_) {
    @raffles[number - 1].next_odds() is some(odds)
      and @reservoir.whole_size() < odds.tickets.value()
  }

  at = @raffle_index(number)
  draw = Draw.of_place(at + 1, edit @raffles[at], edit @reservoir)
  if draw.attempts.is_empty() { return :not_attempted }

  // These steps keep the search short, which matters since a caller's release may repeat it.
  prove @raffles[at].winners
    == (old @raffles)[at].winners + if draw.outcome() is some(winner) { [winner] } else { [] }
  prove results_in(@history + [:drew(draw)]) == results_in(@history) + @raffles[at].winners[drawn..]

  record_draw(draw, edit @history, edit @tally)
}

// Returns how many more digits of this base would give a raffle's next place its full headroom.
pub fn Pool.digits_wanted_for_place(self, number: Int, base: Base) -> Int fails BadRaffle {
  claim succeeds == @has_places(number, @winners_of(number).size + 1)
  claim if succeeds {
    @raffles[number - 1].next_odds() is some(odds) and @is_fewest_wanted(result, base, odds)
  }

  @digits_wanted_at(@raffles[@raffle_index(number)].odds(), base)
}

// Returns the winners of the places that have been drawn, in order.
pub fn Pool.winners(self, number: Int) -> List<Outcome> fails BadRaffle {
  claim succeeds == @has_places(number, 0)
  claim if succeeds { result == @winners_of(number) }

  @raffles[@raffle_index(number)].winners
}

// Returns how many raffles have been opened, which is also the number of the latest.
pub fn Pool.raffle_count(self) -> Size { @raffles.size }

// Returns the range or the choice that a raffle was opened on.
pub fn Pool.entrants(self, number: Int) -> Question fails BadRaffle {
  claim succeeds == @has_places(number, 0)
  claim if succeeds { result == @raffles[number - 1].entrants.question.value }

  @raffles[@raffle_index(number)].entrants.question
}

fn Pool.raffle_index(self, number: Int) -> Size fails BadRaffle {
  if not 1 <= number <= @raffles.size { fail :unknown_raffle(number) }
  number - 1
}

// The claims are written in terms of these definitions.

// Whether there's such a raffle, and it has this many places, drawn or not.
spec fn Pool.has_places(self, number: Int, count: Int) -> Bool {
  1 <= number <= @raffles.size
    and 0 <= count <= raffle.places_in(@raffles[number - 1].entrants.question)
}

spec fn Pool.winners_of(self, number: Int) -> [Outcome] {
  if 1 <= number <= @raffles.size { @raffles[number - 1].winners } else { [] }
}

spec fn Pool.keeps_places_of(self, before: Pool) -> Bool {
  before.raffles.size <= @raffles.size and every at, earlier in before.raffles {
    @raffles[at].entrants == earlier.entrants and earlier.winners.is_prefix_of(@raffles[at].winners)
  }
}

// All that has happened since `before` is draws of this raffle's places. Each winner is one result.
spec fn Pool.has_only_drawn_places(self, before: Pool, number: Int) -> Bool {
  @keeps_places_of(before)
    and @raffles.size == before.raffles.size
    and (every at, earlier in before.raffles { at == number - 1 or @raffles[at] == earlier })
    and @reservoir.headroom == before.reservoir.headroom
    and before.history.is_prefix_of(@history)
    and (every entry in @history[before.history.size..] {
      entry is :drew(draw) and draw.place is some(place) and place.raffle == number
    })
    and results_in(@history)
      == results_in(before.history) + @winners_of(number)[before.winners_of(number).size..]
}

// Either the place was too large to attempt, and nothing changed, or it had one recorded draw.
spec fn Pool.has_tried_next_place(self, before: Pool, number: Int) -> Bool {
  earlier = before.raffles.get(number - 1) else return false
  later = @raffles.get(number - 1) else return false
  odds = earlier.next_odds() else return false
  if before.reservoir.whole_size() < odds.tickets.value() { return identical(self, before) }

  @history.last() is some(:drew(draw))
    and @history[..@history.size - 1] == before.history
    and draw.place is some(place)
    and place.raffle == number
    and place.rank == earlier.winners.size + 1
    and place.tickets == odds.tickets
    and later.is_after_drawing(earlier, draw.attempts, before.reservoir, @reservoir)
}

spec fn Pool.lacks_for_place(self, number: Int, need: NeedMore) -> Bool {
  1 <= number <= @raffles.size
    and @raffles[number - 1].next_odds() is some(odds)
    and need.size.value() == @reservoir.whole_size()
    and need.needed == odds.tickets
}
