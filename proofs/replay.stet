// Why a replay of any pool's transcript keeps in step with that pool.

part of draws

// Whether a replay has so far done just what the original pool did.
spec fn Pool.is_on_the_way_to(self, original: Pool) -> Bool {
  @reservoir.headroom == original.reservoir.headroom and @history.is_prefix_of(original.history)
}

spec fn Pool.has_opening(self) -> Bool {
  words_of(wording.opening_lines(@reservoir.headroom)).is_prefix_of(@words())
    and @words()[0] == ["headroom", "{@reservoir.headroom}"]
}

proof fn Pool.opening_comes_first(self) {
  claim @has_opening()

  wording.entries_are_in_order(@history, @reservoir.headroom, 0)
  wording.opening_splits(@reservoir.headroom)
}

// Whether the original's transcript goes on with an entry that this pool can make, or else ends
// because the two pools are the same.
spec fn Pool.has_next_lines_of(self, original: Pool) -> Bool {
  so_far = wording.lines_so_far(@history, @reservoir.headroom)
  words = original.words().get(so_far.size) else return false
  entry = original.history.get(@history.size)
    else return identical(self, original) and words.size > 0 and words[0] == "end"

  words == wording.heading_words(entry)
    and words[0] != "end"
    and @could_make(entry)
    and words_of(so_far + wording.entry_lines(wording.state_after(@history), entry))
      .is_prefix_of(original.words())
}

proof fn Pool.next_lines_follow(self, original: Pool) {
  require @is_on_the_way_to(original)
  claim @has_next_lines_of(original)

  if original.history.get(@history.size) is some(entry) {
    prove original.history[..@history.size + 1] == @history + [entry]
    wording.entries_are_in_order(original.history, @reservoir.headroom, @history.size + 1)
    history.start_can_be_redone(original.history, @reservoir.headroom, @history.size + 1)
    wording.heading_splits(entry)

    // The entry's lines come next, and its heading is the first of them.
    spec so_far = wording.lines_so_far(@history, @reservoir.headroom)
    spec next = wording.entry_lines(wording.state_after(@history), entry)
    prove next.size > 0 and next[0] == wording.heading(entry)
    prove (so_far + next).is_prefix_of(original.lines())
    prove original.lines()[so_far.size] == wording.heading(entry)
  } else {
    wording.closing_splits(wording.state_after(@history), @reservoir)
  }
}

spec fn Pool.could_make(self, entry: Entry) -> Bool {
  opaque
  standing_after(@history + [entry], @reservoir.headroom) is not none
}
