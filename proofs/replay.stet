// Why a replay of any pool's transcript keeps in step with that pool.

part of draws

// Whether a replay has so far done just what the original pool did, apart from its notes' spaces.
spec fn Pool.is_on_the_way_to(self, original: Pool) -> Bool {
  @reservoir.headroom == original.reservoir.headroom
    and @history.size <= original.history.size
    and are_alike(@history, original.history[..@history.size])
}

// If the lines are just as the original wrote them, even the notes' spaces are the same.
spec fn Pool.is_in_step_with(self, original: Pool, given: [List<u8>]) -> Bool {
  @is_on_the_way_to(original)
    and if given == original.lines() { @history.is_prefix_of(original.history) }
}

spec fn Pool.has_opening(self) -> Bool {
  words_by_line(wording.opening_lines(@reservoir.headroom)).is_prefix_of(@words())
    and @words()[0] == ["headroom", "{@reservoir.headroom}"]
}

proof fn opening_comes_first() {
  claim every pool: Pool { pool.has_opening() } by {
    wording.entries_are_in_order(pool.history, pool.reservoir.headroom, 0)
    wording.opening_splits(pool.reservoir.headroom)
  }
}

// Whichever pool wrote these lines, a replay that has kept in step with it can take the next step.
proof fn Pool.can_stay_in_step(self, given: [List<u8>]) {
  spec start = wording.lines_so_far(@history, @reservoir.headroom).size

  claim every original: Pool {
    if @is_on_the_way_to(original) { @has_next_lines_of(original) }
  } by {
    @next_lines_follow(original)
  }

  claim every original: Pool, added: Note {
    if @is_on_the_way_to(original)
        and words_by_line(given) == original.words()
        and original.history.get(@history.size) is some(:noted(_))
        and start <= given.size
        and added.is_read_from(given[start..]) {
      @is_next_of(:noted(added), original, given)
    }
  } by {
    @note_is_next(added, original, given)
  }
}

// Whether the original's transcript goes on with an entry that this pool can make, or else ends
// because the two pools are alike.
spec fn Pool.has_next_lines_of(self, original: Pool) -> Bool {
  so_far = wording.lines_so_far(@history, @reservoir.headroom)
  words = original.words().get(so_far.size) else return false
  entry = original.history.get(@history.size)
    else return @is_like(original)
      and (if notes_in(original.history).is_empty() { identical(self, original) })
      and words.size > 0
      and words[0] == "end"
      and @words() == original.words()

  words == wording.heading_words(entry)
    and words[0] != "end"
    and (words[0] == "note") == (entry is :noted(_))
    and @could_make(entry)
    and @could_write(entry, original)
}

spec fn Pool.could_write(self, entry: Entry, original: Pool) -> Bool {
  so_far = wording.lines_so_far(@history, @reservoir.headroom)
  words_by_line(so_far + wording.entry_lines(wording.state_after(@history), entry))
    .is_prefix_of(original.words())
}

proof fn Pool.next_lines_follow(self, original: Pool) {
  require @is_on_the_way_to(original)
  claim @has_next_lines_of(original)

  alike_histories_agree(@history, original.history[..@history.size], @reservoir.headroom)
  if original.history.get(@history.size) is some(entry) {
    history.start_can_be_redone(original.history, @reservoir.headroom, @history.size + 1)
    original.entry_is_written(@history.size)
    prove @could_make(entry)
    prove @could_write(entry, original)
  } else {
    prove original.history[..@history.size] == original.history
    wording.closing_splits(wording.state_after(@history), @reservoir)
  }
}

// The lines of the opening and of the first `count` entries.
spec fn Pool.lines_before(self, count: Int) -> [List<u8>] {
  require 0 <= count <= @history.size

  wording.lines_so_far(@history[..count], @reservoir.headroom)
}

proof fn Pool.entry_is_written(self, at: Int) {
  require 0 <= at < @history.size

  spec next = wording.entry_lines(wording.state_after(@history[..at]), @history[at])

  claim @lines_before(at + 1) == @lines_before(at) + next
  claim @lines_before(at + 1).is_prefix_of(@lines())
  claim @words().get(@lines_before(at).size) == some(wording.heading_words(@history[at]))

  wording.entries_are_in_order(@history, @reservoir.headroom, at + 1)
  wording.heading_splits(@history[at])

  // The entry's lines come next, and its heading is the first of them.
  prove next.size > 0 and next[0] == wording.heading(@history[at])
}

// Whether a replay that reads these lines, and makes this entry, keeps in step with the original.
spec fn Pool.is_next_of(self, entry: Entry, original: Pool, given: [List<u8>]) -> Bool {
  next = original.history.get(@history.size) else return false
  is_alike(entry, next)
    and @could_write(entry, original)
    and if given == original.lines() { entry == next }
}

proof fn Pool.note_is_next(self, added: Note, original: Pool, given: [List<u8>]) {
  spec start = wording.lines_so_far(@history, @reservoir.headroom).size

  require @is_on_the_way_to(original), words_by_line(given) == original.words()
  require original.history.get(@history.size) is some(:noted(_))
  require start <= given.size, added.is_read_from(given[start..])

  claim @is_next_of(:noted(added), original, given)

  :noted(next) = original.history[@history.size] else return
  alike_histories_agree(@history, original.history[..@history.size], @reservoir.headroom)

  // Both transcripts have the same number of lines so far, so the note begins at `start` in each.
  prove start == original.lines_before(@history.size).size
  original.entry_is_written(@history.size)
  original.no_entry_continues(@history.size + 1)
  note_is_read_whole(added, next, given[start..], original.lines()[start..])
  prove @could_write(:noted(next), original) by { @next_lines_follow(original) }
}

// Neither an entry's first line nor the last line can be taken for part of a note before it.
proof fn Pool.no_entry_continues(self, at: Int) {
  require 0 <= at <= @history.size
  claim @words().get(@lines_before(at).size) is some(words) and not continues(words)

  if at < @history.size {
    @entry_is_written(at)
  } else {
    wording.closing_splits(wording.state_after(@history), @reservoir)
  }
}

proof fn note_is_read_whole(added: Note, original: Note, given: [List<u8>], written: [List<u8>]) {
  spec count = original.lines.size

  require added.is_read_from(given), words_by_line(given) == words_by_line(written)
  require wording.note_lines(original.lines).is_prefix_of(written)
  require count < written.size, not continues(words_in(written[count]))

  claim is_alike(:noted(added), :noted(original))
  claim if given == written { added == original }

  prove every at in 0..given.size { words_in(given[at]) == words_in(written[at]) }

  // If either were longer, one line would both continue a note and follow its end.
  if added.lines.size < count { wording.note_line_splits(original.lines[added.lines.size]) }
  prove added.lines.size == count
  prove every at in 0..count { lines.are_safe_to_show(words_in(written[at])) } by {
    wording.note_line_is_safe(original.lines[at])
  }
}

proof fn alike_histories_agree(a: [Entry], b: [Entry], headroom: Headroom) {
  require are_alike(a, b)
  claim standing_after(a, headroom) == standing_after(b, headroom)
  claim identical(cache_after(a), cache_after(b)) and results_in(a) == results_in(b)
  claim identical(tally_of(a), tally_of(b))
  claim wording.state_after(a) == wording.state_after(b)
  claim words_by_line(wording.lines_so_far(a, headroom))
    == words_by_line(wording.lines_so_far(b, headroom))
  claim if notes_in(b).is_empty() { a == b }

  if not a.is_empty() {
    last = a.size - 1
    prove is_alike(a[last], b[last])
    alike_histories_agree(a[..last], b[..last], headroom)
    prove a == a[..last] + [a[last]] and b == b[..last] + [b[last]]
  }
}

// An action can only go one way.
proof fn Pool.makes_one_entry(self, action: Action, entry: Entry) {
  claim every other: Entry {
    if action.is_cause_of(entry)
        and action.is_cause_of(other)
        and @could_make(entry)
        and @could_make(other) {
      other == entry
    }
  }
}

spec fn Pool.could_make(self, entry: Entry) -> Bool {
  opaque
  standing_after(@history + [entry], @reservoir.headroom) is not none
}
