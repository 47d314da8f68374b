// Reads a transcript back. Only its headroom, digits, requests, raffles and notes are trusted. The
// rest is worked out again, and has to match.
//
// For each entry, the reader says what the user did, and a new pool does that again. The writer
// then puts that pool's lines to the reader, which refuses the first one whose words differ.

part of draws

// Makes a transcript's draws again, and checks each line of its working. It returns the pool as it
// stood at the end, with its results, figures, raffles and notes, and ready for more draws. Blank
// lines and the kind and amount of white space within a line don't matter.
//
// A note keeps the spaces that it has in this text, except that one which could end a line becomes
// an ordinary space. A note's line that has any other control character is refused.
//
// Time and memory grow with the text's length times that of the longest number in its requests. So
// for a stranger's text, pass the most characters that such a number may have.
pub fn replay(text: Str, max_number_length: Size = system.default_decode_limit) -> Pool
    fails BadTranscript {
  spec given = without_blanks(text.lines())

  // A text with the words of any pool's transcript is accepted, if it's within the limit, and gives
  // back that very pool. Only its notes' spaces can differ, and only if the text's do.
  claim every original: Pool {
    if original.is_source_of(given, max_number_length) {
      succeeds
        and result.is_like(original)
        and if given == original.lines() or notes_in(original.history).is_empty() {
          identical(result, original)
        }
    }
  }

  // It accepts only what is, word for word, the transcript of the pool that it returns.
  claim if succeeds { words_by_line(given) == result.words() }

  proof opening_comes_first()
  var reader = Reader.new(text), writer = transcript.Writer.new()
  headroom = reader.peek_headroom()
  transcript.opening(headroom, edit reader)

  var pool = Pool.new(headroom)
  loop {
    invariant reader.written() == wording.lines_so_far(pool.history, headroom)
    invariant writer.state() == wording.state_after(pool.history)
    invariant every original: Pool {
      if original.is_source_of(given, max_number_length) { pool.is_in_step_with(original, given) }
    }

    proof pool.can_stay_in_step(given)
    action = reader.peek_action(max_number_length) else break
    pool.repeat(action) catch fault { fail reader.error(fault) }
    writer.entry(pool.history[pool.history.size - 1], edit reader)
  }

  reader.end_with(writer.closing(pool.reservoir))
  pool
}

// Does what the user did, which adds one entry to the history.
fn Pool.repeat(edit self, take action: Action) fails Fault {
  claim @reservoir.headroom == old @reservoir.headroom
  claim if succeeds {
    @history.last() is some(added)
      and @history == old @history + [added]
      and (old action).is_cause_of(added)
  }

  claim every entry: Entry {
    if (old action).is_cause_of(entry) and (entry is :noted(_) or (old self).could_make(entry)) {
      succeeds and @history == old @history + [entry]
    }
  } by {
    (old self).makes_one_entry(old action, entry)
  }

  match take action {
    :feed(digits) => @feed(digits)
    :draw(request) => check_attempted(@try_draw(request))
    :open_raffle(entrants) => _ = @open_raffle(entrants) catch problem { fail :bad_raffle(problem) }
    :draw_place(number) =>
      check_attempted(@try_place(number) catch problem { fail :bad_raffle(problem) })
    :add_note(added) => @history.push(:noted(added))
  }
}

// A transcript has a draw that was rejected and ran short, but not one that was never attempted.
fn check_attempted(ending: DrawEnding) fails Fault {
  if ending is :not_attempted { fail :pool_too_small }
}

// The claims are written in terms of these definitions.

// The lines have the words of this pool's transcript, and its numbers are within the limit.
spec fn Pool.is_source_of(self, given: [List<u8>], limit: Int) -> Bool {
  words_by_line(given) == @words() and every entry in @history { entry_fits(entry, limit) }
}
