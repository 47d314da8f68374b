// Reads a transcript back. Only its headroom, digits, requests, raffles and notes are trusted. The
// rest is worked out again, and has to match.

part of draws

// Makes a transcript's draws again, and checks each line of its working. It returns the pool as it
// stood at the end, with its results, figures, raffles and notes, and ready for more draws. Blank
// lines and the kind and amount of white space within a line don't matter, except that a note's
// text keeps the spaces that it has here, apart from any that could end a line.
//
// Time and memory grow with the text's length times that of the longest number in its requests. So
// for a stranger's text, pass the most characters that such a number may have.
pub fn replay(text: Str, max_number_length: Size = system.default_decode_limit) -> Pool
    fails BadTranscript {
  spec given = without_blanks(text.lines())
  spec read = words_by_line(given)

  // A text with the words of any pool's transcript is accepted, if it's within the limit, and gives
  // back that very pool. Only its notes' spaces can differ, and only if the text's do.
  claim every original: Pool {
    if read == original.words() and original.fits(max_number_length) {
      succeeds
        and result.is_like(original)
        and if given == original.lines() or notes_in(original.history).is_empty() {
          identical(result, original)
        }
    }
  }

  // It accepts only what is, word for word, the transcript of the pool that it returns.
  claim if succeeds { read == result.words() }

  var reader = Reader { lines: text.lines(), at: 0, matched: proof_only([]) }
  var writer = transcript.Writer.new()
  prove every original: Pool {
    if read == original.words() { original.has_opening() }
  } by {
    original.opening_comes_first()
  }

  headroom = read_headroom(reader.peek().words().list()) else fail reader.error(:unreadable)
  transcript.opening(headroom, edit reader)

  var pool = Pool.new(headroom)
  loop {
    invariant reader.written() == wording.lines_so_far(pool.history, headroom)
    invariant writer.state() == wording.state_after(pool.history)

    // If the text is some pool's transcript, this pool keeps in step with that one.
    invariant every original: Pool {
      if read == original.words() and original.fits(max_number_length) {
        pool.is_on_the_way_to(original)
          and if given == original.lines() { pool.history.is_prefix_of(original.history) }
      }
    }

    prove every original: Pool {
      if read == original.words() and original.fits(max_number_length) {
        pool.has_next_lines_of(original)
      }
    } by {
      pool.next_lines_follow(original)
    }

    line = reader.peek()
    words = line.words().list()
    if words.first() == "end" { break }
    entry = if words.first() == "note" {
      added = reader.peek_note()
      prove every original: Pool {
        if read == original.words() and original.fits(max_number_length) {
          pool.is_next_of(:noted(added), original, given)
        }
      } by {
        pool.note_is_next(added, original, given)
      }

      pool.repeat_note(added)
    } else {
      pool.repeat(words, max_number_length) catch fault { fail reader.error(fault) }
    }

    writer.entry(entry, edit reader)
  }

  reader.put(writer.closing(pool.reservoir))
  if reader.skip_blank_lines() { fail reader.error(:text_after_end) }
  prove reader.written() == pool.lines()
  prove reader.lines[..reader.at] == reader.lines
  prove reader.expected() == words_by_line(reader.written())
  pool
}

// Does what a line that begins an entry says, and returns the entry that this made. It isn't for a
// note, whose words don't tell its spaces or its further lines.
fn Pool.repeat(edit self, words: [Str], limit: Size) -> Entry fails Fault {
  claim if succeeds { @history == old @history + [result] }
  claim @reservoir.headroom == old @reservoir.headroom
  claim every entry: Entry {
    if words == wording.heading_words(entry)
        and entry is not :noted(_)
        and (old self).could_make(entry)
        and entry_fits(entry, limit) {
      succeeds and result == entry
    }
  }

  match words {
    ["feed", "base", base, "digits", ..] => @feed(read_digits(base, words[4..]))
    ["open", "raffle", _, "on", ..] => {
      entrants = read_request(words[4..], limit)
      _ = @open_raffle(entrants) catch problem { fail :bad_raffle(problem) }
    }
    ["draw", "place", _, "of", "raffle", number] => {
      raffle = read_int(number)
      check_attempted(@try_place(raffle) catch problem { fail :bad_raffle(problem) })
    }
    ["draw", ..] => check_attempted(@try_draw(read_request(words[1..], limit)))
    else => fail :unreadable
  }

  @history[@history.size - 1]
}

// A transcript has a draw that was rejected and ran short, but not one that was never attempted.
fn check_attempted(ending: DrawEnding) fails Fault {
  if ending is :not_attempted { fail :pool_too_small }
}

fn Pool.repeat_note(edit self, take added: Note) -> Entry {
  claim result == :noted(old added) and @history == old @history + [result]
  claim @reservoir == old @reservoir

  @history.push(:noted(added))
  :noted(added)
}

// The claims are written in terms of these definitions.

spec fn Pool.fits(self, limit: Int) -> Bool {
  every entry in @history { entry_fits(entry, limit) }
}
