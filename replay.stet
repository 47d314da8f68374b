// Reads a transcript back. Only its headroom, digits, requests, raffles and notes are trusted. The
// rest is worked out again, and has to match.

part of draws

// A line's number counts from 1.
pub data BadTranscript { line: Size, fault: Fault }

pub type Fault =
  | unreadable  // The line isn't the headroom, feed, raffle, draw, note or end that was due.
  | bad_digits(BadDigits)
  | bad_request(BadRequest)
  | bad_raffle(BadRaffle)
  | number_too_long(Size)  // This is the limit that it's over.
  | pool_too_small
  | differs(Text)  // This is what the line should say.
  | cut_short
  | text_after_end

BadTranscript is Shown {
  fn text(self) -> Text {
    reason = match @fault {
      :unreadable => "this can't be read"
      :bad_digits(problem) => "{problem}"
      :bad_request(problem) => "{problem}"
      :bad_raffle(problem) => "{problem}"
      :number_too_long(limit) => "a number is longer than max_number_length, which is {limit}"
      :pool_too_small => "too few digits have been fed to attempt this draw"
      :differs(expected) => "this should say \"{expected}\""
      :cut_short => "the transcript stops before its last line"
      :text_after_end => "the transcript has already ended"
    }

    "line {@line}: {reason}"
  }
}

// Makes a transcript's draws again, and checks each line of its working. It returns the pool as it
// stood at the end, with its results, figures, raffles and notes, and ready for more draws. Blank
// lines and the kind and amount of white space within a line don't matter, except that a note's
// text keeps the spaces that it has here, apart from any that could end a line.
//
// Time and memory grow with the text's length times that of the longest number in its requests. So
// for a stranger's text, pass the most characters that such a number may have.
pub fn replay(text: Str, max_number_length: Size = system.default_decode_limit) -> Pool
    fails BadTranscript {
  spec given = without_blanks(text.lines())
  spec read = words_by_line(given)

  // A text with the words of any pool's transcript is accepted, if it's within the limit, and gives
  // back that very pool. Only its notes' spaces can differ, and only if the text's do.
  claim every original: Pool {
    if read == original.words() and original.fits(max_number_length) {
      succeeds
        and result.is_like(original)
        and if given == original.lines() or notes_in(original.history).is_empty() {
          identical(result, original)
        }
    }
  }

  // It accepts only what is, word for word, the transcript of the pool that it returns.
  claim if succeeds { read == result.words() }

  var reader = Reader { lines: text.lines(), at: 0, matched: proof_only([]) }
  var writer = transcript.Writer.new()
  prove every original: Pool {
    if read == original.words() { original.has_opening() }
  } by {
    original.opening_comes_first()
  }

  headroom = read_headroom(reader.peek().words().list()) else fail reader.error(:unreadable)
  transcript.opening(headroom, edit reader)

  var pool = Pool.new(headroom)
  loop {
    invariant reader.written() == wording.lines_so_far(pool.history, headroom)
    invariant writer.state() == wording.state_after(pool.history)

    // If the text is some pool's transcript, this pool keeps in step with that one.
    invariant every original: Pool {
      if read == original.words() and original.fits(max_number_length) {
        pool.is_on_the_way_to(original)
          and if given == original.lines() { pool.history.is_prefix_of(original.history) }
      }
    }

    prove every original: Pool {
      if read == original.words() and original.fits(max_number_length) {
        pool.has_next_lines_of(original)
      }
    } by {
      pool.next_lines_follow(original)
    }

    line = reader.peek()
    words = line.words().list()
    if words.first() == "end" { break }
    entry = if words.first() == "note" {
      added = reader.peek_note()
      prove every original: Pool {
        if read == original.words() and original.fits(max_number_length) {
          pool.is_next_of(:noted(added), original, given)
        }
      } by {
        pool.note_is_next(added, original, given)
      }

      pool.repeat_note(added)
    } else {
      pool.repeat(words, max_number_length) catch fault { fail reader.error(fault) }
    }

    writer.entry(entry, edit reader)
  }

  reader.put(writer.closing(pool.reservoir))
  if reader.skip_blank_lines() { fail reader.error(:text_after_end) }
  prove reader.written() == pool.lines()
  prove reader.lines[..reader.at] == reader.lines
  prove reader.expected() == words_by_line(reader.written())
  pool
}

// Does what a line that begins an entry says, and returns the entry that this made. It isn't for a
// note, whose words don't tell its spaces or its further lines.
fn Pool.repeat(edit self, words: [Str], limit: Size) -> Entry fails Fault {
  claim if succeeds { @history == old @history + [result] }
  claim @reservoir.headroom == old @reservoir.headroom
  claim every entry: Entry {
    if words == wording.heading_words(entry)
        and entry is not :noted(_)
        and (old self).could_make(entry)
        and entry_fits(entry, limit) {
      succeeds and result == entry
    }
  }

  entries_before = @history.size
  match words {
    ["feed", "base", base, "digits", ..] => @feed(read_digits(base, words[4..]))
    ["open", "raffle", _, "on", ..] => {
      entrants = read_request(words[4..], limit)
      _ = @open_raffle(entrants) catch problem { fail :bad_raffle(problem) }
    }
    // A draw that was rejected and ran short has an entry too.
    ["draw", "place", _, "of", "raffle", number] => {
      raffle = read_int(number)
      @draw_place(raffle) catch failure {
        if failure is BadRaffle(problem) { fail :bad_raffle(problem) }
      }
    }
    ["draw", ..] => {
      request = read_request(words[1..], limit)
      _ = @draw(request) catch _ {}
    }
    else => fail :unreadable
  }

  @history.get(entries_before) else fail :pool_too_small
}

fn Pool.repeat_note(edit self, take added: Note) -> Entry {
  claim result == :noted(old added) and @history == old @history + [result]
  claim @reservoir == old @reservoir

  @history.push(:noted(added))
  :noted(added)
}

fn read_headroom(words: [Str]) -> Headroom? {
  claim every headroom: Headroom {
    if words == ["headroom", "{headroom}"] { result == some(headroom) }
  }

  ["headroom", number] = words else return none
  Headroom.of(try number.to_int())
}

fn read_digits(base: Str, values: [Str]) -> Digits fails Fault {
  claim every digits: Digits {
    if base == "{digits.base}" and values == wording.decimals(digits.values) {
      succeeds and result == digits
    }
  }

  Digits.of(read_int(base), values.map(value => read_int(value))) catch BadDigits(problem) {
    fail Fault.bad_digits(problem)
  }
}

fn read_request(words: [Str], limit: Size) -> Request fails Fault {
  claim every recorded: RecordedRequest {
    if words == wording.question_word_list(recorded.question)
        and question_fits(recorded.question, limit) {
      succeeds and result.recorded() == recorded
    }
  }

  question: Question = match words {
    ["range", low, "to", high] => :range(read_integer(low, limit), read_integer(high, limit))
    ["choice", ..] => :choice(words[1..].map(weight => read_integer(weight, limit)))
    ["flip", heads, "in", out_of] => :flip(read_integer(heads, limit), read_integer(out_of, limit))
    else => fail :unreadable
  }

  Request.of(question) catch problem { fail :bad_request(problem) }
}

fn read_int(word: Str) -> Int fails Fault {
  claim every number: Int {
    if word == "{number}" { succeeds and result == number }
  }

  word.to_int() else fail :unreadable
}

fn read_integer(word: Str, limit: Size) -> Integer fails Fault {
  claim every number: Integer {
    if word == "{number.value()}" and number_fits(number, limit) { succeeds and result == number }
  }

  if word.size > limit { fail :number_too_long(limit) }
  Integer.parse_decimal(word, max_digits: limit) else fail :unreadable
}

// The lines before `at` have been matched, word for word, with those that the writer put.
type Reader { lines: List<Str>, at: Size, matched: ProofOnly<List<List<u8>>> }
  claim @at <= @lines.size
    and words_by_line(without_blanks(@lines[..@at])) == words_by_line(@matched)

// Returns false if no other line is left.
fn Reader.skip_blank_lines(edit self) -> Bool {
  claim @lines == old @lines and @matched == old @matched
  claim result == (@at < @lines.size) and result == (@matched.size < @expected().size)
  claim if result {
    ordinarily_spaced(@lines[@at]).word_list() == @expected()[@matched.size]
      and not lines.is_blank(@lines[@at])
  }

  while @at < @lines.size and @lines[@at].is_blank() { @at += 1 }
  proof filter_join(@lines[..@at], @lines[@at..], line => not lines.is_blank(line))

  // Each line before this one is either blank or matched, so this one is the next that isn't blank.
  prove without_blanks(@lines[..@at]).size == @matched.size
  prove if @at < @lines.size { without_blanks(@lines)[@matched.size] == @lines[@at] }
  @at < @lines.size
}

// Returns the next line that has any words, with ordinary spaces between them. Lines are converted
// one at a time, so that a long text is never copied whole.
fn Reader.peek(edit self) -> Text fails BadTranscript {
  claim @lines == old @lines and @matched == old @matched
  claim succeeds == (@matched.size < @expected().size)
  claim if succeeds { result.word_list() == @expected()[@matched.size] }
  claim if succeeds {
    @at < @lines.size
      and result == ordinarily_spaced(@lines[@at])
      and not lines.is_blank(@lines[@at])
  }

  if not @skip_blank_lines() { fail @error(:cut_short) }
  with_ordinary_spaces(@lines[@at])
}

// Returns the note that begins on the line that `peek` gave.
fn Reader.peek_note(self) -> Note {
  proved require @at < @lines.size and not lines.is_blank(@lines[@at])
  proved require words_in(@lines[@at]).first() is some(word) and word == "note"
  claim @matched.size <= without_blanks(@lines).size
    and result.is_read_from(without_blanks(@lines)[@matched.size..])

  Note.read(@lines[@at], @lines[@at + 1..])
}

Reader is Page {
  spec fn written(self) -> [List<u8>] { @matched }
  spec fn expected(self) -> [List<List<u8>>] { words_by_line(without_blanks(@lines)) }

  fn put(edit self, line: Str) fails BadTranscript {
    next = @peek()
    if @lines[@at] != line and next.words().list() != with_ordinary_spaces(line).words().list() {
      fail @error(:differs(line.trim()))
    }

    @at += 1
    @matched = proof_only(@matched + [line])
  }
}

fn Reader.error(self, take fault: Fault) -> BadTranscript { BadTranscript { line: @at + 1, fault } }

// The claims are written in terms of these definitions.

// The pools are the same, apart from the white space within their notes' lines.
internal spec fn Pool.is_like(self, other: Pool) -> Bool {
  are_alike(@history, other.history)
    and @reservoir == other.reservoir
    and @raffles == other.raffles
    and identical(@cache, other.cache)
    and identical(@tally, other.tally)
    and results_in(@history) == results_in(other.history)
}

spec fn are_alike(entries: [Entry], others: [Entry]) -> Bool {
  entries.size == others.size and every at, entry in entries { is_alike(entry, others[at]) }
}

spec fn is_alike(entry: Entry, other: Entry) -> Bool {
  if entry is :noted(a) and other is :noted(b) {
    words_by_line(wording.note_lines(a.lines)) == words_by_line(wording.note_lines(b.lines))
  } else {
    entry == other
  }
}

spec fn Pool.fits(self, limit: Int) -> Bool {
  every entry in @history { entry_fits(entry, limit) }
}

spec fn entry_fits(entry: Entry, limit: Int) -> Bool {
  match entry {
    :fed(_) | :noted(_) => true
    :drew(draw) => draw.place is not none or question_fits(draw.request.question, limit)
    :opened(_, entrants) => question_fits(entrants.question, limit)
  }
}

spec fn question_fits(question: Question, limit: Int) -> Bool {
  match question {
    :range(a, b) | :flip(a, b) => number_fits(a, limit) and number_fits(b, limit)
    :choice(weights) => every weight in weights { number_fits(weight, limit) }
  }
}

spec fn number_fits(number: Integer, limit: Int) -> Bool {
  limit == system.no_limit or "{number.value()}".size <= limit
}
