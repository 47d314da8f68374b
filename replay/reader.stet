// Goes through the text that a replay was given, and compares it with what the writer puts.

part of draws

// The lines before `at` have been matched, word for word, with those that the writer put.
type Reader { lines: List<Str>, at: Size, matched: ProofOnly<List<List<u8>>> }
  claim @at <= @lines.size
    and words_by_line(without_blanks(@lines[..@at])) == words_by_line(@matched)

fn Reader.new(text: Str) -> Reader {
  Reader { lines: text.lines(), at: 0, matched: proof_only([]) }
}

fn Reader.peek_headroom(edit self) -> Headroom fails BadTranscript {
  read_headroom(@peek().words().list()) else fail @error(:unreadable)
}

// Returns what the next entry says was done, or none if the transcript's last line is next. This
// never refuses a note. If one has a stray control character, `Note.read` makes it a space, and
// `put` then finds that its line differs.
fn Reader.peek_action(edit self, limit: Size) -> Action? fails BadTranscript {
  spec given = without_blanks(old @lines)

  claim @lines == old @lines and @matched == old @matched
  claim if @expected().get(@matched.size) is some(words) and words.size > 0 {
    if words[0] == "end" {
      succeeds and result is none
    } else if words[0] == "note" {
      succeeds and result is some(:add_note(added)) and added.is_read_from(given[@matched.size..])
    } else {
      every entry: Entry {
        if words == wording.heading_words(entry) and entry_fits(entry, limit) {
          succeeds and result is some(action) and action.is_cause_of(entry)
        }
      }
    }
  }

  line = @peek()
  words = line.words().list()
  match words {
    ["end", ..] => none
    ["note", ..] => :add_note(Note.read(@lines[@at], @lines[@at + 1..]))
    else => read_heading(words, limit) catch fault { fail @error(fault) }
  }
}

// Fails unless this line is all that's left.
fn Reader.end_with(edit self, line: Str) fails BadTranscript {
  claim succeeds == ((old self).expected() == words_by_line((old self).written() + [line]))

  @put(line)
  if @skip_blank_lines() { fail @error(:text_after_end) }
}

// Returns false if no other line is left.
fn Reader.skip_blank_lines(edit self) -> Bool {
  claim @lines == old @lines and @matched == old @matched
  claim result == (@at < @lines.size) and result == (@matched.size < @expected().size)
  claim if result {
    ordinarily_spaced(@lines[@at]).word_list() == @expected()[@matched.size]
      and not lines.is_blank(@lines[@at])
  }

  while @at < @lines.size and @lines[@at].is_blank() { @at += 1 }
  proof filter_join(@lines[..@at], @lines[@at..], line => not lines.is_blank(line))

  // Each line before this one is either blank or matched, so this one is the next that isn't blank.
  prove without_blanks(@lines[..@at]).size == @matched.size
  prove if @at < @lines.size { without_blanks(@lines)[@matched.size] == @lines[@at] }
  @at < @lines.size
}

// Returns the next line that has any words, with ordinary spaces between them. Lines are converted
// one at a time, so that a long text is never copied whole.
fn Reader.peek(edit self) -> Text fails BadTranscript {
  claim @lines == old @lines and @matched == old @matched
  claim succeeds == (@matched.size < @expected().size)
  claim if succeeds { result.word_list() == @expected()[@matched.size] }
  claim if succeeds {
    @at < @lines.size
      and result == ordinarily_spaced(@lines[@at])
      and not lines.is_blank(@lines[@at])
  }

  if not @skip_blank_lines() { fail @error(:cut_short) }
  with_ordinary_spaces(@lines[@at])
}

Reader is Page {
  spec fn written(self) -> [List<u8>] { @matched }
  spec fn expected(self) -> [List<List<u8>>] { words_by_line(without_blanks(@lines)) }

  fn put(edit self, line: Str) fails BadTranscript {
    next = @peek()
    if @lines[@at] != line and next.words().list() != with_ordinary_spaces(line).words().list() {
      fail @error(:differs(line.trim()))
    }

    @at += 1
    @matched = proof_only(@matched + [line])
  }
}

fn Reader.error(self, take fault: Fault) -> BadTranscript { BadTranscript { line: @at + 1, fault } }
