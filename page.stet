// Where a transcript's lines go, one at a time: into a text, or to a replay that compares them.

import ./lines { adding_a_line, all_survive_splitting, is_made_of, words_by_line }

pub trait Page {
  type Failure

  // The lines that have been put so far.
  spec written(self) -> [List<u8>]

  // It's sure to accept lines that have these words, if they come in this order.
  spec expected(self) -> [List<List<u8>>]

  put(edit self, line: Str) fails Self.Failure
    claim @expected() == (old self).expected()
    claim if succeeds { @written() == (old self).written() + [line] }
    claim if words_by_line((old self).written() + [line]).is_prefix_of(@expected()) { succeeds }
}

// Whether a call put just these lines on a page, or else failed at one that wasn't expected.
pub spec fn has_put<P: Page>(page: P, before: P, added: [List<u8>], succeeded: Bool) -> Bool {
  all = before.written() + added
  page.expected() == before.expected()
    and if succeeded {
      page.written() == all
    } else {
      not words_by_line(all).is_prefix_of(page.expected())
    }
}

// A page that accepts every line, and makes a text of them.
pub type Sheet { pub readonly text: Text, put_lines: ProofOnly<List<List<u8>>> }
  claim if all_survive_splitting(@put_lines) { is_made_of(@text, @put_lines) }

pub fn Sheet.new() -> Sheet { Sheet { text: "", put_lines: proof_only([]) } }

pub fn Sheet.skip_line(edit self) { @text.add("\n") }

pub fn Sheet.into_text(take self) -> Text { take @text }

pub Sheet is Page {
  spec fn written(self) -> [List<u8>] { @put_lines }
  spec fn expected(self) -> [List<List<u8>>] { [] }

  fn put(edit self, line: Str) {
    proof if all_survive_splitting(@put_lines + [line]) { adding_a_line(@text, @put_lines, line) }
    @text.add("{line}\n")
    @put_lines = proof_only(@put_lines + [line])
  }
}
