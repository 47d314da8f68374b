// How closely a replayed pool is claimed to match the original, if the text's spaces were changed.

part of draws

// The pools are the same, apart from the white space within their notes' lines.
internal spec fn Pool.is_like(self, other: Pool) -> Bool {
  are_alike(@history, other.history)
    and @reservoir == other.reservoir
    and @raffles == other.raffles
    and identical(@cache, other.cache)
    and identical(@tally, other.tally)
    and results_in(@history) == results_in(other.history)
}

spec fn are_alike(entries: [Entry], others: [Entry]) -> Bool {
  entries.size == others.size and every at, entry in entries { is_alike(entry, others[at]) }
}

spec fn is_alike(entry: Entry, other: Entry) -> Bool {
  if entry is :noted(a) and other is :noted(b) {
    words_by_line(wording.note_lines(a.lines)) == words_by_line(wording.note_lines(b.lines))
  } else {
    entry == other
  }
}
