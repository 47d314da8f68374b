# Notes

## Open questions
- Two requests that were each prepared from the same long list are still slow if they take turns in
  one pool. Only trusting a hash of the weights would mend that, and the proof that a transcript
  gives the weights that were asked for would be lost. I've kept the proof. Is that right?

## Rules that must always hold
1. With fair digits, each outcome has exactly the odds that I asked for.
2. Earlier results, rejections and requests for more digits tell me nothing about the next result.
3. No digit is skipped or used twice, and what a draw doesn't use is there for the next one, even if
   the attempt was rejected.
4. I'm asked for more only when the pool is too small. Being asked, or having my input refused,
   costs me nothing.
5. Replaying a transcript gives the same results, and one whose working is wrong is refused.
6. Every bit that I fed is accounted for, as delivered, lost or still in the pool.
7. No white space or control character is ever a digit of an alphabet.
8. The kind of space between a transcript's words never changes whether it's accepted, or its
   results.
9. Nobody wins twice in one raffle, and with fair digits each place has exactly its odds among those
   who are left.
10. A place that has been drawn never changes, whatever I ask, feed or replay afterward.
11. A note takes no digits, and never changes a result or a figure, whatever it says.
12. A pool without notes has the same transcript as it had before there were notes.
13. A program that imports the package can be released, whichever calls it uses.
14. No written line of a note holds a line break, or any control character but tab.

## Other rules
- The spec's "loses nothing" means that a request that can't be attempted changes nothing, and that
  a rejected attempt keeps its whole remainder. The cost of the rejection is reported as lost.
- A draw goes ahead as soon as the pool has as many values as it has tickets. Headroom never makes
  it ask for more. So the same digits may give other results if they're fed at other times.
- A flip needs as many values as its denominator in lowest terms, however few bits it then spends.
- After being asked for more, a user may drop the request and make another.
- Efficiency is the bits delivered over the bits delivered and lost. Those still in the pool don't
  count against it, and it's none until some are spent.
- Digits with one bad item are refused as a whole. A base has to be at least 2.
- An alphabet is refused if it has a character that Unicode calls ignorable by default, or a symbol
  that's made of several characters, as flags and some other emoji are. U+2800 is refused even among
  braille cells. Nothing is promised of what only some fonts show as blank or alike.
- Asking again for what was asked before costs no more lasting memory for a long list than for a
  short one, even if other requests came between. That goes for another raffle, and a replay, too.
- A request or a place that was refused, or was too large to attempt, isn't in the transcript.
- A replay's verdict ignores blank lines, and the kind and amount of Unicode white space within a
  line. Only LF or CR LF ends a line, and a zero-width space doesn't part words.
- Outside a note's text, a transcript is written with ordinary spaces. Every word has to match, so
  its wording is a format, and changing it makes older transcripts fail.
- The commas in a transcript's last line, as in "1,000 results", are part of that format.
- A replay has no limit on numbers unless the caller sets one, since every transcript has to replay.
- That limit covers a raffle's range or weights, but not its number or a place's rank.
- A raffle is refused just when its choice or range would be, and then uses up no raffle number. A
  flip has no entrants, so no raffle can be opened on one.
- Asking for too many places is refused before any of them is drawn, however small the pool is.
- A place is drawn just as a choice would be with the earlier winners' weights set to 0, so the
  weights that are left are put in lowest terms again. The last place needs no digits.
- A place is one of the pool's results when it's drawn, and not again when it's read or asked for.
- A transcript gives a raffle's entrants, and how its tickets are dealt, where it was opened. A
  place's lines list neither the entrants nor the earlier winners.
- A note may have several lines. Each after the first is written behind a mark, so that it can't
  pass for working: `|` after an LF, `crlf|` after a CR LF, and `cr|` after a CR alone. After
  U+2028, U+2029 or any other control character but tab, it's "u+", four lowercase hex digits and
  "|". A replay accepts no other marks, so not `u+000a|` or `u+001B|`.
- Only "" is an empty note. One that's all white space is kept like any other.
- A replay takes a note's text as it stands, after "note" or the mark and one space of any kind. So
  if a transcript's spaces were changed on the way, its notes have the changed ones. "note" with no
  text and no further line is read as a note of one space.
- A character that should have had a mark is read as a space if it's white space. Otherwise its line
  is refused, and the message shows that line with a space in its place.
