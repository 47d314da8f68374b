# Notes

## Rules that must always hold
1. With fair digits, each outcome has exactly the odds that I asked for, and each place in a raffle
   has exactly its odds among those who are left.
2. Earlier results, rejections and requests for more digits tell me nothing about the next result.
3. No digit is skipped or used twice, and what a draw doesn't use is there for the next one, even if
   the attempt was rejected.
4. I'm asked for more only when the pool is too small. Being asked, or having my input refused,
   costs me nothing.
5. Every bit that I fed is accounted for, as delivered, lost or still in the pool.
6. No white space or control character is ever a digit of an alphabet.
7. Nobody wins twice in one raffle, and a place that has been drawn never changes, whatever I ask,
   feed or replay afterward.
8. A note takes no digits, and never changes a result or a figure, whatever it says.
9. No written line of a note holds a line break, or any control character but tab.
10. Replaying a transcript gives the same results, and one whose working is wrong is refused.
11. Blank lines, and the kind and amount of Unicode white space between a line's words, never change
    whether a transcript is accepted, or its results. Only LF or CR LF ends a line, and a zero-width
    space doesn't part words.
12. A program that imports the package can be released, whichever calls it uses, and with or without
    claims of its own.

## Other rules
**Draws**
- The spec's "loses nothing" means that a request that can't be attempted changes nothing, and that
  a rejected attempt keeps its whole remainder. The cost of the rejection is reported as lost.
- Headroom never makes a draw ask for more, so the same digits may give other results if they're fed
  at other times.
- A flip needs as many values as its denominator in lowest terms, however few bits it then spends.
- After being asked for more, a user may drop the request and make another.
- Efficiency is the bits delivered over the bits delivered and lost. Those still in the pool don't
  count against it, and it's none until some are spent.

**Digits**
- Digits with one bad item are refused as a whole. A base has to be at least 2.
- An alphabet is refused if it has a character that Unicode calls ignorable by default, or a symbol
  that's made of several characters, as flags and some other emoji are.

**Raffles**
- A raffle is refused just when its choice or range would be, and then uses up no raffle number.
- Asking for too many places is refused before any of them is drawn, however small the pool is.
- The weights that are left are put in lowest terms again for each place, so the last needs no
  digits.
- A place is one of the pool's results when it's drawn, and not again when it's read or asked for.

**Transcripts and replays**
- A request or a place that was refused, or was too large to attempt, isn't in the transcript.
- A transcript gives a raffle's entrants, and how its tickets are dealt, where it was opened. A
  place's lines list neither the entrants nor the earlier winners.
- A transcript's wording is a format, down to the commas in its last line's "1,000 results", so
  changing it makes older transcripts fail. Outside a note's text, it has only ordinary spaces.
- A replay has no limit on numbers unless the caller sets one, since every transcript has to replay.
  That limit covers a raffle's range or weights, but not its number or a place's rank.

**Notes**
- Only "" is an empty note. One that's all white space is kept like any other.
- The mark before a note's further line is `|` after an LF, `crlf|` after a CR LF, and `cr|` after a
  CR alone. After U+2028, U+2029 or any other control character but tab, it's "u+", four lowercase
  hex digits and "|". A replay accepts no other marks, so not `u+000a|` or `u+001B|`.
- A replayed note's text begins after "note" or the mark, and one space of any kind. "note" with no
  text and no further line is read as a note of one space.
- When a note's line is refused for a control character, the message shows that line with a space in
  the character's place.
