# Reviews

## 2027-01-08, at 9d72cff
I found two bugs. Everything was tried through callers that added the package with `stet add`.

### Bugs
**1. A prepared request is 700 times as slow if the pool has seen its list before.**

```stet
weights = List.filled_by(1_000_000, at => at % 10 + 1)
var rng = random.new(1), pool = Pool.new()
pool.feed(Digits.of(256, List.filled_by(600_000, _ => rng.below(256))))
_ = pool.choose(weights)  // Asked once, before the request is prepared.
request = Request.choice(weights)
for _ in 0..150_000 { _ = pool.draw(request) }
```

- Right: the loop takes 0.23 s, as it does if the first draw is `pool.draw(request)` in place of
  `choose`. README.md says to prepare one request for a long list, and that "a draw doesn't read all
  of a prepared request's weights".
- Seen: it takes 166 s, and ends on the same result. The time grows with the list's length.
- It happens too with just one request, if the pool is replayed after its first draw and then
  carries on: 50,000 draws took 53 s, against 0.09 s. So does opening a raffle on the same weights
  first: 100,000 draws from 100,000 weights took 9.7 s, against 0.1 s.

**2. Some blank characters are still digits of an alphabet, so a fair coin is unfair.** This is
rarer, and needs such a character to be pasted in.

- Input: `Digits.spelled("H\u{2800}T", tosses)`, which looks like "H T", for each of the 256 strings
  of eight tosses. Feed each to a new pool, and draw the range 1 to 3.
- Right: it's refused. NOTES.md says "An alphabet is refused if it has an invisible character".
- Seen: it's base 3, and gives 1 and 3 half the time each, and never 2, with no warning.
- "HT" followed by U+FFFC or U+FFF9, which rich text can leave behind, never gives 3. An accent with
  no letter, U+0301, followed by "HT" never gives 1. (U+2800 is the blank braille cell, so the owner
  may want it allowed among other braille cells.)

### For the owner to decide
These follow README.md or NOTES.md, but could hurt a user.

1. **False working can hide in a note, without the `|` mark.** Feed the rolls 3 1 4 6, draw 1 to 20,
   and add the note "Door prize". In the transcript, put the lines of a made-up second draw after
   "Door prize", ending in "result 2: 4", with a CR alone between them. The replay accepts it, with
   one result. To a program that breaks lines at a CR, as Python's `splitlines` does, they are
   ordinary unmarked working, and only the last line's "1 result" gives them away. U+2028 does the
   same, and `add_note` itself writes it, U+2029, U+0085, VT and FF with no mark. Should these be
   marked when written, and refused within a replayed note's line?
2. A note's terminal escapes are written and accepted as they are, so one can move the cursor up and
   print "result 1: 9" over "result 1: 8". README.md warns of it. Should they be escaped?
3. `Digits.parse(20, "12 7 19")` is the five digits 1 2 7 1 9, and not three. Someone who types a
   large die's values with spaces, as a transcript's feed line shows them, gets unfair digits and no
   warning. README.md doesn't mention it.
4. The alphabet "H,T" is as unfair as in bug 2, and a note can be changed or removed in a transcript
   that's still accepted. The owner's tickets accept both already.

### Tried, with nothing wrong
- 4,000 random sessions of 40 steps agreed with a separate model in Python, on every result, request
  for more, note and figure. They had numbers of up to 1,200 bits, bases and headrooms of up to the
  largest Int, many rejections, raffles with ties and zeros, awkward notes, and replays part way.
- A transcript with a byte order mark, CR LF, trimmed lines or no-break spaces replays. One that's
  empty, cut short, doubled or has a wrapped note is refused. One inside a note comes back exactly.
- Each of these took under 5 seconds with its replay: the range 1 to 5000!, shuffles of 100,000
  large weights and of 3,000 powers of 2, 900,000 digits that are all rejected, 200,000 nearly
  certain flips, and 500,000 notes. So did feeding 100,000 dice to a shuffle one at a time.
- README.md's two examples print what it says, and the demo copes with bad and empty lines.
