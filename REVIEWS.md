# Reviews

## 2027-01-08, at 9d72cff
I found two bugs. Everything was tried through callers that added the package with `stet add`.

### Bugs
**1. A prepared request is 700 times as slow if the pool has seen its list before.**

```stet
weights = List.filled_by(1_000_000, at => at % 10 + 1)
var rng = random.new(1), pool = Pool.new()
pool.feed(Digits.of(256, List.filled_by(600_000, _ => rng.below(256))))
_ = pool.choose(weights)  // Asked once, before the request is prepared.
request = Request.choice(weights)
for _ in 0..150_000 { _ = pool.draw(request) }
```

- Right: the loop takes 0.23 s, as it does if the first draw is `pool.draw(request)` in place of
  `choose`. README.md says to prepare one request for a long list, and that "a draw doesn't read all
  of a prepared request's weights".
- Seen: it takes 166 s, and ends on the same result. The time grows with the list's length.
- It happens too with just one request, if the pool is replayed after its first draw and then
  carries on: 50,000 draws took 53 s, against 0.09 s. So does opening a raffle on the same weights
  first: 100,000 draws from 100,000 weights took 9.7 s, against 0.1 s.

**2. Some blank characters are still digits of an alphabet, so a fair coin is unfair.** This is
rarer, and needs such a character to be pasted in.

- Input: `Digits.spelled("H\u{2800}T", tosses)`, which looks like "H T", for each of the 256 strings
  of eight tosses. Feed each to a new pool, and draw the range 1 to 3.
- Right: it's refused. NOTES.md says "An alphabet is refused if it has an invisible character".
- Seen: it's base 3, and gives 1 and 3 half the time each, and never 2, with no warning.
- "HT" followed by U+FFFC or U+FFF9, which rich text can leave behind, never gives 3. An accent with
  no letter, U+0301, followed by "HT" never gives 1. (U+2800 is the blank braille cell, so the owner
  may want it allowed among other braille cells.)

### For the owner to decide
These follow README.md or NOTES.md, but could hurt a user.

1. **False working can hide in a note, without the `|` mark.** Feed the rolls 3 1 4 6, draw 1 to 20,
   and add the note "Door prize". In the transcript, put the lines of a made-up second draw after
   "Door prize", ending in "result 2: 4", with a CR alone between them. The replay accepts it, with
   one result. To a program that breaks lines at a CR, as Python's `splitlines` does, they are
   ordinary unmarked working, and only the last line's "1 result" gives them away. U+2028 does the
   same, and `add_note` itself writes it, U+2029, U+0085, VT and FF with no mark. Should these be
   marked when written, and refused within a replayed note's line?
2. A note's terminal escapes are written and accepted as they are, so one can move the cursor up and
   print "result 1: 9" over "result 1: 8". README.md warns of it. Should they be escaped?
3. `Digits.parse(20, "12 7 19")` is the five digits 1 2 7 1 9, and not three. Someone who types a
   large die's values with spaces, as a transcript's feed line shows them, gets unfair digits and no
   warning. README.md doesn't mention it.
4. The alphabet "H,T" is as unfair as in bug 2, and a note can be changed or removed in a transcript
   that's still accepted. The owner's tickets accept both already.

### Tried, with nothing wrong
- 4,000 random sessions of 40 steps agreed with a separate model in Python, on every result, request
  for more, note and figure. They had numbers of up to 1,200 bits, bases and headrooms of up to the
  largest Int, many rejections, raffles with ties and zeros, awkward notes, and replays part way.
- A transcript with a byte order mark, CR LF, trimmed lines or no-break spaces replays. One that's
  empty, cut short, doubled or has a wrapped note is refused. One inside a note comes back exactly.
- Each of these took under 5 seconds with its replay: the range 1 to 5000!, shuffles of 100,000
  large weights and of 3,000 powers of 2, 900,000 digits that are all rejected, 200,000 nearly
  certain flips, and 500,000 notes. So did feeding 100,000 dice to a shuffle one at a time.
- README.md's two examples print what it says, and the demo copes with bad and empty lines.

## 2027-01-08, a second review, at 8f2d57c
I looked where the review above didn't, and found three more bugs. None gives a wrong result.

### Bugs
**1. A program that imports the package can't be released.**

- Input: run `stet new app tool`, and delete its sample tests and src/rules.stet. Put README.md's
  first example in src/main.stet, and run `stet add PATH/TO/THIS/FOLDER dice/draws`,
  `stet check --fix` and `stet release`.
- Right: it writes out/main. SPEC.md asks for "a package that other programs import", and a release
  is how they ship. The same example is released if the package is as it was at b60aab7, before
  raffles.
- Seen: nothing is built. It says "release: FAILED: the claim at deps/dice.draws/lineup.stet:43
  isn't proved", and that the proof "doesn't get past `Raffle.next_odds`, and Stet can't say why".
  That's so with `--fresh`, with `--thorough`, and after `stet prove deps`, which passes.
  README.md's raffle example fails in the same way, and the package at d9e53a0 failed too.
- A caller that only feeds the rolls 3 1 4 6 and prints `pool.range(1, 20)` fails as well, but at
  choices.stet:10 and draws.stet:53. So does its `stet prove`. It too is released with b60aab7.
- It doesn't show from inside this project, where `stet release` passes for both the package and the
  demo. A caller's `stet build` works too. Stet says that the first failure "may be a gap in Stet".

**2. Looking at the figures between draws turns a tenth of a second into five minutes.**

```stet
var rng = random.new(1), pool = Pool.new()
pool.feed(Digits.of(6, List.filled_by(110_000, _ => rng.below(6))))
for _ in 0..60_000 {
  if pool.figures().digits_waiting < 20 { break }
  _ = pool.range(1, 20)
}
```

- Right: it takes seconds at most, as the ticket asks of 60,000 draws with notes. README.md invites
  a user to go by the figures in deciding what to ask and feed, and no other call counts the
  digits that are waiting.
- Seen: it takes 324 s, against 0.08 s without the `if`, for the same figures. Feeding 100 dice
  whenever fewer than 20 wait took 1.4 s for 5,000 draws, and 26 s for 20,000.
- The comment on `figures` says that its time grows with the history, but README.md doesn't.

**3. Feeding a huge range one die at a time takes four minutes.** This is rare, since a raffle is
the better way to shuffle.

- Input: prepare the range 1 to 5000! with `Request.of`. Draw it from a new pool, and at each
  `NeedMore`, feed one die and ask again. The dice are `rng.below(6)`, from `random.new(1)`.
- Right: it takes seconds at most. README.md says that the numbers may be of any size, and to "feed
  the pool and ask again". Feeding `need.digits(6)` dice each time takes 0.03 s.
- Seen: it takes 248 s, for the same 20,981 dice and the same result. 1000! takes 1 s, and 2000!
  takes 11 s.

### For the owner to decide
1. **A hash's hex text is taken as bytes, with no warning.** `Digits.bytes(hex)` compiles, since
   text passes for bytes, and a hash is a likely "short public string". With 10,000 random strings
   of 64 hex digits, the range 1 to 10 only ever gave 2, 3, 4 or 5. README.md warns of words and
   dates, but not of this. Should it point to `Digits.parse(16, hex)`?
2. **An organizer who has seen the digits can choose among winners, and each transcript replays.**
   Draw three places of 1 to 10 from the rolls 3 1 4 6 2 5 5 1 2 6 4 3. They're 4 6 7 if all are fed
   first. They're 5 2 10 if two are fed before the first ask and the rest after it, and 4 8 5 if
   three are. A headroom of 1 gives 5 2 9. README.md says to announce those things. But no call
   gives a replayed pool's headroom, digits, feeds or plain requests, so a checker's program has to
   read the text itself to compare them with the announcement. Should there be such calls?
3. **Digits that are fed twice are used twice.** Feed one `Digits` of the rolls 3 1 4 twice, and the
   range 1 to 216 gives 76 and 76, "100.00% efficient". README.md warns of it. The compiler won't
   copy a pool, but it copies `Digits` without a word. Should it refuse that too?
4. **A list of results that's reused for another series gives stale answers.** After a series of the
   range 1 to 100, pass the same list with the range 1 to 6 and a flip. It succeeds, with
   `[73, tails]`. README.md says that a series keeps the answers that it had.
5. **A transcript grows with the square of a request's digits.** One draw of 1 to 5000! from dice
   writes 687 MB. 1 to 10000! writes 3.3 GB in 85 s, though the draw takes 0.1 s. After a flip of
   999^1000 in 1000^1000, small draws have long numbers too: with 1,000 rolls of 1 to 20, it's
   50 MB. README.md gives no size for an honest transcript with long numbers.
6. An alphabet may have the same letter twice in two encodings, as with "K" and the Kelvin sign,
   U+212A. It's then as unfair as "H,T".

The first review's bug 1 also slows `open_raffle`. After one `choose` from a million weights, 10,000
raffles on a prepared request for that list took 12 s, against 0.9 s.

### Tried, with nothing wrong
- 1,500 random sessions without raffles or notes wrote the same transcripts, figures and refusals at
  HEAD as at 7084e7a, d8dc77a, b60aab7 and d9e53a0. They were the same again in an optimized build,
  in JavaScript and in Wasm, and each replayed.
- 3,000 pairs of weights with a known common factor, of up to 190,000 bits, were put in lowest
  terms, in a choice and in a raffle.
- Each word of a transcript was replaced by each of 31 odd ones, such as "-0", "+1", a NUL and the
  ends of an Int, under three limits. None panicked, changed a result, or under a limit of 100 was
  refused before its own line.
- The compiler refuses to copy a pool through a `Frozen`, a `Box`, a list or a task, or to edit a
  `Digits` or a `Request`. 64 tasks that shared one request agreed with the same jobs run in turn.
- A shuffle of 100,000 weights and a series of 300,000 ranges, both fed only when they ran short,
  took 3 seconds or less with their replays. Ten million dice balance to within 0.003 bits.
