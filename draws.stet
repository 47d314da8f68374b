// Makes exact weighted choices from scarce random digits of any base.
//
// Feed digits to a Pool, and draw ranges, weighted choices, coin flips and raffles from it. What a
// draw doesn't use is carried into the next. Given fair digits, each draw has exactly its requested
// odds and is independent of the earlier ones.

pub module

part pool_raffles, replay, replay/likeness, replay/reader, proofs/replay

import big { Integer }
import system
import ./digits
import ./figures { Tally, tally_of }
import ./history { Draw, Entry, notes_in, results_in, standing_after }
import ./lines { ordinarily_spaced, with_ordinary_spaces, without_blanks, words_by_line, words_in }
import ./list_cache { ListCache, cache_after }
import ./note { Note, continues }
import ./odds { Odds }
import ./page { Page }
import ./raffle { Raffle }
import ./replay/faults
import ./replay/headings { Action, entry_fits, read_heading, read_headroom }
import ./request { is_possible, position_of }
import ./reservoir { Reservoir }
import ./transcript
import ./wording

pub type Base = digits.Base
pub type Digits = digits.Digits
pub type BadDigits = digits.BadDigits
pub type Question = request.Question
pub type Request = request.Request
pub type BadRequest = request.BadRequest
pub type BadRaffle = raffle.BadRaffle
pub type BadNote = note.BadNote
pub type BadTranscript = faults.BadTranscript
pub type Fault = faults.Fault
pub type Outcome = request.Outcome
pub type Headroom = reservoir.Headroom
pub type Figures = figures.Figures

// With this much, an attempt loses about 0.00002 bits at most, on average, and a pool's numbers
// still fit on a calculator.
pub const default_headroom: Headroom = 1_000_000

// A pool can't be copied, since both copies would spend the same randomness.
pub unique type Pool {
  reservoir: Reservoir,
  raffles: List<Raffle>,
  history: List<Entry>,
  cache: ListCache,
  tally: Tally,
}
  // The history is complete and true: doing it all again would lead to this reservoir and raffles.
  claim standing_after(@history, @reservoir.headroom) is some(standing)
    and standing.reservoir == @reservoir
    and standing.raffles == @raffles
  claim identical(cache_after(@history), some(@cache))
  claim @tally.sums_up(@history)

  // Whatever is asked or fed, a raffle keeps its entrants and the places that have been drawn.
  claim every method { @keeps_places_of(old self) }

// The pool and its waiting digits have `size` possible values, and the draw needs at least
// `needed`.
pub type NeedMore { pub readonly size: Integer, pub readonly needed: Integer }
  claim 1 <= @size.value() < @needed.value()

NeedMore is Shown {
  fn text(self) -> Text {
    "more digits are needed: the pool has {@size} of the {@needed} values that this draw takes"
  }
}

// Returns the fewest digits of this base that allow an attempt, which may still be rejected.
pub fn NeedMore.digits(self, base: Base) -> Int {
  claim result >= 1
  claim @size.value() * big.power(base, result - 1)
    < @needed.value()
    <= @size.value() * big.power(base, result)

  var size = @size, count = 0
  while size.compare(@needed) < 0 {
    invariant count >= 0 and size.value() == @size.value() * big.power(base, count) >= 1
    decreases @needed.value() - size.value()

    size = size.mul_int(base)
    count += 1
  }

  count
}

// A draw takes waiting digits until it has `headroom` values for each one that it needs. More
// headroom makes rejections rarer, and less makes the transcript's numbers shorter.
pub fn Pool.new(headroom: Headroom = default_headroom) -> Pool {
  claim result.history.is_empty() and result.reservoir.whole_size() == 1
  claim result.reservoir.headroom == headroom

  Pool {
    reservoir: Reservoir.new(headroom),
    raffles: [],
    history: [],
    cache: ListCache.new(),
    tally: Tally.new(),
  }
}

// Adds digits, which wait behind those that were fed before.
pub fn Pool.feed(edit self, take digits: Digits) {
  claim @reservoir.is_after_feeding(old @reservoir, old digits)
  claim @history == old @history + [:fed(old digits)]
  claim results_in(@history) == results_in(old @history)

  @reservoir.feed(digits)
  @tally.add_feed(digits)
  @history.push(:fed(digits))
}

// Answers a request. If the pool is too small, feed it and ask again. Nothing has been lost, and
// you may ask for something else instead.
pub fn Pool.draw(edit self, request: Request) -> Outcome fails NeedMore {
  claim if succeeds {
    @has_drawn(old self, request, position_of(result, request.question))
  }

  claim if fails need { @ran_short(old self, request, need) }
  claim results_in(@history) == results_in(old @history) + if succeeds { [result] } else { [] }

  // It never gives a result that had no chance, or asks for digits that it could do without.
  claim if succeeds { is_possible(result, request.question) }
  claim if fails { @reservoir.whole_size() < request.odds.tickets.value() }

  :won(outcome) = @try_draw(request) else fail @need_for(request.odds)
  outcome
}

type DrawEnding =
  | won(Outcome)
  | rejected       // Each attempt was, until too few values were left for another.
  | not_attempted  // There were too few from the start, so nothing has changed.

fn Pool.try_draw(edit self, request: Request) -> DrawEnding {
  attempts = @reservoir.draw(request.odds)
  if attempts.is_empty() { return :not_attempted }
  record_draw(Draw { request: @cache.share(request), attempts }, edit @history, edit @tally)
}

// This isn't a method, since a pool's claims don't hold until its draw has been recorded.
fn record_draw(take draw: Draw, edit entries: List<Entry>, edit tally: Tally) -> DrawEnding {
  claim entries == old entries + [:drew(old draw)]
  claim result == if (old draw).outcome() is some(winner) { :won(winner) } else { :rejected }
  claim if (old tally).sums_up(old entries) { tally.sums_up(entries) }

  outcome = draw.outcome()
  tally.add_draw(draw)
  entries.push(:drew(draw))
  :won(outcome else return :rejected)
}

fn Pool.need_for(self, odds: Odds) -> NeedMore {
  proved require @reservoir.whole_size() < odds.tickets.value()
  claim result.size.value() == @reservoir.whole_size() and result.needed == odds.tickets

  NeedMore { size: @reservoir.topped_up(odds).0.size, needed: odds.tickets }
}

// Returns a number from `low` to `high`, including both.
pub fn Pool.range(edit self, low: Int, high: Int) -> Int fails BadRequest | NeedMore {
  claim if succeeds { low <= result <= high }
  claim if Request.range(low, high) returns request {
    if succeeds {
      @has_drawn(old self, request, result - low)
    } else {
      fails NeedMore(need) and @ran_short(old self, request, need)
    }
  }

  claim if Request.range(low, high) fails _ { fails BadRequest(_) and identical(self, old self) }

  :number(number) = @draw(Request.range(low, high)) else panic("a range gives a number")
  number.to_int() else panic("the number is between two Ints")
}

// Returns a position in `weights`, each with a chance in proportion to its weight.
pub fn Pool.choose(edit self, weights: [Int]) -> Size fails BadRequest | NeedMore {
  claim if succeeds { result < weights.size and weights[result] > 0 }
  claim if Request.choice(weights) returns request {
    if succeeds {
      @has_drawn(old self, request, result)
    } else {
      fails NeedMore(need) and @ran_short(old self, request, need)
    }
  }

  claim if Request.choice(weights) fails _ { fails BadRequest(_) and identical(self, old self) }

  :option(at) = @draw(Request.choice(weights)) else panic("a choice gives an option")
  at
}

// Returns true, for heads, `numerator` times in `denominator`.
pub fn Pool.flip(edit self, numerator: Int, denominator: Int) -> Bool fails BadRequest | NeedMore {
  claim if succeeds {
    if result { numerator > 0 } else { numerator < denominator }
  }

  claim if Request.flip(numerator, denominator) returns request {
    if succeeds {
      @has_drawn(old self, request, if result { 0 } else { 1 })
    } else {
      fails NeedMore(need) and @ran_short(old self, request, need)
    }
  }

  claim if Request.flip(numerator, denominator) fails _ {
    fails BadRequest(_) and identical(self, old self)
  }

  @draw(Request.flip(numerator, denominator)) is :heads
}

// Answers the requests that `results` has no answer to yet, and adds those answers to it. If the
// pool runs short, feed it and make the same call again.
pub fn Pool.draw_series(edit self, requests: [Request], edit results: List<Outcome>)
    fails NeedMore {
  require results.size <= requests.size

  spec start = (old results).size

  claim (old results).is_prefix_of(results) and (old @history).is_prefix_of(@history)
  claim succeeds == (results.size == requests.size)

  // Each new answer is that of its own request's draw, and none is dropped.
  claim are_answers(@history[(old @history).size..], requests[start..], results[start..])
  claim results_in(@history) == results_in(old @history) + results[start..]
  claim if fails need {
    results.size < requests.size and @lacks(requests[results.size], need)
  }

  // Nothing else happens to the pool, apart from the attempts of a request that ran short.
  claim @reservoir.headroom == old @reservoir.headroom
  claim if @history.size - (old @history).size != results.size - start {
    fails
      and @history.size - (old @history).size == results.size - start + 1
      and @history[@history.size - 1] is :drew(draw)
      and draw.answers(requests[results.size])
  }

  for at, request in requests[results.size..] {
    invariant results.size == start + at and @history.size == (old @history).size + at
    invariant are_answers(@history[(old @history).size..], requests[start..], results[start..])

    results.push(@draw(request))
  }
}

// Returns how many more digits of this base would give a request its full headroom. Feeding them
// first isn't required, but loses fewer bits than waiting to be asked.
pub fn Pool.digits_wanted(self, request: Request, base: Base) -> Int {
  claim @is_fewest_wanted(result, base, request.odds)

  @digits_wanted_at(request.odds, base)
}

fn Pool.digits_wanted_at(self, odds: Odds, base: Base) -> Int {
  claim @is_fewest_wanted(result, base, odds)

  var size = @reservoir.topped_up(odds).0.size, count = 0
  while reservoir.wants_more(size, odds.tickets, @reservoir.headroom) {
    invariant count >= 0 and size.value() >= 1
    invariant reservoir.is_short(size.value(), odds.tickets.value(), @reservoir.headroom)
      == @is_short_with(count, base, odds)
    invariant if @is_short_with(count, base, odds) {
      size.value() == @reservoir.whole_size() * big.power(base, count)
    }

    // No smaller count would have been enough.
    invariant every fewer in 0..count { @is_short_with(fewer, base, odds) }

    size = size.mul_int(base)
    count += 1
  }

  count
}

// Puts a remark in the transcript, after all that has happened so far. It may have several lines.
pub fn Pool.add_note(edit self, text: Str) fails BadNote {
  claim fails == text.is_empty()
  claim if fails { identical(self, old self) }
  claim if succeeds {
    @history.last() is some(:noted(_))
      and @history[..@history.size - 1] == old @history
      and notes_in(@history) == notes_in(old @history) + [text]
  }

  // It takes no digits, and changes no result, whether that's been drawn or is still to come.
  claim @reservoir == old @reservoir and @raffles == old @raffles
  claim results_in(@history) == results_in(old @history)

  @history.push(:noted(Note.of(text)))
}

// Returns every note so far, in order, just as it was written.
pub fn Pool.notes(self) -> List<Text> {
  claim result == notes_in(@history)

  @history.filter_map(entry => if entry is :noted(added) { added.text() } else { none })
}

// Returns every result so far, in order.
pub fn Pool.results(self) -> List<Outcome> {
  claim result == results_in(@history)

  @history.filter_map(entry => if entry is :drew(draw) { draw.outcome() } else { none })
}

// Accounts for every bit so far.
pub fn Pool.figures(self) -> Figures {
  claim figures.counts(result, @history)
  claim result.digits_waiting == @reservoir.digits.size - @reservoir.used

  @tally.figures(@reservoir)
}

// Returns all the working so far, for someone to check by hand. It shows the leftover and the
// waiting digits, so whoever reads it can predict this pool's next results.
pub fn Pool.transcript(self) -> Text {
  claim without_blanks(result.lines()) == @lines()

  // Nothing that a note says can begin a line of its own, or write over another.
  claim every line in without_blanks(result.lines()) { lines.is_safe_to_show(line) }

  proof wording.lines_are_safe(@history, @reservoir)
  transcript.sheet_of(@history, @reservoir).into_text()
}

// The claims are written in terms of these definitions.

// The request was drawn at its odds, and the outcome at this position won.
spec fn Pool.has_drawn(self, before: Pool, request: Request, position: Int) -> Bool {
  @new_draw(before, request) is some(draw)
    and reservoir.winner_of(draw.attempts) is some(block)
    and block.outcome.value() == position
}

// Either the request was too large to attempt, and nothing changed, or each attempt was rejected.
spec fn Pool.ran_short(self, before: Pool, request: Request, need: NeedMore) -> Bool {
  @lacks(request, need)
    and if before.reservoir.whole_size() < request.odds.tickets.value() {
      identical(self, before)
    } else {
      @new_draw(before, request) is some(draw) and reservoir.winner_of(draw.attempts) is none
    }
}

spec fn Pool.lacks(self, request: Request, need: NeedMore) -> Bool {
  need.size.value() == @reservoir.whole_size() and need.needed == request.odds.tickets
}

// If all that has happened since `before` is one recorded draw of this request, this is that draw.
spec fn Pool.new_draw(self, before: Pool, request: Request) -> Draw? {
  :drew(draw) = try @history.last() else return none
  is_only_change = @history[..@history.size - 1] == before.history
    and draw.answers(request)
    and reservoir.is_draw(draw.attempts, before.reservoir, @reservoir, request.odds)
    and reservoir.takes_just_enough(draw.attempts, before.reservoir, @reservoir, request.odds)
  if is_only_change { draw } else { none }
}

spec fn are_answers(entries: [Entry], requests: [Request], results: [Outcome]) -> Bool {
  results.size <= entries.size and results.size <= requests.size and every at, outcome in results {
    entries[at] is :drew(draw) and draw.answers(requests[at]) and draw.outcome() == some(outcome)
  }
}

spec fn Pool.is_fewest_wanted(self, count: Int, base: Int, odds: Odds) -> Bool {
  count >= 0
    and not @is_short_with(count, base, odds)
    and every fewer in 0..count { @is_short_with(fewer, base, odds) }
}

// Whether a draw would still lack headroom after `count` more digits.
spec fn Pool.is_short_with(self, count: Int, base: Int, odds: Odds) -> Bool {
  size = @reservoir.whole_size() * big.power(base, count)
  reservoir.is_short(size, odds.tickets.value(), @reservoir.headroom)
}

// The lines of a pool's transcript, apart from the blank ones.
spec fn Pool.lines(self) -> [List<u8>] { wording.lines_of(@history, @reservoir) }

spec fn Pool.words(self) -> [List<List<u8>>] { words_by_line(@lines()) }
