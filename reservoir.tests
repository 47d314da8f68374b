import big { Integer }
import ./digits { Digits }
import ./odds { Odds }

fn holding(headroom: Headroom, base: Int, values: [Int]) -> Reservoir {
  var reservoir = Reservoir.new(headroom)
  reservoir.feed(Digits.of(base, values))
  reservoir
}

// Makes a draw among equal outcomes, and describes each attempt.
fn Reservoir.story(edit self, outcomes: Int) -> List<Text> {
  @draw(Odds.equal(Integer.from_int(outcomes))).map(attempt => {
    result = attempt.cut.winner.map(block => "won {block.outcome}") else "rejected"
    "took {attempt.taken.size}, {result}, kept {attempt.cut.kept.value} of {attempt.cut.kept.size}"
  })
}

test "digits are taken until there's headroom, and the rest wait" {
  var reservoir = holding(10, 10, [4, 7, 1, 9])
  expect reservoir.story(7) == ["took 2, won 3, kept 5 of 14"]
  expect reservoir.story(3) == ["took 1, won 1, kept 5 of 46"]
  expect reservoir.used == 3
}

test "a size that divides evenly needs no headroom" {
  var reservoir = holding(1000, 2, [1, 0, 1, 1])
  expect reservoir.story(8) == ["took 3, won 5, kept 0 of 1"]
  expect reservoir.story(1) == ["took 0, won 0, kept 0 of 1"]
}

test "when the digits run out, a draw does without headroom" {
  var reservoir = holding(1000, 10, [6])
  expect reservoir.story(3) == ["took 1, won 2, kept 0 of 3"]
  expect reservoir.story(3) == ["took 0, won 0, kept 0 of 1"]
}

test "a rejected attempt's remainder goes into the next attempt" {
  var reservoir = holding(1, 10, [9, 4])
  expect reservoir.story(7) == ["took 1, rejected, kept 2 of 3", "took 1, won 6, kept 0 of 4"]
}

test "a draw that's too large changes nothing" {
  var reservoir = holding(1, 10, [9, 4])
  expect reservoir.story(101).is_empty()
  expect reservoir == holding(1, 10, [9, 4])
}
