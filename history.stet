// The record of what a pool has done, from which its results, figures and transcript are made.

import ./digits { Digits }
import ./request { Outcome, Request }
import ./reservoir { Attempt }

pub type Entry = fed(Digits) | drew(Draw)

// Every attempt but the last was rejected. If the last was too, the user was asked for more.
pub data Draw { request: Request, attempts: List<Attempt> }

pub fn Draw.outcome(self) -> Outcome? {
  last = try @attempts.last()
  @request.outcome_of(try last.cut.winner)
}

pub spec fn results_in(history: [Entry]) -> [Outcome] {
  history.filter_map(entry => if entry is :drew(draw) { draw.outcome() } else { none })
}
