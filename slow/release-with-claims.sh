#!/bin/sh
# Releases programs whose own claims rely on the package's, so that each proves those again. It
# takes a few minutes. Run it from the package's top, after changing a claim.
set -eu
. test/support/caller.sh

release_each_call "claim pool.raffle_count() >= (old pool).raffle_count()"

release <<'END'
must only panic explicitly

import dice/draws { Digits, Pool }

fn main() {
  var pool = Pool.new()
  pool.feed(Digits.dice(6, [3, 1, 4, 6]))
  Console.print(["Zoë", "Hà"][pool.choose([1, 2])])
}
END

release <<'END'
import dice/draws { Digits, Pool }

fn replays(pool: Pool) -> Bool {
  claim succeeds and result

  draws.replay(pool.transcript()).results() == pool.results()
}

fn main() { Console.print("{replays(Pool.new())}") }
END
