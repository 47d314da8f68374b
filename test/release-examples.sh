#!/bin/sh
# Releases programs that import the package. Its own release can pass while theirs fail.
set -eu
. test/support/caller.sh

# Prints one of README.md's programs, counting from 1.
example() {
  awk -v wanted="$1" '/^```/ { inside = /stet/ && ++seen == wanted; next } inside' \
    "$package/README.md"
}

expect_output() {
  out/main > "$folder/output"
  diff - "$folder/output"
}

example 1 | release
expect_output <<'END'
8
0
true
13.340 bits fed = 7.737 delivered + 0.018 lost + 5.585 left, 99.77% efficient
true
END

example 2 | release
expect_output <<'END'
[option 1, option 2]
option 4
[5, 2, 4, 1, 3]
END

release <<'END'
import dice/draws { Digits, Pool }

fn main() {
  var pool = Pool.new()
  pool.feed(Digits.dice(6, [3, 1, 4, 6]))
  Console.print("{pool.range(1, 20)}")
}
END
echo 8 | expect_output
