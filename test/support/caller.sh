# Makes a new project that has added the package as README.md says, and moves into it.

package=$PWD
folder=$(mktemp -d)
trap 'rm -r "$folder"' EXIT

stet new "$folder/app" tool empty
cd "$folder/app"
stet add "$package" dice/draws

# Releases the program that's on standard input.
release() {
  tee src/main.stet
  stet check --fix
  stet release
}

# Releases a program for each line of calls.txt, which feeds a pool and then has just that line. The
# argument goes at the top of the function that does so.
release_each_call() {
  while read -r call; do
    release <<END
import dice/draws { Digits, Pool }

fn use(edit pool: Pool) {
  $1
  pool.feed(Digits.dice(6, [3, 1, 4, 6]))
  $call
}

fn main() {
  var pool = Pool.new()
  use(edit pool)
}
END
    out/main
  done < "$package/test/support/calls.txt"
}
