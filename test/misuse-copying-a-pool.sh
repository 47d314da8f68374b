#!/bin/sh
# Two copies of a pool would spend the same digits twice, so a program that copies one is refused.
set -eu

mkdir -p tmp
folder=$(mktemp -d tmp/no-copy.XXXXXX)
trap 'rm -r "$folder"' EXIT

# Checks a program that makes its second pool in the given way.
check() {
  cat > "$folder/main.stet" <<END
import draws { Pool }

fn main() {
  var pool = Pool.new()
  var other = $1
  Console.print("{pool.flip(1, 2)} {other.flip(1, 2)}")
}
END
  stet check "$folder/main.stet" 2>&1
}

check "Pool.new()"
for second in "pool" "copy pool"; do
  if check "$second"; then
    echo "a pool was copied by: var other = $second"
    exit 1
  fi
done
