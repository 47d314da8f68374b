#!/bin/sh
# Whether a program can be released depends on which calls it leaves out, so each is tried alone.
set -eu

for name in $(sed -n 's/^pub fn Pool\.\([a-z_]*\)(.*/\1/p' ./*.stet); do
  if ! grep -q -F ".$name(" test/support/calls.txt test/support/caller.sh; then
    echo "test/support/calls.txt needs a line that calls $name"
    exit 1
  fi
done

. test/support/caller.sh
release_each_call ""
