#!/bin/sh
# Finds the commonest way to break callers' releases, which otherwise only slow/ would notice.
set -eu

# In draws.stet and note.stet, they're on functions that aren't `pub`, and that no claim calls.
if grep -n '^ *proved require' ./*.stet replay/*.stet | grep -v -E '^\./(draws|note)\.stet:'; then
  echo "This could stop callers from being released. CONTRIBUTING.md says what to write instead."
  exit 1
fi
