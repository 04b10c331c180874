#!/bin/sh
# Runs the example in README.md. Each block of text there has to be the end of what the block of
# commands before it prints.
set -eu

slips() { "$PROGRAM" "$@"; }

awk '
  /^## / { is_example = ($0 == "## An example") }
  !is_example { next }
  /^```sh$/ { print "{"; closing = "} > printed"; next }
  /^```text$/ { print "cat > shown << \"END\""; closing = "END\ncompare"; next }
  /^```$/ { print closing; closing = ""; next }
  closing != "" { print }
' "$(dirname "$0")/../README.md" > example

compared=0
compare() {
  tail -n "$(wc -l < shown)" printed | diff shown -
  compared=$((compared + 1))
}

. ./example
test "$compared" -gt 0
