#!/bin/sh
# Runs stories in which many edits wait for a long time through the built program, $PROGRAM. Each
# takes about a second, and would take minutes if its cost grew with the square of its length.
set -eu
. "$(dirname "$0")/helpers.sh"
edits=30000

# Renames at Tokyo, which link all the strings to s0. Takes an awk expression for the earlier
# strings that the rename of string i also names.
linked() {
  awk "BEGIN {
    for (i = 1; i <= $edits; i++) print 60, \"tokyo rename a b in\", \"s\" i, $1
  }"
}

# A chain, a tree, a ladder, and a chain with random shortcuts.
for shape in \
  '"s" i - 1' \
  '"s" int(i / 2)' \
  '"s" i - 1, (i > 1 ? "s" i - 2 : "")' \
  '"s" i - 1, (i > 20 ? "s" i - 2 - int(rand() * 18) : "")'
do
  {
    printf '%s\n' '0 lisbon set s0 x' '1 lisbon crash' '400 nairobi crash'
    linked "$shape"
  } > story
  play 25 "$shape, waiting for good"
  expect_tokyo_ran 0

  {
    printf '%s\n' '0 lisbon set s0 x' '0 nairobi set s0 y' '1 lisbon crash' '1 nairobi crash'
    echo '2 lisbon restart'
    linked "$shape"
  } > story
  play 25 "$shape, waiting for two abandoned edits"
  expect_tokyo_ran $edits
done
