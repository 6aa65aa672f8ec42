#!/bin/sh
# Runs large stories through the built program, $PROGRAM, which exits with 1 if offices disagree.
set -eu

# Takes the options of invent, and then those of run. The three offices have to end with one text.
play() {
  "$PROGRAM" invent $1 > story
  timeout 50 "$PROGRAM" run story $2 > out
  if grep -q -e '^  Waiting:' -e '^  Not settled:' out; then
    echo "$1: some edits never ran"
    exit 1
  fi

  test "$(grep '^  label' out | sort | uniq -c | awk '{ print $1 }' | sort -u)" = 3
}

play '--edits 100000 --strings 10000 --crashes 100 --cuts 100' '--loss 10 --duplicates 10'

# Every edit conflicts with every other.
play '--edits 2000 --strings 1 --crashes 5' '--loss 10'

# Most edits are taken for abandoned, and the offices compete to settle them.
play '--edits 1000 --strings 20 --crashes 5' '--loss 90'

# Nearly all the edits are under way at once, and wait for each other.
play '--edits 10000 --strings 1000 --crashes 0' '--max-delay 100000'
