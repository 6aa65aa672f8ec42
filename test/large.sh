#!/bin/sh
# Runs large stories through the built program, $PROGRAM, which exits with 1 if offices disagree.
set -eu
. "$(dirname "$0")/helpers.sh"

# Takes the options of invent, and then those of run. The three offices have to end with one text.
check_one_text() {
  "$PROGRAM" invent $1 > story
  play 50 "$1" $2
  expect_all_ran
  copies=$(grep '^  label' out | sort | uniq -c | awk '{ print $1 }' | sort -u)
  test "$copies" = 3 || fail 'the offices have different texts'
}

check_one_text '--edits 100000 --strings 10000 --crashes 100 --cuts 100' \
  '--loss 10 --duplicates 10'

# Every edit conflicts with every other.
check_one_text '--edits 2000 --strings 1 --crashes 5' '--loss 10'

# Most edits are taken for abandoned, and the offices compete to settle them.
check_one_text '--edits 1000 --strings 20 --crashes 5' '--loss 90'

# Nearly all the edits are under way at once, and wait for each other.
check_one_text '--edits 10000 --strings 1000 --crashes 0' '--max-delay 100000'
