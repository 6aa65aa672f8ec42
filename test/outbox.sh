#!/bin/sh
# Runs long outboxes through the built program, $PROGRAM. Each takes a few seconds, and would take
# minutes if its cost grew with the square of its length.
set -eu
. "$(dirname "$0")/helpers.sh"

# Plays the file `story`, and takes its name, how many edits have to end as themselves and how many
# have to stay in an outbox, and then any more options.
check_outboxes() {
  play 50 "$1" --outbox ${4:-}
  expect_count "$2" 'edits settled as themselves' "$(grep -c '  depends on ' out)"
  expect_count "$3" 'edits in an outbox' "$(grep -c -e '  held$' -e '  made as ' out)"
}

# Takes how many withdrawals of the last run have to have taken an edit back.
expect_taken_back() {
  expect_count "$1" 'edits taken back' "$(grep '  took back ' out | grep -vc 'took back nothing$')"
}

# Takes an awk program that prints Tokyo's edits, and holds them until Tokyo restarts.
held() {
  printf '%s\n' '0 tokyo crash' '1000000 tokyo restart' > story
  awk "BEGIN { $1 }" >> story
}

held 'for (i = 0; i < 100000; i++) print i, "tokyo append s" i % 10000, int(i / 10000)'
check_outboxes 'ten edits to each string' 100000 0
expect_count 30000 'texts in order' "$(grep -c '  "0123456789"$' out)"

printf '%s\n' '0 lisbon crash' '0 nairobi crash' >> story
check_outboxes 'the same, with no majority' 0 100000

held 'for (i = 0; i < 100000; i++) print 1, "tokyo rename a b in s" i, "s" i + 1'
check_outboxes 'a chain of renames' 100000 0

held 'for (i = 0; i < 30000; i++) { print 1, "tokyo set s" i, "a"; print 3, "tokyo set s" i, "c" }
  printf "2 tokyo rename a b in"; for (i = 0; i < 30000; i++) printf " s" i; print ""'
check_outboxes 'one rename of every string' 60001 0

"$PROGRAM" invent --edits 100000 --strings 10000 --crashes 100 --cuts 100 > story
check_outboxes 'outages at every office' 100000 0 '--loss 10 --duplicates 10'

# Most edits become blanks at least once.
"$PROGRAM" invent --edits 1000 --strings 20 --crashes 5 > story
check_outboxes 'heavy loss' 1000 0 '--loss 85'

held 'for (i = 0; i < 100000; i++) { print 1, "tokyo set s", i; print 2, "tokyo withdraw s" }
  for (i = 0; i < 100000; i++) print 3, "tokyo withdraw s"'
check_outboxes 'one string, taken back to nothing and beyond' 0 0
expect_taken_back 100000

held 'for (i = 0; i < 100000; i++) print 1, "tokyo rename a b in shared s" i
  for (i = 1; i < 99999; i++) print 2, "tokyo withdraw s" i'
check_outboxes 'renames taken from the middle of a queue' 2 0
expect_taken_back 99998

held 'for (i = 0; i < 100000; i++) print 1, "tokyo set s" i, "a"
  for (i = 0; i < 100000; i++) print 1000000, "tokyo withdraw s" i'
check_outboxes 'makings that are given up' 0 0
expect_taken_back 100000
expect_count 100000 blanks "$(grep -c '  became a blank$' out)"

printf '%s\n' '0 tokyo cut lisbon' '0 tokyo cut nairobi' '100000000 tokyo mend lisbon' > story
awk 'BEGIN { for (i = 0; i < 100000; i++) {
  print i * 1000, "tokyo set s" i, "a"; print i * 1000 + 500, "tokyo withdraw s" i } }' >> story
check_outboxes 'makings that are given up one by one, while cut off' 0 0
expect_taken_back 100000
