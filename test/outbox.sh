#!/bin/sh
# Runs long outboxes through the built program, $PROGRAM. Each takes a few seconds, and would take
# minutes if its cost grew with the square of its length.
set -eu

# Plays the file `story`, and takes its name, how many edits have to end as themselves and how many
# have to stay in an outbox, and then any more options.
play() {
  timeout 50 "$PROGRAM" run --outbox story ${4:-} > out || { echo "$1: exited with $?"; exit 1; }
  settled=$(grep -c '  depends on ' out || true)
  kept=$(grep -c -e '  held$' -e '  made as ' out || true)
  test "$settled $kept" = "$2 $3" || { echo "$1: settled $settled and kept $kept"; exit 1; }
}

# Takes an awk program that prints Tokyo's edits, and holds them until Tokyo restarts.
held() {
  printf '%s\n' '0 tokyo crash' '1000000 tokyo restart' > story
  awk "BEGIN { $1 }" >> story
}

held 'for (i = 0; i < 100000; i++) print i, "tokyo append s" i % 10000, int(i / 10000)'
play 'ten edits to each string' 100000 0
test "$(grep -c '  "0123456789"$' out)" -eq 30000

printf '%s\n' '0 lisbon crash' '0 nairobi crash' >> story
play 'the same, with no majority' 0 100000

held 'for (i = 0; i < 100000; i++) print 1, "tokyo rename a b in s" i, "s" i + 1'
play 'a chain of renames' 100000 0

held 'for (i = 0; i < 30000; i++) { print 1, "tokyo set s" i, "a"; print 3, "tokyo set s" i, "c" }
  printf "2 tokyo rename a b in"; for (i = 0; i < 30000; i++) printf " s" i; print ""'
play 'one rename of every string' 60001 0

"$PROGRAM" invent --edits 100000 --strings 10000 --crashes 100 --cuts 100 > story
play 'outages at every office' 100000 0 '--loss 10 --duplicates 10'

# Most edits become blanks at least once.
"$PROGRAM" invent --edits 1000 --strings 20 --crashes 5 > story
play 'heavy loss' 1000 0 '--loss 85'

# Takes how many withdrawals of the last run have to have taken an edit back.
taken_back() {
  taken=$(grep '  took back ' out | grep -vc 'took back nothing$' || true)
  test "$taken" = "$1" || { echo "took back $taken, and not $1"; exit 1; }
}

held 'for (i = 0; i < 100000; i++) { print 1, "tokyo set s", i; print 2, "tokyo withdraw s" }
  for (i = 0; i < 100000; i++) print 3, "tokyo withdraw s"'
play 'one string, taken back to nothing and beyond' 0 0
taken_back 100000

held 'for (i = 0; i < 100000; i++) print 1, "tokyo rename a b in shared s" i
  for (i = 1; i < 99999; i++) print 2, "tokyo withdraw s" i'
play 'renames taken from the middle of a queue' 2 0
taken_back 99998

held 'for (i = 0; i < 100000; i++) print 1, "tokyo set s" i, "a"
  for (i = 0; i < 100000; i++) print 1000000, "tokyo withdraw s" i'
play 'makings that are given up' 0 0
taken_back 100000
test "$(grep -c '  became a blank$' out)" -eq 100000

printf '%s\n' '0 tokyo cut lisbon' '0 tokyo cut nairobi' '100000000 tokyo mend lisbon' > story
awk 'BEGIN { for (i = 0; i < 100000; i++) {
  print i * 1000, "tokyo set s" i, "a"; print i * 1000 + 500, "tokyo withdraw s" i } }' >> story
play 'makings that are given up one by one, while cut off' 0 0
taken_back 100000
