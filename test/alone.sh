#!/bin/sh
# Runs stories in which Tokyo edits alone while the others have outages through the built program,
# $PROGRAM. Each takes under a second, and would take minutes if an outage cost as much as all of
# Tokyo's edits so far.
set -eu

# Takes the events that leave Tokyo alone, and those that follow each of its edits, each separated
# by semicolons.
write_story() {
  echo "$1" | tr ';' '\n' | sed 's/^/0 /'
  awk -v events="$2" 'BEGIN {
    count = split(events, after, ";")
    for (i = 0; i < 30000; i++) {
      print i * 10000, "tokyo set s" i, 1
      for (j = 1; j <= count; j++) print i * 10000 + j * 2000, after[j]
    }
  }'
}

# Takes the same, and then the options of run. The outages can't change what's printed.
play() {
  write_story "$1" "$2" > story
  grep -e '^0 ' -e '^[0-9]* tokyo ' story | timeout 25 "$PROGRAM" run $3 > expected
  timeout 25 "$PROGRAM" run story $3 > out || { echo "$*: exited with $?"; exit 1; }
  cmp expected out
}

cut_off='tokyo cut lisbon;tokyo cut nairobi'

play "$cut_off" 'lisbon crash;lisbon restart' ''
