#!/bin/sh
# Runs stories in which Tokyo edits alone while the others have outages through the built program,
# $PROGRAM. Each takes under a second, and would take minutes if an outage cost as much as all of
# Tokyo's edits so far.
set -eu
. "$(dirname "$0")/helpers.sh"

# Takes the events that leave Tokyo alone, and those that follow each of its edits, each separated
# by semicolons. KEY stands for the key that was edited.
write_story() {
  echo "$1" | tr ';' '\n' | sed 's/^/0 /'
  awk -v events="$2" 'BEGIN {
    count = split(events, after, ";")
    for (i = 0; i < 30000; i++) {
      print i * 10000, "tokyo set s" i, 1
      for (j = 1; j <= count; j++) {
        event = after[j]
        if (sub(/KEY$/, "s", event)) event = event i
        print i * 10000 + j * 2000, event
      }
    }
  }'
}

# Takes the same, and then the options of run. The outages can't change what's printed.
check_outages() {
  write_story "$1" "$2" > story
  grep -e '^0 ' -e '^[0-9]* tokyo ' story | timeout 25 "$PROGRAM" run $3 > expected
  play 25 "$1, then $2" $3
  cmp expected out || fail 'the outages changed the report'
}

cut_off='tokyo cut lisbon;tokyo cut nairobi'

# Each way for Tokyo to be alone, with each kind of outage that leaves it so.
for options in '' '--outbox --seed 2'; do
  for alone in "$cut_off" 'tokyo cut lisbon;nairobi crash' 'lisbon crash;nairobi crash'; do
    check_outages "$alone" 'lisbon cut nairobi;lisbon mend nairobi' "$options"
  done

  check_outages "$cut_off" 'lisbon crash;lisbon restart' "$options"
  check_outages 'tokyo cut lisbon;nairobi crash' 'lisbon crash;lisbon restart' "$options"
  check_outages "$cut_off" 'lisbon crash;lisbon mend tokyo;lisbon cut tokyo;lisbon restart' \
    "$options"

  # These events do nothing.
  check_outages "$cut_off" 'lisbon cut tokyo;tokyo restart' "$options"
done

# A withdrawal leaves Tokyo an edit to take over, among all those that it would only repeat.
check_outages "$cut_off" 'tokyo withdraw KEY;lisbon crash;lisbon restart' --outbox
