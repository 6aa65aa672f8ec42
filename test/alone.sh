#!/bin/sh
# Runs stories in which Tokyo edits alone through the built program, $PROGRAM. Each takes about a
# second at most, and would take minutes if each tick, or each of the others' outages, cost as much
# as all of Tokyo's edits so far.
set -eu
. "$(dirname "$0")/helpers.sh"
edits=30000

# Takes the events that leave Tokyo alone, and those that follow each of its edits, each separated
# by semicolons. KEY stands for the key that was edited.
write_story() {
  echo "$1" | tr ';' '\n' | sed 's/^/0 /'
  awk -v edits=$edits -v events="$2" 'BEGIN {
    count = split(events, after, ";")
    for (i = 0; i < edits; i++) {
      print i * 10000, "tokyo set s" i, 1
      for (j = 1; j <= count; j++) {
        event = after[j]
        if (sub(/KEY$/, "s", event)) event = event i
        print i * 10000 + j * 2000, event
      }
    }
  }'
}

# Takes the same, and then the options of run. The outages can't change what's printed.
check_outages() {
  write_story "$1" "$2" > story
  grep -e '^0 ' -e '^[0-9]* tokyo ' story | timeout 25 "$PROGRAM" run $3 > expected
  play 25 "$1, then $2" $3
  cmp expected out || fail 'the outages changed the report'
}

cut_off='tokyo cut lisbon;tokyo cut nairobi'

# Each way for Tokyo to be alone, with each kind of outage that leaves it so.
for options in '' '--outbox --seed 2'; do
  for alone in "$cut_off" 'tokyo cut lisbon;nairobi crash' 'lisbon crash;nairobi crash'; do
    check_outages "$alone" 'lisbon cut nairobi;lisbon mend nairobi' "$options"
  done

  check_outages "$cut_off" 'lisbon crash;lisbon restart' "$options"
  check_outages 'tokyo cut lisbon;nairobi crash' 'lisbon crash;lisbon restart' "$options"
  check_outages "$cut_off" 'lisbon crash;lisbon mend tokyo;lisbon cut tokyo;lisbon restart' \
    "$options"

  # These events do nothing.
  check_outages "$cut_off" 'lisbon cut tokyo;tokyo restart' "$options"
done

# A withdrawal leaves Tokyo an edit to take over, among all those that it would only repeat.
check_outages "$cut_off" 'tokyo withdraw KEY;lisbon crash;lisbon restart' --outbox

# Takes the milliseconds between the edits, and the offices that each make one then.
unrelated() {
  for office in $2; do
    awk "BEGIN { for (i = 0; i < $edits; i++) print i * $1, \"$office set $office\" i, 1 }"
  done
}

# Each way for Tokyo to be alone, while it edits quickly or slowly, and Lisbon does too or doesn't.
# It has to run all its edits once it has company again.
for outage in \
  '0 tokyo cut lisbon;0 tokyo cut nairobi' \
  '0 tokyo cut lisbon;0 nairobi crash' \
  '0 lisbon crash;0 nairobi crash'
do
  for pause in 100 60000; do
    for editors in tokyo 'tokyo lisbon'; do
      {
        echo "$outage;9000000000 lisbon restart;9000000000 tokyo mend lisbon" | tr ';' '\n'
        unrelated $pause "$editors"
      } > story
      play 25 "$outage, with edits by $editors every $pause ms"
      expect_tokyo_ran $edits
    done
  done
done
