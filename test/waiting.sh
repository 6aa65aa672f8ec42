#!/bin/sh
# Runs stories in which many edits wait for a long time through the built program, $PROGRAM. Each
# takes about a second, and would take minutes if its cost grew with the square of its length.
set -eu
edits=30000

# Plays the file `story`, and takes its name and how many edits Tokyo has to run.
play() {
  timeout 25 "$PROGRAM" run story > out || { echo "$1: exited with $?"; exit 1; }
  ran=$(sed -n '/^tokyo/,$p' out | grep '^  Ran:' | grep -o 'T[0-9]' | wc -l)
  test "$ran" -eq "$2" || { echo "$1: ran $ran edits"; exit 1; }
}

# Renames at Tokyo, each of which shares a string with the one before.
chain() {
  awk -v n=$edits 'BEGIN { for (i = 0; i < n; i++) print "60 tokyo rename a b in s" i, "s" i + 1 }'
}

{
  printf '%s\n' '0 lisbon set s0 x' '1 lisbon crash' '400 nairobi crash'
  chain
} > story
play 'a chain that waits for good' 0

{
  printf '%s\n' '0 lisbon set s0 x' '0 nairobi set s0 y' '1 lisbon crash' '1 nairobi crash'
  echo '2 lisbon restart'
  chain
} > story
play 'a chain that waits for two abandoned edits' $edits
