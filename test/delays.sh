#!/bin/sh
# Runs busy strings on slow networks through the built program, $PROGRAM, which exits with 1 if
# offices disagree. Each costs a few times what it does on a quick network, and would take minutes
# if each commit searched all the edits that are waiting.
set -eu

# Takes a limit in seconds, the options of invent, and then those of run.
play() {
  "$PROGRAM" invent $2 > story
  timeout $1 "$PROGRAM" run story $3 > out || { echo "$2 $3: exited with $?"; exit 1; }
  if grep -q -e '^  Waiting:' -e '^  Not settled:' out; then
    echo "$2 $3: some edits never ran"
    exit 1
  fi
}

play 30 '--edits 20000 --strings 100' '--max-delay 10000'
play 150 '--edits 10000 --strings 1 --crashes 0' '--max-delay 1000'
