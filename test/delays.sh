#!/bin/sh
# Runs busy strings on slow networks through the built program, $PROGRAM, which exits with 1 if
# offices disagree. Each costs a few times what it does on a quick network, and would take minutes
# if each commit searched all the edits that are waiting.
set -eu
. "$(dirname "$0")/helpers.sh"

# Takes the options of invent, and then those of run. The time limit goes by how long the same story
# takes with no options.
check_slowdown() {
  "$PROGRAM" invent $1 > story
  start=$(date +%s)
  play 100 "$1"
  limit=$((8 * ($(date +%s) - start + 1)))
  play $limit "$1" $2
  expect_all_ran
}

check_slowdown '--edits 20000 --strings 100' '--max-delay 10000'
check_slowdown '--edits 5000 --strings 1 --crashes 0' '--max-delay 1000'

# Other seeds, and other numbers of edits to each string.
check_slowdown '--edits 40000 --strings 200 --seed 2' '--max-delay 20000 --seed 2'
check_slowdown '--edits 60000 --strings 1000' '--max-delay 50000 --seed 4'
check_slowdown '--edits 60000 --strings 1000' '--max-delay 50000 --outbox'

# Each blank runs at once, so all that waited for it have to find something else that's missing.
check_slowdown '--edits 30000 --strings 150 --crashes 20 --cuts 20' '--max-delay 10000 --loss 10'
