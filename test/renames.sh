#!/bin/sh
# Runs stories in which Tokyo catches up on wide renames through the built program, $PROGRAM. Each
# takes a few seconds, and would take minutes if each waiting edit went through a rename's list.
set -eu

# Plays the file `story`, and takes its name and the options of run. Tokyo has to end with Lisbon's
# text.
play() {
  timeout 25 "$PROGRAM" run story $2 > out || { echo "$*: exited with $?"; exit 1; }
  sed -n '/^lisbon/,/^$/p' out | grep '^  ' | grep -v '^  Ran:' > expected
  sed -n '/^tokyo/,$p' out | grep '^  ' | grep -v '^  Ran:' | cmp expected -
  if grep -q -e '^  Waiting:' -e '^  Not settled:' out; then
    echo "$*: some edits never ran"
    exit 1
  fi
}

sets() {
  awk 'BEGIN { for (i = 0; i < 100000; i++) print i * 1000, "lisbon set s" i % 10000, "cart" }'
}

# Takes its time, and how many strings it names.
rename() {
  awk "BEGIN { printf \"$1 nairobi rename cart bag in\"
    for (i = 0; i < $2; i++) printf \" s\" i; print \"\" }"
}

crashed() { printf '%s\n' '0 tokyo crash' '900000000 tokyo restart'; }

{ crashed; sets; rename 50000000 10000; } > story
play 'one rename, after a crash' ''
