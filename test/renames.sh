#!/bin/sh
# Runs stories in which Tokyo catches up on wide renames through the built program, $PROGRAM. Each
# takes a few seconds, and would take minutes if each waiting edit went through a rename's list.
set -eu
. "$(dirname "$0")/helpers.sh"

# Plays the file `story`, and takes its name and the options of run. Tokyo has to end with Lisbon's
# text.
check_catches_up() {
  play 25 "$1" $2
  sed -n '/^lisbon/,/^$/p' out | grep '^  ' | grep -v '^  Ran:' > expected
  sed -n '/^tokyo/,$p' out | grep '^  ' | grep -v '^  Ran:' | cmp expected - ||
    fail "Tokyo's text isn't Lisbon's"
  expect_all_ran
}

sets() {
  awk 'BEGIN { for (i = 0; i < 100000; i++) print i * 1000, "lisbon set s" i % 10000, "cart" }'
}

# Takes its time, and how many strings it names.
rename() {
  awk "BEGIN { printf \"$1 nairobi rename cart bag in\"
    for (i = 0; i < $2; i++) printf \" s\" i; print \"\" }"
}

crashed() { printf '%s\n' '0 tokyo crash' '900000000 tokyo restart'; }

cut_off() {
  printf '%s\n' '0 tokyo cut lisbon' '0 tokyo cut nairobi' '900000000 tokyo mend lisbon'
}

{ crashed; sets; rename 50000000 10000; } > story
check_catches_up 'one rename, after a crash' ''
check_catches_up 'one rename, after a crash' '--outbox --seed 3'

{ cut_off; sets; rename 50000000 10000; } > story
check_catches_up 'one rename, after a cut' '--seed 2 --loss 20'

{ crashed; sets; for n in 1 2 3 4 5 6 7 8 9; do rename ${n}0000000 10000; done; } > story
check_catches_up 'nine renames' '--max-delay 1'

# The wide rename can have all of its own list committed, and still wait for what lies behind that.
{
  crashed
  sets
  awk 'BEGIN { for (i = 0; i < 5000; i++)
    print 49000000, "lisbon rename a b in s" i, "s" i + 5000 }'
  rename 50000000 5000
} > story
check_catches_up 'a rename of half the strings, which are tied to the rest' '--seed 4'
