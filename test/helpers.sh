# What the scripts here share. It has no #! line, so it isn't run as a test itself.

# play SECONDS NAME [OPTION...]
# Runs the file `story` through the built program, $PROGRAM, and leaves the report in `out`. Fails
# if that takes too long, or doesn't exit with 0, as when offices disagree.
play() {
  seconds=$1 name=$2
  shift 2
  played="$name${*:+, with $*}"
  timeout "$seconds" "$PROGRAM" run story "$@" > out || fail "exited with $?"
}

# The rest are about the story that was played last.

fail() {
  echo "$played: $1"
  exit 1
}

expect_all_ran() {
  if grep -q -e '^  Waiting:' -e '^  Not settled:' out; then fail 'some edits never ran'; fi
}

# expect_count EXPECTED WHAT FOUND
expect_count() {
  test "$3" -eq "$1" || fail "expected $1 $2, and found $3"
}

# Takes how many of its own edits Tokyo has to have run.
expect_tokyo_ran() {
  ran=$(sed -n '/^tokyo/,$p' out | grep '^  Ran:' | grep -o 'T[0-9]' | wc -l)
  expect_count "$1" "of Tokyo's edits to run there" "$ran"
}
