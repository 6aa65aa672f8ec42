#!/bin/sh
# Runs the built program, $PROGRAM, on the sample story.
set -eu
stories=$(dirname "$0")/../stories

"$PROGRAM" run "$stories/studio.txt" > out
diff "$stories/studio.out" out
