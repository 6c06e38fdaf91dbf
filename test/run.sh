#!/bin/sh
# Tests the built program, $PROGRAM. It runs in an empty folder.
set -eu

"$PROGRAM" --seed 7 > first
"$PROGRAM" --seed 7 > second
cmp first second
grep -q '^crashes noticed' first

code=0
"$PROGRAM" --nodes 1 2> err || code=$?
[ "$code" = 2 ]
grep -qF -- '--nodes must be at least 2' err
