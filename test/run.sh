#!/bin/sh
# Tries the built program, $PROGRAM, as a reader would.
set -eu

"$PROGRAM" --seed 7 < /dev/null > out
grep -q 'The mine' out
