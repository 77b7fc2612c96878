#!/bin/sh
# Tries the built program, $PROGRAM.
set -e

"$PROGRAM" < /dev/null > out
grep -q 'BEFORE THE BULB BLOOMS' out
