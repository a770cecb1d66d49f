#!/bin/sh
# Plays the built program, $PROGRAM. It runs in an empty folder.
set -e

printf 'ask cleo\ncall\n' | "$PROGRAM" --walk 7 > out
grep -q 'You fall in beside Cleo' out
grep -q -- '-- Too soon' out
