#!/bin/sh
# Plays the built program, $PROGRAM. It runs in an empty folder.
set -e

# The example in README.md.
printf '%s\n' 'ask cleo' pass pass pass pass pass pass call 3 no | "$PROGRAM" --walk 7 > out
grep -q -- '-- The whole street dances' out
grep -q "That's the one" out

# A line of ten million bytes is just another slip.
{ head -c 10000000 /dev/zero | tr '\0' x; printf '\nquit\n'; } | "$PROGRAM" > out
grep -q 'Nobody quite caught that' out

# Output that's lost to a full disk is reported.
status=0
"$PROGRAM" --walk 7 < /dev/null > /dev/full 2> errors || status=$?
test "$status" -eq 1
grep -q '^slow-block: ' errors
