#!/bin/sh
# Runs the built program, $PROGRAM, in an empty folder.
set -e

printf 'speed 2\nplate Solo at 0 0 lasts 4 spin 1\n' > solo
"$PROGRAM" solo -o solo.svg | grep -q 'endless round of 1 stop'
"$PROGRAM" --help | grep -q usage

# The stage is safe from --out even when it comes in by a redirection.
cp solo kept
code=0
"$PROGRAM" - -o solo < solo 2> refusal || code=$?
test "$code" = 2
grep -qx 'plates: --out would overwrite the stage' refusal
cmp solo kept

# Any other file may be replaced.
"$PROGRAM" - -o kept < solo > /dev/null
cmp solo.svg kept
