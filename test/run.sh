#!/bin/sh
# Runs the built program, $PROGRAM, in an empty folder.
set -e

printf 'speed 2\nplate Solo at 0 0 lasts 4 spin 1\n' > solo
"$PROGRAM" solo -o solo.svg | grep -q 'endless round of 1 stop'
"$PROGRAM" --help | grep -q usage
