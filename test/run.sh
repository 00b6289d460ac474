#!/bin/sh
# Runs the built program, $PROGRAM, in an empty folder.
set -e

printf 'speed 2\nplate Solo at 0 0 lasts 4 spin 1\n' > solo
"$PROGRAM" solo -o solo.svg | grep -q 'endless round of 1 stop'
"$PROGRAM" --help | grep -q usage

# The stage is safe from --out, however it comes in.
cp solo kept
ln -s solo link
for command in '"$PROGRAM" - -o solo < solo' '"$PROGRAM" - -o solo <> solo' \
  'cat solo | "$PROGRAM" - -o solo' '"$PROGRAM" solo -o link'; do
  code=0
  sh -c "$command" 2> refusal || code=$?
  test "$code" = 2
  grep -qx 'plates: --out would overwrite a stage' refusal
  cmp solo kept
done

# A file that isn't a stage may be replaced.
"$PROGRAM" - -o refusal < solo > /dev/null
cmp solo.svg refusal

# A cue sheet that can't be written is lost output.
code=0
"$PROGRAM" solo > /dev/null 2> /dev/full || code=$?
test "$code" = 3

# However standard output is asked for, it gets the picture alone, and the cue sheet isn't lost.
for option in '' '-o /dev/stdout' '-o /dev/fd/1'; do
  "$PROGRAM" solo $option > printed.svg 2> sheet
  cmp solo.svg printed.svg
  grep -q 'endless round of 1 stop' sheet
done
