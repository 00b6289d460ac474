#!/bin/sh
# Runs the built program, $PROGRAM, in an empty folder.
set -e

printf 'speed 2\nplate Solo at 0 0 lasts 4 spin 1\n' > solo
"$PROGRAM" solo -o solo.svg | grep -q 'endless round of 1 stop'
"$PROGRAM" --help | grep -q usage

# The stage is safe from --out, however it comes in.
cp solo kept
ln -s solo link
for command in '"$PROGRAM" - -o solo < solo' '"$PROGRAM" - -o solo <> solo' \
  'cat solo | "$PROGRAM" - -o solo' '"$PROGRAM" solo -o link'; do
  code=0
  sh -c "$command" 2> refusal || code=$?
  test "$code" = 2
  grep -qx "plates: --out would overwrite [a-z]*, which isn't a picture" refusal
  cmp solo kept
done

# So is any other file, however large, and even if the cue sheet is sent to it as well.
echo 'Ask the band for 120.' > notes
cp notes kept
truncate -s 1G film
for command in '"$PROGRAM" solo -o notes >> notes' '"$PROGRAM" solo -o film'; do
  code=0
  sh -c "$command" 2> refusal || code=$?
  test "$code" = 2
  grep -q 'would overwrite' refusal
done
cmp notes kept
rm film

# A pipe or a device is just written to.
mkfifo pipe
"$PROGRAM" solo -o pipe > /dev/null &
cmp solo.svg pipe
wait $!
"$PROGRAM" solo -o /dev/null > /dev/null

# A standard stream adds to the file that it was sent to, unless that's a stage.
ln -s /dev/stdout stream
for redirected in '/dev/stdout >>' '/dev/fd/1 >>' '/proc/self/fd/1 >>' 'stream >>' '/dev/stderr 2>>'; do
  cp notes log
  sh -c "\"\$PROGRAM\" solo -o $redirected log" > /dev/null 2>&1
  cat notes solo.svg > expected
  head -c "$(wc -c < expected)" log | cmp expected -

  cp solo log
  code=0
  sh -c "\"\$PROGRAM\" solo -o $redirected log" > /dev/null 2>&1 || code=$?
  test "$code" = 2
  head -c "$(wc -c < solo)" log | cmp solo -
done

# A cue sheet that can't be written is lost output.
code=0
"$PROGRAM" solo > /dev/null 2> /dev/full || code=$?
test "$code" = 3

# However standard output is asked for, it gets the picture alone, and the cue sheet isn't lost.
for option in '' '-o /dev/stdout' '-o /dev/fd/1'; do
  "$PROGRAM" solo $option > printed.svg 2> sheet
  cmp solo.svg printed.svg
  grep -q 'endless round of 1 stop' sheet
done

# Checks that a row of plates, of which one is slow to launch, gets an opening of at most so many
# frames. Those are what it takes to launch that one first, and follow the round from there.
check_row() {
  awk -v count="$1" -v lasts="$2" -v slow="$3" 'BEGIN {
    print "speed 3"
    for (i = 0; i < count; i++)
      print "plate P" i, "at", i * 0.8, "0 lasts", (i % 4 ? 2 * lasts : lasts), "spin 0.6",
        (i == slow ? "launch " lasts / 2 : "")
  }' > row
  "$PROGRAM" row --opening -o /dev/null > sheet
  test "$(sed -n 's/^Opening: .* = \(.*\) frames.*/\1/p' sheet | tr -d ,)" -le "$4"
}

check_row 20 24 16 886
check_row 120 144 18 7790
