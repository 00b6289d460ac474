# Reviews

## 2027-01-09, at 5118dcf (after `--tempo`)

**No bug found.**

### What I tried
- 2,300 random stages of 1 to 7 plates with `--opening`, most with `--tempo` or `--bow`. A checker of
  my own agreed with each loop's waits, runs and beats. The picture of each act that succeeded had
  its lap's length. On 1,393 stages a complete search agreed with the opening's length, or that
  there's none, and on up to four plates with its ties too.
- 900 stages with extreme times, speeds and positions. None panicked, took over 12 s or drew a NaN.
- 540 stages of 5 to 40 plates built around a known route, rings around one weak plate, and grids of
  identical plates. 300 plates with `--opening --tempo 128` took 89 s on a busy machine.
- The edges of `--tempo` and `--bow`, and odd numbers. Names with markup, emoji, other scripts and the
  file's own words. A byte-order mark, a file cut short or given twice, and the program piped into
  itself. `--out` as a link, a pipe, a folder and a device.
- Six frames in Chromium, from loops, an opening, a lap five minutes in, and both kinds of failure.

### For the owner to decide
Each could hurt a user, but may be what you want. `a.stage` is:

    speed 2
    plate Saucer at 0 0 lasts 6 spin 0.4
    plate Dish at 2 0 lasts 6 spin 1

1. **`--tempo` never goes past `--bow`** (the open question in NOTES.md). `a.stage --tempo 120 --bow
   0.56s` says "no bow makes the lap fit", though one more frame fits and the gap is 3 s. With
   `--bow 2.56s` she loses 24 frames, where one more would do. The ticket's "of two equally small
   changes, take the shorter" only matters if a bow may grow, but rule 4 says that it may not.
2. **An opening can leave every lap off the beat.** With `examples/matinee.stage --opening --tempo
   120`, she joins the round's frame 267 after 303 frames. If the band starts as she does, each lap
   then begins 0.06 s before a beat. She doesn't drift, but the sheet doesn't say when the band
   should start.
3. **The star gives the gap, and not the fitted bow.** With `a.stage --tempo 120` it says "3.00 s to
   bow", but her bow is 2.60 s. If she went by the star, she'd lose 0.4 s to the band in each lap.
4. **`--out` replaces a stage that has a mistake in it.** Copy a.stage to b.stage, and change a
   `lasts 6` to `lasts 6s`. `a.stage -o b.stage` then overwrites it, and exits with 0.
5. **"Every order of visits drops a plate" can be untrue by the clock.** README.md's two plates with
   `lasts 2.5 spin 0.5` get those words, and the sheet doesn't say that rounding is the cause.
6. **The search misses routes that exist,** and says that there may be one. It missed 10 of 300
   stages of 5 to 16 plates with up to 10% to spare, and `--effort 10` found 5 of those. It missed 1
   of 240 with 25% or more to spare, which had 40 plates, and `--effort 10` didn't help.
7. **If both outputs go to one file, one is spoiled, with exit code 0.** `a.stage -o x.svg > x.svg`
   loses the cue sheet. `-o /proc/self/fd/1 > x.svg` puts it after the picture, which then isn't
   valid XML. `-o /dev/stdout` and `-o /dev/fd/1` are safe.
