# Reviews

## 2027-01-09, at 5118dcf (after `--tempo`)

**No bug found.**

### What I tried
- 2,300 random stages of 1 to 7 plates with `--opening`, most with `--tempo` or `--bow`. A checker of
  my own agreed with each loop's waits, runs and beats. The picture of each act that succeeded had
  its lap's length. On 1,393 stages a complete search agreed with the opening's length, or that
  there's none, and on up to four plates with its ties too.
- 900 stages with extreme times, speeds and positions. None panicked, took over 12 s or drew a NaN.
- 540 stages of 5 to 40 plates built around a known route, rings around one weak plate, and grids of
  identical plates. 300 plates with `--opening --tempo 128` took 89 s on a busy machine.
- The edges of `--tempo` and `--bow`, and odd numbers. Names with markup, emoji, other scripts and the
  file's own words. A byte-order mark, a file cut short or given twice, and the program piped into
  itself. `--out` as a link, a pipe, a folder and a device.
- Six frames in Chromium, from loops, an opening, a lap five minutes in, and both kinds of failure.

### For the owner to decide
Each could hurt a user, but may be what you want. `a.stage` is:

    speed 2
    plate Saucer at 0 0 lasts 6 spin 0.4
    plate Dish at 2 0 lasts 6 spin 1

1. **`--tempo` never goes past `--bow`** (the open question in NOTES.md). `a.stage --tempo 120 --bow
   0.56s` says "no bow makes the lap fit", though one more frame fits and the gap is 3 s. With
   `--bow 2.56s` she loses 24 frames, where one more would do. The ticket's "of two equally small
   changes, take the shorter" only matters if a bow may grow, but rule 4 says that it may not.
2. **An opening can leave every lap off the beat.** With `examples/matinee.stage --opening --tempo
   120`, she joins the round's frame 267 after 303 frames. If the band starts as she does, each lap
   then begins 0.06 s before a beat. She doesn't drift, but the sheet doesn't say when the band
   should start.
3. **The star gives the gap, and not the fitted bow.** With `a.stage --tempo 120` it says "3.00 s to
   bow", but her bow is 2.60 s. If she went by the star, she'd lose 0.4 s to the band in each lap.
4. **`--out` replaces a stage that has a mistake in it.** Copy a.stage to b.stage, and change a
   `lasts 6` to `lasts 6s`. `a.stage -o b.stage` then overwrites it, and exits with 0.
5. **"Every order of visits drops a plate" can be untrue by the clock.** README.md's two plates with
   `lasts 2.5 spin 0.5` get those words, and the sheet doesn't say that rounding is the cause.
6. **The search misses routes that exist,** and says that there may be one. It missed 10 of 300
   stages of 5 to 16 plates with up to 10% to spare, and `--effort 10` found 5 of those. It missed 1
   of 240 with 25% or more to spare, which had 40 plates, and `--effort 10` didn't help.
7. **If both outputs go to one file, one is spoiled, with exit code 0.** `a.stage -o x.svg > x.svg`
   loses the cue sheet. `-o /proc/self/fd/1 > x.svg` puts it after the picture, which then isn't
   valid XML. `-o /dev/stdout` and `-o /dev/fd/1` are safe.

## 2027-01-09, at 0e5b3b2 (a second look, where the first didn't go)

**No bug found.**

### What I tried
- Played 40 loops in Chromium, some with an opening or a tempo: every frame of any opening, of three
  laps, and of a lap half an hour in, or 53,498 frames in all. In each she appears just once, and
  "Brava!" and each plate's glow agree with the cue sheet. I also looked at four frames by eye.
- The rule that an extra stop has to add more than 0.32 s to the gap. In 340 loops of 4 to 50 plates,
  no one stop could be dropped for less.
- 500 tight stages of 3 to 12 plates, on which a few plates last from 2 minutes to an hour. None took
  over 4 s with `--opening`, and it found a route on all 366 that were built to have one.
- 2,000 stages of four plates, made to slow the exact search for an opening: shared spots, identical
  plates, and launches of up to 10 minutes. None took a second.
- 460 rounds of 8 to 120 plates with one slow launch, against the openings that just follow the round
  from one of its stops. See 1 below.
- Options repeated, joined and in other orders, odd file names, and full or closed outputs. Names with
  invisible characters or ones that XML forbids, names that nearly match, and numbers such as `2,500`.

### For the owner to decide
These are in addition to the seven above.

1. **The search can miss an easy opening on a very large stage.** README.md warns of that only for a
   tight one. This row of 120 plates has a gap of 42.88 s, but `--opening` says "No opening found."
   and exits with 1, even with `--bow 0s`:

       awk 'BEGIN { print "speed 3"; for (i = 0; i < 120; i++)
         print "plate P" i, "at", i * 0.8, "0 lasts", i % 4 ? 288 : 144,
           "spin 0.6 launch", i == 18 ? 72 : 0.6 }' > row.stage

   She could launch P18 first and follow the round from there, in 7,790 frames. `--seed 2` or
   `--effort 10` finds an opening, but the sheet doesn't suggest them, as it does for a missed route.
   Nor does it tell a miss from a stage that has no opening. It missed 4 of the 460, all with 120
   plates. In 116 more, all with 20 plates or over, its opening was longer than just following the
   round, once by 27%.
2. **Words in the wrong place become part of a name, with exit code 0.** In `a.stage` above, write
   `plate Dish launch 5 at 2 0 lasts 6 spin 1`. She gets an opening that launches "Dish launch 5" in
   1 s. If she took the 5 s that she meant, Saucer would fall. Likewise, `plate Dish at 3 0 plate Bowl
   at 1 0 lasts 6 spin 1` is one plate. The odd name on the sheet and the picture is the only sign.
3. **Poles that share a spot can't be told apart in the picture.** Their names are printed over each
   other. If they're three apart in the file, the later plate also covers the earlier. Here Saucer is
   about to fall at 3.3 s, but the red glow surrounds a steady Platter:

       speed 2
       plate Saucer at 0 0 lasts 3 spin 0.4
       plate Dish at 2 0 lasts 9 spin 0.4
       plate Bowl at 4 1 lasts 9 spin 0.6
       plate Platter at 0 0 lasts 14 spin 0.6
4. **Only some long numbers get a comma.** One plate with `lasts 600 spin 1` and `--tempo 300` gives
   `15000 bowing = 15,025 frames` and `one lap is 3,005 beats`. That could trip a script that reads
   the sheet, or a reader who writes decimals with a comma.
