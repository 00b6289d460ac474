# Notes

## Open questions about the spec
- **When does a plate's wait end?** We count from the end of one spin until she takes hold of the pole again, so a plate can't fall while she is spinning it. A wait of exactly as long as the plate lasts is allowed.
- **Does she take the bow, or is it only marked?** The spec counts bows in the loop's frames, so she takes it, and it fills the longest gap unless `--bow` limits it.
- **What is the "best" attempt?** We take the route that the search saw with the least total lateness in one lap. That favors short laps, and its first plate may fall sooner than another route's would.
- **Is it enough to time the act in whole frames?** Rounding against her can refuse a stage that works by the clock. Two plates 2 m apart, with `speed 2` and `lasts 2.5 spin 0.5`, just work, but she's told that every order of visits drops a plate. A finer clock would accept more, but her cues would no longer fall on frames.
- **How hard should the search try?** It may miss a route when several weak plates need visiting between the strong ones. On stages built around such a route, with 10% to spare, it missed 3 of 36 with 12 plates and 15 of 36 with 20, and with 25% to spare it missed none. It says that there may be a route. Trying longer would slow every run.
- **Should a bow have a limit by default?** It fills the gap, so plates that last an hour make an hour's picture, of 245 MB for 100 plates. `--bow` shortens it.

## Rules that must always hold
1. In a loop that I'm given, no plate waits longer than it lasts, including across the seam.
2. Travel, spinning and bows add up to the loop's exact frame count, and the picture runs for just that long.
3. I'm never asked to run faster than my speed, or to spin a plate in less time than it needs.
4. The bow is marked at the longest gap in the route. I take it there, for no longer than `--bow`.
5. If no route is found I'm told so, and the plate that's shown falling really is the first to fall.
6. The picture has no jump at the seam, and a plate's wobble only grows until I spin it again.

## Other rules
- Times are rounded against her: how long a plate lasts goes down to a whole frame, and each spin and each run goes up. "Every order of visits drops a plate" is about those rounded times.
- She runs in straight lines at a steady speed, and poles don't get in her way. Two poles may share a spot.
- She bows at one stop in each lap, just after a spin. Of two equally long gaps, the earlier is marked.
- She bows to the left, except near the picture's left edge, where she and the star's words turn to the right. A long name moves inward from an edge, and the chart cuts it to 15 columns.
- The chart's band covers the bow that she takes, and its label gives the whole gap. With `--bow 0s` the band is a line.
- Among routes that work, the search prefers a longer gap, but an extra stop has to add more than 0.32 s to it. `--bow` doesn't change the route.
- She never spins the same plate twice running, unless it's the only one.
- A failed attempt starts with every plate freshly spun, and has no bow. Its picture stops at the first fall, dwells for 3 s and starts again. If plates fall together, the first in the file is shown.
- A near disaster is a plate that has used at least 85% of its time.
- The chart's playhead is the one part of a loop that jumps back at the seam.
- The same stage and options always give the same output.
- Numbers have up to three decimals. Times are up to an hour, positions within 1,000 m and the speed up to 1,000 m/s. Names must differ by more than their case.
- A line ends with LF, CR LF or CR. A name can't hold `lasts … spin`, since that's two plates on one line.
- `--out` never replaces a file that reads as a stage, whether or not it's the input. Nor does it replace one that it may not read.
