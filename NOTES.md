# Notes

## Open questions about the spec
None.

## Rules that must always hold
1. In a loop that I'm given, no plate waits longer than it lasts, including across the seam.
2. Travel, spinning and bows add up to the loop's exact frame count, and each lap of the picture runs for just that long.
3. I'm never asked to run faster than my speed, or to spin a plate in less time than it needs.
4. The bow is marked at the longest gap in the route. I take it there, for no longer than `--bow`.
5. If no route is found I'm told so, and the plate that's shown falling really is the first to fall.
6. The picture has no jump at the seam, and a plate's wobble only grows until I spin it again. With an opening, nothing on the stage jumps at the join or at any later seam, and wobbles and near disasters follow each plate's true wait.
7. In an opening that I'm given, every plate is launched exactly once, and none waits longer than it lasts: in the opening, across the join or ever after.
8. Running, launching and spinning add up to the opening's exact frame count, and I'm never asked to run, launch or spin faster than I can.
9. The round is the same with or without `--opening`. Without it, launches change no cue sheet or picture.
10. If no opening is found I'm told so, and the plate that's named really is the first to fall in the plain attempt, even if that's after the join.
11. When I'm told that a lap is so many beats, it's exactly that long, on the sheet and in the picture, so I never drift from the band.
12. `--out` never destroys anything but an earlier picture.
13. If following the round would start my act, I'm given an opening at least that short, whatever the seed or effort. To follow the round is to do as the plain attempt does, but from any of its stops.
14. The time at the star is the bow that I take.

## Other rules
- A wait runs from the end of a launch or a spin until she takes hold of the pole again, so a plate can't fall while she is spinning it. A wait of exactly as long as the plate lasts is allowed.
- She takes the bow. It fills the longest gap, unless `--bow` limits it or `--tempo` shortens it.
- The best attempt is the route that the search saw with the least total lateness in one lap. Its first plate may fall sooner than another route's would.
- Times are in whole frames, and are rounded against her: how long a plate lasts goes down, and each launch, spin and run goes up. "Every order of visits drops a plate" is about those rounded times.
- She runs in straight lines at a steady speed, and poles don't get in her way. Two poles may share a spot.
- Poles share a spot only if their positions are equal. In a fan of two to four, the first in the file is the tallest and leans furthest toward the picture's middle, and each name has its plate's color. She spins them all from their common foot. A fan leans to stay in the picture, and to cover as little as it can of other plates and names. Five or more stand upright.
- She bows at one stop in each lap, just after a spin. Of two equally long gaps, the earlier is marked.
- She bows to the left, except near the picture's left edge, where she and the star's words turn to the right. A long name moves inward from an edge, and the chart cuts it to 15 columns.
- The chart's band covers the bow that she takes, and its label gives the whole gap. If there's a gap but she takes no bow, the band is a line.
- Among routes that work, the search prefers a longer gap, but an extra stop has to add more than 0.32 s to it. `--bow` doesn't change the route.
- She never takes the same plate twice running, even at the join, unless it's the only one.
- A failed attempt at a round starts with every plate freshly spun, and has no bow. Its picture stops at the first fall, dwells for 3 s and starts again. If plates fall together, the first in the file is shown.
- A near disaster is a plate that has used at least 85% of its time.
- The chart's playhead is the one part of a loop that jumps back at the seam.
- The same stage and options always give the same output.
- Numbers have up to three decimals. Times are up to an hour, positions within 1,000 m and the speed up to 1,000 m/s. Names must differ by more than their case.
- A line ends with LF, CR LF or CR. A name can't hold `lasts … spin`, since that's two plates on one line. In README.md's limit on names, a digit, a sign or a point is one of `0` to `9`, `+`, `-` and `.`.
- `--out` replaces an existing file only if it's empty or begins with `<svg`. Any other is bad input, and one that it may not read is lost output. Pipes and devices are just written to. So is a standard stream or a direct link to one, unless it was sent to a file that reads as a stage.
- A launch takes as long as the spin unless the plate's line gives one. One that's less than the spin as written is bad input, even if both round to the same frames.
- If there's no round, `--opening` changes nothing.
- An opening starts at any pole, and has no pause or bow. Her first visit to each plate is its launch. Its frames end as she takes hold at a stop of the round, which she then follows exactly, bow included.
- She may spin plates again between the last launch and the join. Only the plain attempt has to join straight after its last launch.
- With up to four plates, the opening has the fewest frames. A tie is broken at the first differing stop, counting the joining one, by the plate that's earlier in the file, and then by the earlier stop of the round. With more plates it's a short one, and `--effort` tries harder.
- The plain attempt follows the round's order from its first stop, with no bow, and joins at the stop after the last launch. It's given, with exit code 1, only if it drops a plate and no opening was found. Its picture starts from bare poles, and ends as any failed attempt's does.
- An opening's picture starts with bare poles, and each plate appears as its launch begins. The opening plays once, under its own sum of frames, and then the round repeats. The chart is the round's, with no playhead until she joins.
- A failed opening keeps the round's chart, with no cross on it. Its playhead appears only if she joins before the fall, and stops at the fall.
- `--tempo` is a whole number of beats a minute, from 30 to 300, and anything else is bad input. If there's no route, it changes nothing.
- `--tempo` changes only the length of her bow, by the fewest frames that make a lap a whole number of beats, and within rules 1 and 4. The bow may shrink to nothing. The route and the gap that's reported stay, and the sheet's sum and tables, the picture and any opening go by the fitted lap.
- `--tempo` never takes the bow past `--bow`, even where a longer bow is nearer or is the only one that fits. With `--bow 0s`, a lap fits only if it did already.
- The line after `One lap:` gives the lap's beats. If no bow that she may take will do, it says so, and the lap and the exit code stay as they were.
- An opening's own length isn't fitted to the beat.
