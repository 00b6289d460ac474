# Notes

README.md explains the words that are used here.

## Open questions about the spec
None.

## Rules that must always hold
1. In a loop that I'm given, no plate waits longer than it lasts, including across the seam.
2. Travel, spinning and bows add up to the loop's exact frame count, and each lap of the picture runs for just that long.
3. I'm never asked to run faster than my speed, or to spin or launch a plate in less time than it needs.
4. The bow is marked at the longest gap in the route. I take it there, for no longer than the gap or `--bow`, and the time at the star is the bow that I take.
5. If no route is found I'm told so, and the plate that's shown falling really is the first to fall.
6. The picture has no jump at the seam, apart from the chart's playhead, and a plate's wobble only grows until I spin it again. With an opening, nothing on the stage jumps at the join or at any later seam, and wobbles and near disasters follow each plate's true wait.
7. In an opening that I'm given, every plate is launched exactly once, and none waits longer than it lasts: in the opening, across the join or ever after.
8. Running, launching and spinning add up to the opening's exact frame count.
9. The round is the same with or without `--opening`. Without it, launches change no cue sheet or picture.
10. If following the round from any of its stops would start my act, I'm given an opening at least that short, whatever the seed or effort. If no opening is found I'm told so, and shown the plain attempt. The plate that's named really is the first to fall in it, even if that's after the join.
11. When I'm told that a lap is so many beats, it's exactly that long, on the sheet and in the picture, so I never drift from the band. To fit it, `--tempo` changes only the length of my bow, and within rules 1 and 4.
12. `--out` never destroys anything but an earlier picture. A file that it may not read is left alone, as lost output. A pipe or a device is just written to. So is a standard stream or a direct link to one, unless it was sent to a file that reads as a stage, which is bad input.

## Other rules

### The stage file
- A line ends with LF, CR LF or CR.
- A name can't hold `lasts … spin`, since that's two plates on one line. In README.md's limit on names, a digit, a sign or a point is one of `0` to `9`, `+`, `-` and `.`.
- A launch that's less than the spin as written is bad input, even if both round to the same frames.

### The act
- The same stage and options always give the same output.
- She runs in straight lines at a steady speed, and poles don't get in her way.
- A plate can't fall while she is spinning it, and its first wait begins as its launch ends.
- She never takes the same plate twice running, even at the join, unless it's the only one.
- Among routes that work, the search prefers a longer gap, but an extra stop has to add more than 0.32 s to it.
- The best attempt is the route that the search saw with the least total lateness in one lap. Its first plate may fall sooner than another route's would.
- If plates fall together, the first in the file is shown.
- An opening starts at any pole, and has no pause. She may spin plates again between the last launch and the join. Its frames end as she takes hold at a stop of the round, which she then follows exactly, bow included.
- With up to four plates, a tie between openings is broken at the first differing stop, counting the joining one, by the plate that's earlier in the file, and then by the earlier stop of the round.

### The picture
- A near disaster is a plate that has used at least 85% of its time.
- The picture of a failed attempt or a failed opening stops at the first fall, dwells for 3 s and starts again.
- Any opening's picture starts with bare poles, and each plate appears as its launch begins. The opening plays under its own sum of frames.
- The chart is the round's, even with an opening. Its playhead then appears as she joins, and stops at any fall, which gets no cross.
- The chart's band covers the bow that she takes. If there's a gap but she takes no bow, the band is a line.
- She bows to the left, except near the picture's left edge, where she and the star's words turn to the right. A long name moves inward from an edge, and the chart cuts it to 15 columns.
- Poles share a spot only if their positions are equal. In a fan of two to four, the first in the file is the tallest and leans furthest toward the picture's middle, and each name has its plate's color. She spins them all from their common foot. A fan leans to stay in the picture, and to cover as little as it can of other plates and names. Five or more stand upright.
