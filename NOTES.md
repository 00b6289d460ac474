# Notes

## Open questions about the spec
- **When does a plate's wait end?** We count from the end of one spin until she takes hold of the pole again, so a plate can't fall while she is spinning it. A wait of exactly as long as the plate lasts is allowed.
- **Does she take the bow, or is it only marked?** The spec counts bows in the loop's frames, so she takes it, and it fills the longest gap unless `--bow` limits it.
- **What is the "best" attempt?** We take the route that the search saw with the least total lateness in one lap.

## Rules that must always hold
1. In a loop that I'm given, no plate waits longer than it lasts, including across the seam.
2. Travel, spinning and bows add up to the loop's exact frame count, and the picture runs for just that long.
3. I'm never asked to run faster than my speed, or to spin a plate in less time than it needs.
4. The bow is marked at the longest gap in the route.
5. If no route is found I'm told so, and the plate that's shown falling really is the first to fall.
6. The picture has no jump at the seam, and a plate's wobble only grows until I spin it again.
