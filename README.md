# Plate Spinner's Endless Round

Finds a repeating route that keeps differently fading plates spinning, and animates it as a seamless
SVG loop, with the near disasters left in. It also prints a cue sheet for the performer.

    stet release -o out/plates
    out/plates examples/matinee.stage -o matinee.svg             # then open it in a browser
    out/plates examples/matinee.stage --bow 2s > short-bow.svg   # the cue sheet goes to standard error
    out/plates examples/tired.stage -o tired.svg                 # no route: shows the plate that falls

A stage file gives her speed, and a line for each plate. `#` starts a comment.

    speed 2                                       # metres a second
    plate Saucer      at 0 0  lasts 4   spin 0.4  # metres right and back, and then seconds
    plate Big Platter at 2 0  lasts 10  spin 1

The picture runs at 25 frames a second. Wobbles grow as plates slow, and a red glow warns of a near
disaster. A star on the floor marks the longest gap, which she fills with bows unless `--bow` limits
them. A chart below the stage shows each plate's spin and its closest call.

Each time is rounded to a whole frame, against her. So a loop also works by the clock, but a stage
that only just works by the clock may have no route in frames.

The search anneals, and if that fails it tries every order of visits for a while. So it may miss a
route on a tight stage, even one of 8 or 9 plates, where `--effort 10` or another `--seed` can help.
It takes under a second for 7 plates, 4 seconds for 108 and a minute for 300. The SVG has about 25
bytes for each plate in each frame.

It exits with 0 for a loop, 1 if no route was found, 2 for bad input and 3 if output was lost.

## How sure it is

The proofs begin with the stage as it was read, in whole frames and millimetres. They end with the
timed route and a list of what she does in each frame, before any text or SVG is written. They cover
the runs that finish, and don't say that a run can't panic.

**Checked on every run, by a check that's proved** (src/show.stet):
- In an accepted loop, no plate waits longer than it lasts, including across the seam.
- In a failed attempt, the plate that's named does fall at that frame, and none falls earlier.

If the check disagreed with the search, the program would panic before it wrote anything.

**Proved:**
- Travel, spinning and bows add up to the route's exact frame count (src/round.stet).
- Each run has just the frames that it needs at her speed, and each spin has its plate's frames.
- The gap is the route's longest (src/gaps.stet). A bow that fills it drops no plate. However she
  timed the same route, a longer bow would drop one, and so would as long a bow at an earlier stop.
- She bows in that gap and nowhere else, for all of it, or for the whole frames in `--bow` if that's
  less. A failed attempt has no bow (src/search.stet).
- The list of frames that's drawn has just a loop's frame count, or runs until 3 s after the fall.
  Until any fall, each frame has her at the stop and the action that the route gives (src/film.stet).
- The search is given the stage that was read, `--seed` and `--effort`, and its act is the one that's
  passed on to be written. The exit code that's chosen is 0 for a loop and 1 for a failed attempt,
  and only once two writes have succeeded (src/main.stet). What they hold is only tested.

**Only tested:**
- Reading the stage file, including which way each time is rounded, and that `--out` spares stages.
- The cue sheet's words and tables, against a frame-by-frame model (src/model.tests).
- The picture. Tests play the finished SVG a frame at a time (src/viewer.tests), on stages of up to
  four plates, and compare it with that model. That covers its length and its seam, where she stands
  and runs, the star and the chart's band at the gap, wobbles that grow as plates slow, the near
  disasters, and which plate falls and when. In a loop, she and the words stay in the picture, going
  by a guess at the font's width. No test uses a browser, or judges how it looks.
- That the search finds a route. On stages of up to four plates, which last up to 40 frames, it's
  compared with a complete search, as is its answer that every order drops a plate. It needn't find
  the shortest route, or the longest bow that any route allows. That the best attempt is the least
  late is tested on one stage, and that a lasting plate doesn't drag the route out on another.
- The built program, on stages of up to 108 plates. test/by_the_clock.py checks its cue sheet in
  exact seconds and metres, and the length of its loops' pictures.
