# Plate Spinner's Endless Round

Finds a repeating route that keeps differently fading plates spinning, and animates it as a seamless
SVG loop, with the near disasters left in. It also prints a cue sheet for the performer.

    stet release -o out/plates
    out/plates examples/matinee.stage -o matinee.svg             # then open it in a browser
    out/plates examples/matinee.stage --bow 2s > short-bow.svg   # the cue sheet goes to standard error
    out/plates examples/tired.stage -o tired.svg                 # no route: shows the plate that falls

A stage file gives her speed, and a line for each plate. `#` starts a comment.

    speed 2                                       # metres a second
    plate Saucer      at 0 0  lasts 4   spin 0.4  # metres right and back, and then seconds
    plate Big Platter at 2 0  lasts 10  spin 1

The picture runs at 25 frames a second. Wobbles grow as plates slow, and a red glow warns of a near
disaster. A star on the floor marks the longest gap, which she fills with bows unless `--bow` limits
them. A chart below the stage shows each plate's spin and its closest call.

The search anneals, and if that fails it tries every order of visits for a while. So it may miss a
route on a large, tight stage, where `--effort 10` or another `--seed` can help. It takes under a
second for 7 plates, 4 seconds for 108 and a minute for 300. The SVG has about 25 bytes for each
plate in each frame.

It exits with 0 for a loop, 1 if no route was found, 2 for bad input and 3 if output was lost.

## How sure it is

**Checked on every run, by a check that's proved** (src/show.stet):
- In an accepted loop, no plate waits longer than it lasts, including across the seam.
- In a failed attempt, the plate that's named does fall at that frame, and none falls earlier.

**Proved** of each timed route:
- Travel, spinning and bows add up to its exact frame count.
- Each run has enough frames at her speed, and each spin has its plate's frames.

**Only tested:**
- Reading the stage file, and that the cue sheet and the picture match the timed route. That covers
  the picture's length, its seam and its growing wobbles.
- That the bow is at the route's longest gap, against a frame-by-frame model.
- That the search finds a route. On stages of up to four plates it's compared with a complete
  search, as is its answer that every order drops a plate. It needn't find the longest bow that any
  route allows.
