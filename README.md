# Plate Spinner's Endless Round

Finds a repeating route that keeps differently fading plates spinning, and animates it as a seamless
SVG loop, with the near disasters left in. It also prints a cue sheet for the performer.

    stet release -o out/plates
    out/plates examples/matinee.stage -o matinee.svg             # then open it in a browser
    out/plates examples/matinee.stage --bow 2s > short-bow.svg   # the cue sheet goes to standard error
    out/plates examples/tired.stage -o tired.svg                 # no route: shows the plate that falls
    out/plates examples/matinee.stage --opening -o opening.svg   # starts from bare poles
    out/plates examples/matinee.stage --tempo 120 -o band.svg    # a lap is a whole number of beats

A stage file gives her speed, and a line for each plate. `#` starts a comment.

    speed 2                                       # metres a second
    plate Saucer      at 0 0  lasts 4   spin 0.4  # metres right and back, and then seconds
    plate Big Platter at 2 0  lasts 10  spin 1 launch 3

The picture runs at 25 frames a second. Wobbles grow as plates slow, and a red glow warns of a near
disaster. A star on the floor marks the longest gap, which she fills with bows unless `--bow` or
`--tempo` shortens them. A chart below the stage shows each plate's spin and its closest call.

Each time is rounded to a whole frame, against her. So a loop also works by the clock, but a stage
that only just works by the clock may have no route in frames. Two plates 2 m apart, with `speed 2`
and `lasts 2.5 spin 0.5`, are refused for that reason.

The search anneals, and if that fails it tries every order of visits for a while. So it may miss a
route on a tight stage, even one of 8 or 9 plates, where `--effort 10` or another `--seed` can help.
On stages built around a route with several weak plates and 10% to spare, the default effort missed
3 of 36 with 12 plates and 15 of 36 with 20. With 25% to spare it missed none.
It takes under a second for 7 plates, 4 seconds for 108 and a minute for 300. The SVG has about 25
bytes for each plate in each frame.

It exits with 0 for a loop, 1 if no route or no opening was found, 2 for bad input and 3 if output
was lost.

## The opening

`launch` is the time to start a plate on a bare pole. It's the same as the spin unless it's given,
and can't be less. `--opening` finds the same round, and then a way to launch every plate and join
it. The cue sheet ends with that opening. The picture plays it once, and then repeats the round.

With up to four plates, it's the opening with the fewest frames. With more, the search takes up to 3
seconds for 20 plates and 20 for 300, and gives the shortest that it saw. It may miss one on a tight
stage, where `--effort 10` or another `--seed` can help. If it finds none, she's shown the plain
attempt, which launches the plates in the round's order, and the first plate to fall in it. The
picture holds the opening and two laps, so it's several times the size.

## In time with the band

`--tempo N` takes the beats in a minute, as a whole number from 30 to 300. It finds the same round,
and then changes her bow by as few frames as will make a lap exactly a whole number of beats. The cue
sheet says how many, and its tables, the picture and any opening go by that lap. Her bow is already
as long as the gap and `--bow` allow, so it only ever gets shorter, and may shrink to nothing. If no
bow will do, the sheet says so, and the lap stays as it was.

Whole frames make some tempos much easier to fit than others. A minute is 1,500 frames, so the more
factors a tempo shares with 1,500, the more laps fit it. If one doesn't fit, a nearby one may.

| Tempo | A lap has to be a multiple of |
|-|-|
| 150 | 10 frames (0.4 s) |
| 100 | 15 frames (0.6 s) |
| 120 | 25 frames (1 s) |
| 128 | 375 frames (15 s) |
| 121 | 1,500 frames (a minute) |

## How sure it is

The proofs begin with the stage as it was read, in whole frames and millimetres. They end with the
timed route and a list of what she does in each frame, before any text or SVG is written. They cover
the runs that finish, and don't say that a run can't panic.

**Checked on every run, by a check that's proved** (src/show.stet):
- In an accepted loop, no plate waits longer than it lasts, including across the seam.
- In a failed attempt, the plate that's named does fall at that frame, and none falls earlier.

The same goes for an opening (src/opening.stet):
- In an accepted one, no plate waits longer than it lasts, from its launch until she first takes
  hold of it in the round. From then on its waits are the loop's.
- In a failed one, the plate that's named does fall at that frame, and none falls earlier.
- It visits every plate, and never the same one twice running, even at the join, unless there's
  only one.

If the check disagreed with the search, the program would panic before it wrote anything.

**Proved:**
- Travel, spinning and bows add up to the route's exact frame count (src/round.stet).
- Each run has just the frames that it needs at her speed, and each spin has its plate's frames.
- The gap is the route's longest (src/gaps.stet). A bow that fills it drops no plate. However she
  timed the same route, a longer bow would drop one, and so would as long a bow at an earlier stop.
- She bows in that gap and nowhere else. Without `--tempo`, it's for all of the gap, or for the
  whole frames in `--bow` if that's less. A failed attempt has no bow (src/search.stet).
- With `--tempo`, that bow loses the fewest frames that make the lap a whole number of beats. If no
  shorter bow would, it stays as it was. It's never longer than the gap or `--bow`. The beats that
  are counted for a lap take exactly as long as its frames (src/tempo.stet). That the sheet prints
  that count, and that the SVG's lap takes that long, are only tested.
- In an opening, her first visit to a plate has its launch's frames, and each later one its spin's.
  Each run has just the frames that it needs, and there's no bow (src/round.stet). Its three totals
  add up to its exact frame count. How they split between launching and spinning is only tested.
- The list of frames that's drawn has just a loop's frame count, or an opening's and two laps', or
  runs until 3 s after the fall. Until any fall, each frame has her at the stop and the action that
  the opening or the route gives (src/film.stet).
- The search is given the stage that was read, `--seed` and `--effort`, and its act is the one that's
  passed on to be written. An opening goes with it just if `--opening` was given and there's a round,
  and it leads into that round. The exit code that's chosen is 1 if either drops a plate and 0 if
  not, and only once two writes have succeeded (src/main.stet). What they hold is only tested.

**Only tested:**
- Reading the stage file, including which way each time is rounded, and that `--out` spares stages.
- The cue sheet's words and tables, against a frame-by-frame model (src/model.tests).
- The picture. Tests play the finished SVG a frame at a time (src/viewer.tests), on stages of up to
  four plates, and compare it with that model. That covers its length and its seam, where she stands
  and runs, the star and the chart's band at the gap, wobbles that grow as plates slow, the near
  disasters, and which plate falls and when. In a loop, she and the words stay in the picture, going
  by a guess at the font's width. No test uses a browser, or judges how it looks. From bare poles,
  they play the opening and three laps, and check when each plate appears, its wobble and glow, where
  she is, the heading and the playhead, and that nothing jumps.
- That the search finds a route. On stages of up to four plates, which last up to 40 frames, it's
  compared with a complete search, as is its answer that every order drops a plate. It needn't find
  the shortest route, or the longest bow that any route allows. That the best attempt is the least
  late is tested on one stage, and that a lasting plate doesn't drag the route out on another.
- That an opening is found. On stages of up to four plates, it's compared with a complete search,
  ties included. On larger ones, nothing checks how short it is. That a failed opening is the plain
  attempt, and that `--opening` and launches leave the round as it was, are also only tested.
- That `--tempo` leaves the route, the gap and a failed attempt as they were. The fitted bow is also
  compared with the model's, which tries longer bows as well as shorter ones.
- The built program, on stages of up to 108 plates. test/by_the_clock.py checks its cue sheet, with
  and without an opening or a tempo, in exact seconds and metres, and the length of its loops'
  pictures.
