# Plate Spinner's Endless Round

Finds a repeating route that keeps differently fading plates spinning, and animates it as a seamless
SVG loop, with the near disasters left in. It also prints a cue sheet for the performer.

    stet release -o out/plates
    out/plates examples/matinee.stage -o matinee.svg             # then open it in a browser
    out/plates examples/matinee.stage --bow 2s > short-bow.svg   # the cue sheet goes to standard error
    out/plates examples/tired.stage -o tired.svg                 # no route: shows the plate that falls
    out/plates examples/matinee.stage --opening -o opening.svg   # starts from bare poles
    out/plates examples/matinee.stage --tempo 120 -o band.svg    # a lap is a whole number of beats

A stage file gives her speed, and a line for each plate. `#` starts a comment.

    speed 2                                       # metres a second
    plate Saucer      at 0 0  lasts 4   spin 0.4  # metres right and back, and then seconds
    plate Big Platter at 2 0  lasts 10  spin 1 launch 3

A name can't hold the word `at`, `lasts`, `spin`, `launch` or `speed`, in lower case, followed by a
word that begins with a digit, a sign or a point. So `Dish launch 5` is refused as a slip, while
`Dinner plate 2` and `Launch 2 at dawn` are names.

The picture runs at 25 frames a second. Wobbles grow as plates slow, and a red glow warns of a near
disaster. A star on the floor marks the longest gap, which she fills with bows unless `--bow` or
`--tempo` shortens them. The star gives the bow that she takes, or says `no bow`. A chart below the
stage shows the whole gap's length, and each plate's spin and its closest call.

Up to four poles that share a spot fan out from it, each with its name under its plate, so that all
can be seen. Five or more at one spot may overlap, and so may poles that are merely close.

Each time is rounded to a whole frame, against her. So a loop also works by the clock, but a stage
that only just works by the clock may have no route in frames. Two plates 2 m apart, with `speed 2`
and `lasts 2.5 spin 0.5`, are refused for that reason.

The search anneals, and if that fails it tries every order of visits for a while. So it may miss a
route on a tight stage, even one of 8 or 9 plates, where `--effort 10` or another `--seed` can help.
On stages built around a route with several weak plates and 10% to spare, the default effort missed
3 of 36 with 12 plates and 15 of 36 with 20. With 25% to spare it missed none.
It takes under a second for 7 plates, 4 seconds for 108 and a minute for 300. The SVG has about 25
bytes for each plate in each frame.

It exits with 0 for a loop, 1 if no route or no opening was found, 2 for bad input and 3 if output
was lost. `--out` replaces a file only if it's empty or begins with `<svg`. For any other it writes
nothing, and exits with 2.

## The opening

`launch` is the time to start a plate on a bare pole. It's the same as the spin unless it's given,
and can't be less. `--opening` finds the same round, and then a way to launch every plate and join
it. The cue sheet ends with that opening. The picture plays it once, and then repeats the round.

With up to four plates, it's the opening with the fewest frames. With more, the search takes up to 3
seconds for 20 plates and 20 for 300, and gives the shortest that it saw. If she can just follow the
round from one of its stops, launching each plate as she comes to it, the opening is never longer
than that. It may miss any other on a tight or a large stage, where `--effort 10` or another `--seed`
can help. If it finds none, she's shown the plain attempt, which follows the round from its first
stop, and the first plate to fall in it. The picture holds the opening and two laps, so it's several
times the size.

## In time with the band

`--tempo N` takes the beats in a minute, as a whole number from 30 to 300. It finds the same round,
and then changes her bow by as few frames as will make a lap exactly a whole number of beats. The cue
sheet says how many, and its tables, the picture and any opening go by that lap. Her bow is already
as long as the gap and `--bow` allow, so it only ever gets shorter, and may shrink to nothing. If no
bow will do, the sheet says so, and the lap stays as it was.

Whole frames make some tempos much easier to fit than others. A minute is 1,500 frames, so the more
factors a tempo shares with 1,500, the more laps fit it. If one doesn't fit, a nearby one may.

| Tempo | A lap has to be a multiple of |
|-|-|
| 150 | 10 frames (0.4 s) |
| 100 | 15 frames (0.6 s) |
| 120 | 25 frames (1 s) |
| 128 | 375 frames (15 s) |
| 121 | 1,500 frames (a minute) |

## How sure it is

The proofs are about the plan, in whole frames and millimetres: the timed route, and what she does in
each frame. Reading the stage file comes before that, and writing the cue sheet and the SVG comes
after, so those are only tested. Nothing proves that a route is found when there is one, or an
opening that doesn't just follow the round, or that a run can't panic.

**Checked on every run, by a check that's proved** (src/show.stet):
- In an accepted loop, no plate waits longer than it lasts, including across the seam.
- In a failed attempt, which starts with every plate freshly spun, the plate that's named does fall
  at that frame, and none falls earlier.

The same goes for an opening (src/opening.stet):
- In an accepted one, no plate waits longer than it lasts, from its launch until she first takes
  hold of it in the round. From then on its waits are the loop's.
- In a failed one, the plate that's named does fall at that frame, and none falls earlier.
- It visits every plate, and never the same one twice running, even at the join, unless there's
  only one.

If the check disagreed with the search, the program would panic before it wrote anything.

**Proved:**
- Travel, spinning and bows add up to the route's exact frame count (src/round.stet).
- Each run has just the frames that it needs at her speed, and each spin has its plate's frames.
- The gap is the longest on this route, and the earliest if there's a tie (src/gaps.stet). A bow that
  fills it drops no plate, and a longer bow anywhere on the route would drop one.
- She bows in that gap and nowhere else, and never for longer than the gap or `--bow`. Without
  `--tempo`, she takes every whole frame that those allow. A failed attempt has no bow
  (src/search.stet).
- With `--tempo`, her bow loses the fewest frames that make the lap a whole number of beats. If
  shortening it can't do that, it stays as it was (src/tempo.stet).
- The beats that are counted for a lap take exactly as long as the lap. That doesn't cover an
  opening, which isn't fitted, so she may join the round off the beat.
- In an opening, her first visit to a plate takes its launch time, and each later one its spin time.
  Each run has just the frames that it needs, and there's no bow (src/round.stet). Running, launching
  and spinning add up to its exact frame count, but the split between them is only tested.
- If following the round from any of its stops drops no plate, she's given an opening that's no
  longer, whatever the seed or effort (src/opening_search.stet). That the routes which are tried do
  follow the round is only tested.
- The frames that are planned for the picture cover just one lap, or the opening and two laps, or
  end with a pause after the fall. Until any fall, each has her at the right stop, doing the right
  thing (src/film.stet).
- The search uses the stage that was read, `--seed` and `--effort`, and what it finds is what's sent
  to be written (src/main.stet). That includes an opening just if `--opening` was given and there's a
  round, and the opening leads into that same round.
- The picture is saved only after `--out`'s file has passed a check that follows the search. Which
  files that check lets through is only tested.
- Exit codes 0 and 1 are chosen only after both outputs were written with no error. It's 1 if the
  round or the opening drops a plate, and 0 if neither does.

**Only tested:**
- Reading the stage file, including which way each time is rounded, and which files `--out` spares.
- The cue sheet's words and tables, against a frame-by-frame model (src/model.tests).
- The picture. Tests play the finished SVG a frame at a time (src/viewer.tests), on stages of up to
  four plates, and compare it with that model. That covers its length and its seam, where she stands
  and runs, the star and its time, the chart's band, wobbles that grow as plates slow, the near
  disasters, and which plate falls and when. In a loop, she and the words stay in the picture, going
  by a guess at the font's width. No test uses a browser, or judges how it looks. From bare poles,
  they play the opening and three laps, and check when each plate appears, its wobble and glow, where
  she is, the heading and the playhead, and that nothing jumps.
- That the plates and names at a shared spot are clear of each other and of her, and that each glow
  is round its own plate. That's played on stages of up to ten plates, with the same guess at the
  font's width.
- That the search finds a route. On stages of up to four plates, which last up to 40 frames, it's
  compared with a complete search, as is its answer that every order drops a plate. It needn't find
  the shortest route, or the longest bow that any route allows. That the best attempt is the least
  late is tested on one stage, and that a lasting plate doesn't drag the route out on another.
- That an opening is found. On stages of up to four plates, it's compared with a complete search,
  ties included. On larger ones, it's only compared with following the round. That a failed opening
  is the plain attempt, and that `--opening` and launches leave the round as it was, are also only
  tested.
- That `--tempo` leaves the route, the gap and a failed attempt as they were, that the sheet prints
  the right count of beats, and that the SVG's lap takes that long. The fitted bow is also compared
  with the model's, which tries longer bows as well as shorter ones.
- The built program, on stages of up to 108 plates. test/by_the_clock.py checks its cue sheet, with
  and without an opening or a tempo, in exact seconds and metres, and the length of its loops'
  pictures.
