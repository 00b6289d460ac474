# Plate Spinner's Endless Round

A plate spinner has to keep running between her poles, since each plate falls if it's left for too
long. You tell this program where her poles stand, how long each plate lasts and how fast she runs.
It looks for an order of visits that she can repeat for ever, and for the best moment to take a bow.
It prints a cue sheet for her to learn, and saves an animated SVG of the act, with the near
disasters left in.

## A first act

You describe the stage in a text file. It gives her speed, and has a line for each plate. The line
says where its pole is, how long it lasts after a spin, and how long she takes to spin it again.
A `#` starts a comment. This is examples/rehearsal.stage:

    speed 2                                 # metres a second
    plate Bowl   at 0 0  lasts 12  spin 1   # metres right and back, and then seconds
    plate Saucer at 2 0  lasts 5   spin 0.4
    plate Dish   at 4 0  lasts 14  spin 0.8

Build the program, and run it on that stage:

    stet release -o out/plates
    out/plates examples/rehearsal.stage -o rehearsal.svg

It saves the picture, which you can open in a browser, and prints this cue sheet:

    Found an endless round of 4 stops.
    The longest gap for a bow is 2.20 s, at 0.80 s, after Dish.
    One lap: 100 running + 65 spinning + 55 bowing = 220 frames (8.80 s)

    seconds  frame  plate   spin  bow  run
       0.00      0  Dish      20   55   25
       4.00    100  Saucer    10        25
       5.40    135  Bowl      25        25
       7.40    185  Saucer    10        25

    plate   visits    lasts  longest wait  margin
    Bowl         1  12.00 s        7.80 s  4.20 s
    Saucer       2   5.00 s        5.00 s  0.00 s
    Dish         1  14.00 s        8.00 s  6.00 s

### Reading the cue sheet

The sheet counts time in the picture's frames, of which there are 25 in a second.

- A **stop** is one visit to a plate. She spins it, perhaps bows, and runs to the next stop.
- The **round** is the list of stops that she repeats. It may come back to a weak plate several
  times, as this one does to the Saucer.
- A **lap** is once through the round. The **seam** is the moment when one lap ends and the next
  begins.
- A **gap** is the time for which she could pause after a spin, and still drop no plate. She takes
  her **bow** in the longest one, once in each lap.

The first table has a row for each stop. It gives the time at which she takes hold of the pole, in
seconds and in frames, and then the frames for her spin, bow and run. Here she spins the Dish for 20
frames, bows for 55 and runs for 25, so she takes hold of the Saucer at frame 100. Her last run takes
her back to the Dish, and ends at the seam.

The second table shows how close each plate comes to falling. A plate **waits** from the end of one
spin until she takes hold of it again, which may be in the next lap. Its **margin** is how much
longer it would have lasted. The Saucer has none left after her bow, which is allowed, and is why
the bow can't be any longer.

If no route is found, the sheet says so. It then gives the **best attempt** in place of a round, and
names the first plate to fall. You can see that with examples/tired.stage, while
examples/matinee.stage has the same seven plates and a round that works.

### Reading the picture

The picture plays a lap over and over, with no jump at the seam. Wobbles grow as plates slow, and a
red glow warns of a near disaster. A star on the floor marks the longest gap, and gives the bow that
she takes there, or says `no bow`. A chart below the stage shows the whole gap's length, and each
plate's spin and its closest call.

## Changing the act

- `--bow 2s` keeps her bow to two seconds at most, where she would otherwise fill the whole gap. It
  doesn't change the route.
- `--seed N` may find another route, and `--effort N` searches N times longer.
- `-o` is short for `--out`. If you leave it out, the picture goes to standard output and the cue
  sheet to standard error.

The program exits with 0 for a loop, 1 if no route or no opening was found, 2 for bad input and 3 if
output was lost.

### Starting from bare poles

A round takes it that every plate is already spinning. `--opening` finds the same round, and then an
**opening**, which is a way to launch every plate and join the round. The cue sheet ends with that
opening. The picture plays it once, and then repeats the round. If there's no round, `--opening`
changes nothing.

To say how long a plate takes to start on a bare pole, end its line with `launch` and the seconds,
as in `plate Bowl at 0 0 lasts 12 spin 1 launch 3`. A launch is the same as the spin unless it's
given, and can't be less.

The simplest opening **follows the round**. She starts at one of its stops and keeps to its order,
with no bow. She launches each plate as she first comes to it, and joins at the stop after the last
launch. If that works from any stop, the opening that she's given is never longer. If no opening is
found, she's shown the **plain attempt**, which follows the round from its first stop, and the first
plate to fall in it.

### Keeping time with the band

`--tempo N` takes the beats in a minute. It finds the same round, and then shortens her bow by as few
frames as will make a lap exactly a whole number of beats. The sheet's line after `One lap:` says how
many. Its sum and tables, the picture and any opening go by that lap, while the gap that it reports
stays the same.

Her bow is already as long as the gap and `--bow` allow, so it never grows, even where one more frame
would fit. It may shrink to nothing. If no bow will do, the sheet says so, and the lap and the exit
code stay as they were. If there's no round, `--tempo` changes nothing.

## What is proved, and what is only tested

The proofs are about the plan, in whole frames and millimetres: the timed route, and what she does in
each frame. Reading the stage file comes before that, and writing the cue sheet and the SVG comes
after, so those are only tested. Nothing proves that a route is found when there is one, or an
opening that doesn't just follow the round, or that a run can't panic.

**These are checked on every run, by a check that's proved** (src/show.stet):
- In an accepted loop, no plate waits longer than it lasts, including across the seam.
- In a failed attempt, which starts with every plate freshly spun, the plate that's named does fall
  at that frame, and none falls earlier.

The same goes for an opening (src/opening.stet):
- In an accepted one, no plate waits longer than it lasts, from its launch until she first takes
  hold of it in the round. From then on its waits are the loop's.
- In a failed one, the plate that's named does fall at that frame, and none falls earlier.
- It visits every plate, and never the same one twice running, even at the join, unless there's
  only one.

If the check disagreed with the search, the program would panic before it wrote anything.

**These are proved:**
- Travel, spinning and bows add up to the route's exact frame count (src/round.stet).
- Each run has just the frames that it needs at her speed, and each spin has its plate's frames.
- The gap is the longest on this route, and the earliest if there's a tie (src/gaps.stet). A bow that
  fills it drops no plate, and a longer bow anywhere on the route would drop one.
- She bows in that gap and nowhere else, and never for longer than the gap or `--bow`. Without
  `--tempo`, she takes every whole frame that those allow. A failed attempt has no bow
  (src/search.stet).
- With `--tempo`, her bow loses the fewest frames that make the lap a whole number of beats. If
  shortening it can't do that, it stays as it was (src/tempo.stet).
- The beats that are counted for a lap take exactly as long as the lap. That doesn't cover an
  opening, which isn't fitted, so she may join the round off the beat.
- In an opening, her first visit to a plate takes its launch time, and each later one its spin time.
  Each run has just the frames that it needs, and there's no bow (src/round.stet). Running, launching
  and spinning add up to its exact frame count, but the split between them is only tested.
- If following the round from any of its stops drops no plate, she's given an opening that's no
  longer, whatever the seed or effort (src/opening_search.stet). That the routes which are tried do
  follow the round is only tested.
- The frames that are planned for the picture cover just one lap, or the opening and two laps, or
  end with a pause after the fall. Until any fall, each has her at the right stop, doing the right
  thing (src/film.stet).
- The search uses the stage that was read, `--seed` and `--effort`, and what it finds is what's sent
  to be written (src/main.stet). That includes an opening just if `--opening` was given and there's a
  round, and the opening leads into that same round.
- The picture is saved only after `--out`'s file has passed a check that follows the search. Which
  files that check lets through is only tested.
- Exit codes 0 and 1 are chosen only after both outputs were written with no error. It's 1 if the
  round or the opening drops a plate, and 0 if neither does.

**These are only tested:**
- Tests cover reading the stage file, including which way each time is rounded, and which files
  `--out` spares (src/out_file.stet).
- The cue sheet's words and tables are compared with a frame-by-frame model (src/model.tests).
- Tests play the finished picture a frame at a time (src/viewer.tests), on stages of up to four
  plates, and compare it with that model. That covers its length and its seam, where she stands and
  runs, the star and its time, the chart's band, wobbles that grow as plates slow, the near
  disasters, and which plate falls and when. In a loop, she and the words stay in the picture, going
  by a guess at the font's width. No test uses a browser, or judges how it looks. From bare poles,
  they play the opening and three laps, and check when each plate appears, its wobble and glow,
  where she is, the heading and the playhead, and that nothing jumps.
- The plates and names at a shared spot are checked to be clear of each other and of her, with each
  glow round its own plate. That's played on stages of up to ten plates, with the same guess at the
  font's width.
- On stages of up to four plates, which last up to 40 frames, whether the search finds a route is
  compared with a complete search, as is its answer that every order drops a plate. It needn't find
  the shortest route, or the longest bow that any route allows. That the best attempt is the least
  late is tested on one stage, and that a lasting plate doesn't drag the route out on another.
- On stages of up to four plates, the opening that's found is compared with a complete search, ties
  included. On larger ones, it's only compared with following the round. That a failed opening is
  the plain attempt, and that `--opening` and launches leave the round as it was, are also only
  tested.
- Tests check that `--tempo` leaves the route, the gap and a failed attempt as they were, that the
  sheet prints the right count of beats, and that the SVG's lap takes that long. The fitted bow is
  also compared with the model's, which tries longer bows as well as shorter ones.
- The built program is run on stages of up to 108 plates. test/by_the_clock.py checks its cue sheet,
  with and without an opening or a tempo, in exact seconds and metres, and the length of its loops'
  pictures.

## Limits and timings

**Stage files.** A number has up to three decimals. A time is at most an hour, a position is within
1,000 m each way, and the speed is at most 1,000 m/s. Names must differ by more than their case.

A name can't hold the word `at`, `lasts`, `spin`, `launch` or `speed`, in lower case, followed by a
word that begins with a digit, a sign or a point. So `Dish launch 5` is refused as a slip, while
`Dinner plate 2` and `Launch 2 at dawn` are names.

**Rounding.** Each time is rounded to a whole frame, against her: how long a plate lasts goes down,
and each launch, spin and run goes up. So a loop also works by the clock, but a stage that only just
works by the clock may have no route in frames. Two plates 2 m apart, with `speed 2` and
`lasts 2.5 spin 0.5`, are told that "every order of visits drops a plate" for that reason.

**Finding a round.** The search makes many small random changes to a route, and if that fails it
tries every order of visits for a while. So it may miss a route on a tight stage, even one of 8 or 9
plates, where `--effort 10` or another `--seed` can help. On stages built around a route with several
weak plates and 10% to spare, the default effort missed 3 of 36 with 12 plates and 15 of 36 with 20.
With 25% to spare it missed none. It takes under a second for 7 plates, 4 seconds for 108 and a
minute for 300.

**Finding an opening.** With up to four plates, the opening has the fewest frames possible. With
more, the search takes up to 3 seconds for 20 plates and 20 for 300, and gives the shortest that it
saw. On a tight or a large stage it may miss an opening that doesn't just follow the round, and
`--effort 10` or another `--seed` can help there too.

**The picture.** The SVG has about 25 bytes for each plate in each frame. With `--opening` it holds
the opening and two laps, so it's several times the size. Up to four poles that share a spot fan out
from it, each with its name under its plate, so that all can be seen. Five or more at one spot may
overlap, and so may poles that are merely close.

**Saving.** `--out` replaces a file only if it's empty or begins with `<svg`. For any other it writes
nothing, and exits with 2.

**Tempos.** A tempo has to be a whole number from 30 to 300. An opening's own length isn't fitted to
it. Whole frames make some tempos much easier to fit than others. A minute is 1,500 frames, so the
more factors a tempo shares with 1,500, the more laps fit it. If one doesn't fit, a nearby one may.

| Tempo | A lap has to be a multiple of |
|-|-|
| 150 | 10 frames (0.4 s) |
| 100 | 15 frames (0.6 s) |
| 120 | 25 frames (1 s) |
| 128 | 375 frames (15 s) |
| 121 | 1,500 frames (a minute) |
