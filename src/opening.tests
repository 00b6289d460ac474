import ./model
import ./samples { Life, Sample, pair, trio }
import ./search

test "her first visit is the launch, and the frames end as she joins" {
  opened = judge(pair(9).show, [0, 1, 0], 1)
  expect opened.path.stops.map(stop => stop.hold) == [9, 5, 2] and opened.path.frames == 25
  expect opened.totals() == Totals { running: 9, launching: 14, spinning: 2 }
}

test "a plate's first wait begins as its launch ends, and may be just as long as it lasts" {
  expect judge(pair(14).show, [1, 0], 1).fall is none
  expect judge(pair(15).show, [1, 0], 1).fall == Fall { plate: 1, frame: 25 }
}

test "a plate can fall after the join" {
  var stage = trio().show.stage
  stage.plates[2].launch = 15
  late = judge(search.with_bow(stage, [0, 1, 2, 1], none).show, [0, 1, 2], 1)
  expect late.path.frames == 30 and late.fall == Fall { plate: 0, frame: 64 }
}

test "the plain attempt joins at the stop after the last launch, which may be the first" {
  expect plain_attempt(trio().show).path.route() == [0, 1, 2]
    and plain_attempt(trio().show).joins == 3
  expect plain_attempt(pair(9).show).path.route() == [0, 1]
    and plain_attempt(pair(9).show).joins == 0
}

test "following the round from any stop keeps to its order, and joins after the last launch" (
  sample: Sample,
) {
  show = sample.tidy(none).show
  lap = show.round.route()
  for from in 0..lap.size {
    followed = following(show, from)
    count = followed.path.route().size
    expect followed.path.route() == (lap + lap)[from..from + count]
    expect followed.is_launch(Size(count - 1)) and followed.joins == (from + count) % lap.size
  }
}

test "agrees with playing the opening and three laps a frame at a time" (
  sample: Sample,
  limit: Life?,
) {
  act = sample.tidy(limit)
  (stage, lap) = (act.show.stage, act.show.round.stops)
  for opened in [sample.opening(act), plain_attempt(act.show)] {
    held = model.whole_act(stage, opened.path.route(), lap, opened.joins)
    expect opened.path.frames + 3 * act.show.round.frames == held.size
    expect opened.totals().launching == stage.plates.sum(plate => plate.launch)
    expect opened.fall.map(fall => (fall.plate, fall.frame))
      == model.first_fall_after_launch(stage, held)
  }
}
