import ./model
import ./samples { Sample, row }
import ./stage_file

const quick = Settings { changes: 300 }

fn Act.route(self) -> List<Size> { @show.round.route() }

fn Act.visits(self, plate: Size) -> Int { @route().count(each_plate => each_plate == plate) }

test "she returns more often to a weak plate" {
  act = plan(row([(-4, 60, 1), (0, 9, 1), (4, 60, 1), (3, 60, 3)]), quick)
  expect act.show.fall is none
  expect [act.visits(0), act.visits(1), act.visits(2), act.visits(3)] == [1, 3, 1, 1]
}

test "one plate is spun once, and she bows for as long as it lasts" {
  act = plan(row([(0, 50, 5)]), quick)
  expect act.route() == [0] and act.show.round.frames == 55
}

test "the best attempt at an impossible stage drops the weak plate" {
  act = plan(row([(0, 100, 1), (10, 5, 1)]), quick)
  expect act.verdict is :impossible and act.show.fall?.plate == 1
}

test "the model agrees with each plan, and allows no longer bow" (sample: Sample) {
  stage = sample.stage()
  act = plan(stage, Settings { seed: sample.seed, changes: 10 })
  gap = if act.verdict is :endless(longest) { longest } else { Gap { after: 0, frames: 0 } }
  held = model.hands(stage, act.route(), gap.after, gap.frames)
  expect act.show.round.frames == held.size
  expect act.show.fall.map(fall => (fall.plate, fall.frame)) == model.first_fall(stage, held)
  for after in 0..act.route().size {
    longer = model.hands(stage, act.route(), after, gap.frames + 1)
    expect model.first_fall(stage, longer) is not none
  }
}

test "a search that was cut short doesn't call the stage impossible" {
  stage = row([(0, 7, 1), (2, 7, 1), (4, 7, 1)])
  expect plan(stage, quick).verdict is :impossible
  expect plan(stage, Settings { ..quick, budget: 0 }).verdict is :not_found
}

test "more effort takes a search further" {
  stage = row([(0, 7, 1), (2, 7, 1), (4, 7, 1)])
  brief = Settings { changes: 0, budget: 1 }
  expect plan(stage, brief).verdict is :not_found
  expect plan(stage, Settings { ..brief, effort: 100 }).verdict is :impossible
}

test "more effort anneals from more starts" {
  stage = row([(-4, 60, 1), (0, 9, 1), (4, 60, 1), (3, 60, 3), (-3, 60, 2)])
  var scores = List<anneal.Score>()
  for effort in [1, 100] {
    var rng = random.new(1)
    scores.push(best_from_tours(stage, Settings { changes: 3, effort }, edit rng).score)
  }

  expect scores[1] < scores[0]
}

test "she never spins a plate twice running, even across the seam" (sample: Sample) {
  route = plan(sample.stage(), Settings { seed: sample.seed, changes: 10 }).route()
  expect route.size == 1 or every i, plate in route { plate != route[(i + 1) % route.size] }
}

test "an extra stop has to add more than 8 frames to the gap" {
  // Coming back to the middle plate between the others shortens its wait by a spin and two runs.
  expect plan(row([(-3, 90, 2), (0, 30, 1), (3, 90, 2)]), quick).route().size == 3
  expect plan(row([(-3, 90, 3), (0, 30, 1), (3, 90, 3)]), quick).route().size == 4
}

test "the best attempt is the least late, and not the shortest" {
  // One tour leaves the middle plate 9 frames late. Two visits leave it 2 frames late each time.
  act = plan(row([(-3, 90, 1), (0, 5, 1), (3, 90, 1)]), quick)
  expect act.show.fall?.plate == 1 and [act.visits(0), act.visits(1), act.visits(2)] == [1, 2, 1]
}

test "a small stage gets a loop just when it has one" (sample: Sample) {
  verdict = plan(sample.stage(), Settings { changes: 0 }).verdict
  if model.has_route(sample.stage()) {
    expect verdict is :endless(_)
  } else {
    expect verdict is :impossible
  }
}

test "a limit shortens the bow, and changes neither the route nor the gap" (
  sample: Sample,
  limit: samples.Life,
) {
  settings = Settings { seed: sample.seed, changes: 10 }
  free = plan(sample.stage(), settings)
  limited = plan(sample.stage(), Settings { ..settings, bow_limit: limit })
  expect limited.route() == free.route() and limited.verdict == free.verdict
  expect limited.show.round.stops.map(stop => stop.bow)
    == free.show.round.stops.map(stop => min(stop.bow, limit))
}

test "a tempo gets the model's nearest bow that fits, or else leaves the lap as it was" (
  sample: Sample,
  limit: samples.Life?,
  given: Tempo,
) {
  planned = sample.endless(limit)
  (stage, route) = (planned.show.stage, sample.route())
  (after, _) = model.longest_gap(stage, route)
  for tempo in samples.tempos(given) {
    act = with_bow(stage, route, limit, tempo)
    bow = model.fitted_bow(stage, route, limit, tempo) else planned.show.round.stops[after].bow
    expect act.show.round.stops[after].bow == bow
    expect act.show.round.frames == model.hands(stage, route, after, Size(bow)).size
  }
}

fn Act.spins_and_runs(self) -> List<(Int, Int)> {
  @show.round.stops.map(stop => (stop.hold, stop.run))
}

test "a tempo changes no route, spin, run or gap, and nothing in a failed attempt" (
  sample: Sample,
  limit: samples.Life?,
  given: Tempo,
) {
  settings = Settings { seed: sample.seed, changes: 10, bow_limit: limit }
  free = plan(sample.stage(), settings)
  for tempo in [given, 300] {
    fitted = plan(sample.stage(), Settings { ..settings, tempo })
    expect fitted.route() == free.route() and fitted.verdict == free.verdict
    expect fitted.spins_and_runs() == free.spins_and_runs()
    if free.show.fall is none { expect fitted.tempo == tempo } else { expect fitted == free }
  }
}

// Annealing often misses this stage's routes. One has 24 stops, and takes under a minute.
fn tight_with_one_lasting(seconds: Int) -> Stage {
  text = """
    speed 2
    plate P0 at 2.0 4.0 lasts 62.98 spin 2
    plate P1 at 1.1 4.8 lasts 35.70 spin 1
    plate P2 at 7.3 1.7 lasts 17.66 spin 0.1
    plate P3 at 0.8 2.4 lasts 16.62 spin 2
    plate P4 at 1.9 3.1 lasts 14.92 spin 0.5
    plate P5 at 3.2 2.5 lasts {seconds} spin 2
    plate P6 at 2.6 4.1 lasts 13.11 spin 0.5
    plate P7 at 0.3 4.3 lasts 13.60 spin 0.5
    plate P8 at 1.0 4.0 lasts 55.85 spin 1
    """
  stage_file.parse(text) catch mistake { panic("{mistake.message()}") }
}

test "a plate that lasts an hour doesn't make the loop an hour long" {
  set_time_limit(120s)
  act = plan(tight_with_one_lasting(3600))
  expect act.show.fall is none and act.route().size <= 100
}

type Lasting = Int where 60 <= it <= 3600

test "a route stays short, whichever search finds it and however long a plate lasts" (
  seconds: Lasting,
  seed: u8,
) {
  set_time_limit(120s)
  act = plan(tight_with_one_lasting(seconds), Settings { seed, changes: 1500 })

  // The complete search repeats a pattern of 117 stops here, and she never needs it twice.
  expect act.route().size < 2 * 117
}
