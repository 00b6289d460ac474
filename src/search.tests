import ./model
import ./samples { Sample, row }

const quick = Settings { changes: 300 }

fn Act.route(self) -> List<Size> { @show.round.stops.map(stop => stop.plate) }

fn Act.visits(self, plate: Size) -> Int { @route().count(each_plate => each_plate == plate) }

test "she returns more often to a weak plate" {
  act = plan(row([(-4, 60, 1), (0, 9, 1), (4, 60, 1), (3, 60, 3)]), quick)
  expect act.show.fall is none
  expect [act.visits(0), act.visits(1), act.visits(2), act.visits(3)] == [1, 3, 1, 1]
}

test "one plate is spun once, and she bows for as long as it lasts" {
  act = plan(row([(0, 50, 5)]), quick)
  expect act.route() == [0] and act.show.round.frames == 55
}

test "the best attempt at an impossible stage drops the weak plate" {
  act = plan(row([(0, 100, 1), (10, 5, 1)]), quick)
  expect act.verdict is :impossible and act.show.fall?.plate == 1
}

test "the model agrees with each plan, and allows no longer bow" (sample: Sample) {
  stage = sample.stage()
  act = plan(stage, Settings { seed: sample.seed, changes: 10 })
  gap = if act.verdict is :endless(bow) { bow } else { round.no_bow }
  held = model.hands(stage, act.route(), gap.after, gap.frames)
  expect act.show.round.frames == held.size
  expect act.show.fall.map(fall => (fall.plate, fall.frame)) == model.first_fall(stage, held)
  for after in 0..act.route().size {
    longer = model.hands(stage, act.route(), after, gap.frames + 1)
    expect model.first_fall(stage, longer) is not none
  }
}

test "a search that was cut short doesn't call the stage impossible" {
  stage = row([(0, 7, 1), (2, 7, 1), (4, 7, 1)])
  expect plan(stage, quick).verdict is :impossible
  expect plan(stage, Settings { ..quick, budget: 0 }).verdict is :not_found
}

test "more effort takes a search further" {
  stage = row([(0, 7, 1), (2, 7, 1), (4, 7, 1)])
  brief = Settings { changes: 0, budget: 1 }
  expect plan(stage, brief).verdict is :not_found
  expect plan(stage, Settings { ..brief, effort: 100 }).verdict is :impossible
}

test "she never spins a plate twice running, even across the seam" (sample: Sample) {
  route = plan(sample.stage(), Settings { seed: sample.seed, changes: 10 }).route()
  expect route.size == 1 or every i, plate in route { plate != route[(i + 1) % route.size] }
}

test "an extra stop has to add more than 8 frames to the gap" {
  // Coming back to the middle plate between the others shortens its wait by a spin and two runs.
  expect plan(row([(-3, 90, 2), (0, 30, 1), (3, 90, 2)]), quick).route().size == 3
  expect plan(row([(-3, 90, 3), (0, 30, 1), (3, 90, 3)]), quick).route().size == 4
}

test "the best attempt is the least late, and not the shortest" {
  // One tour leaves the middle plate 9 frames late. Two visits leave it 2 frames late each time.
  act = plan(row([(-3, 90, 1), (0, 5, 1), (3, 90, 1)]), quick)
  expect act.show.fall?.plate == 1 and [act.visits(0), act.visits(1), act.visits(2)] == [1, 2, 1]
}

test "a small stage gets a loop just when it has one" (sample: Sample) {
  verdict = plan(sample.stage(), Settings { changes: 0 }).verdict
  if model.has_route(sample.stage()) {
    expect verdict is :endless(_)
  } else {
    expect verdict is :impossible
  }
}

test "a limit shortens the bow, and changes neither the route nor the gap" (
  sample: Sample,
  limit: samples.Life,
) {
  settings = Settings { seed: sample.seed, changes: 10 }
  free = plan(sample.stage(), settings)
  limited = plan(sample.stage(), Settings { ..settings, bow_limit: limit })
  expect limited.route() == free.route() and limited.verdict == free.verdict
  expect limited.show.round.stops.map(stop => stop.bow)
    == free.show.round.stops.map(stop => min(stop.bow, limit))
}
