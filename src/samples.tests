// Stages and routes for the tests.
import random
import ./frames { Frames }
import ./model
import ./opening { Opening }
import ./search { Act }
import ./stage { Plate, Spot, Stage }
import ./tempo { Tempo }

// Returns a row of poles that are one frame apart for each step of x. A plate is (x, lasts, spin).
pub fn row(plates: [(Int, Frames, Frames)]) -> Stage {
  var made = List<Plate>()
  for i, (x, lasts, spin) in plates {
    made.push(Plate { name: "P{i}", spot: Spot { x: x * 1000, y: 0 }, lasts, spin, launch: spin })
  }

  Stage { speed: 25_000, plates: made }
}

type Small = Int where 0 <= it <= 3
pub type Life = Int where 0 <= it <= 40
data SmallPlate { x: Small, y: Small, lasts: Life, spin: Small, slower_launch: Life }

// A stage of up to four plates, with numbers so small that ties are common, and a route on it.
pub data Sample { first: SmallPlate, others: [SmallPlate?; 3], extra_stops: [Small?; 5], seed: u8 }

pub fn Sample.stage(self) -> Stage {
  var plates = List<Plate>()
  for i, plate in [@first] + @others.filter_map(other => other) {
    spot = Spot { x: plate.x * 1000, y: plate.y * 1000 }
    (spin, launch) = (plate.spin + 1, plate.spin + 1 + plate.slower_launch)
    plates.push(Plate { name: "P{i}", spot, lasts: plate.lasts, spin, launch })
  }

  Stage { speed: 25_000, plates }
}

// Returns a route that visits every plate, and some of them more than once.
pub fn Sample.route(self) -> List<Size> {
  count = @stage().plates.size
  var route = List<Size>(), rng = random.new(@seed)
  for plate in 0..count { route.push(plate) }
  for plate in @extra_stops.filter_map(stop => stop) { route.push(plate % count) }
  rng.shuffle(edit route)
  route
}

// Returns a loop on the sample's route, whose plates are made to last long enough for it.
pub fn Sample.endless(self, bow_limit: Frames?) -> Act { lasting(@stage(), @route(), bow_limit) }

fn lasting(take stage: Stage, route: [Size], bow_limit: Frames?) -> Act {
  held = model.hands(stage, route)
  for i in 0..stage.plates.size { stage.plates[i].lasts += model.longest_wait(held, i) }
  search.with_bow(stage, route, bow_limit)
}

// Returns a loop that, like the search's, never has the same plate twice running.
pub fn Sample.tidy(self, bow_limit: Frames?) -> Act {
  var route = @route()
  route.dedup()
  if route.size > 1 and route.first() == route.last() { _ = route.pop() }
  lasting(@stage(), route, bow_limit)
}

// Few tempos fit a sample's short lap, so a test tries these as well as the one that it's given.
// They fit multiples of 5, 6, 10 and 25 frames.
pub fn tempos(given: Tempo) -> List<Tempo> { [given, 300, 250, 150, 120] }

// Returns any opening at all for a loop of the sample's, which may drop a plate.
pub fn Sample.opening(self, act: Act) -> Opening {
  var route = @route(), rng = random.new(Int(@seed) + 1)
  rng.shuffle(edit route)
  route.dedup()
  stops = act.show.round.stops
  var joins = Size(rng.below(stops.size))
  if stops[joins].plate == route.last() { joins = (joins + 1) % stops.size }
  opening.judge(act.show, route, joins)
}

// A loop whose gap, of 27 frames, is at neither its first stop nor its first plate.
pub fn trio(bow_limit: Frames? = none) -> Act {
  search.with_bow(row([(5, 60, 4), (0, 34, 2), (-2, 70, 3)]), [0, 1, 2, 1], bow_limit)
}

// A loop of two plates, 3 frames apart, in which she bows for 10 frames after the first. The second
// lasts for 20 frames, and the first takes this long to launch.
pub fn pair(launch: Frames) -> Act {
  var stage = row([(0, 17, 2), (3, 20, 1)])
  stage.plates[0].launch = launch
  stage.plates[1].launch = 5
  search.with_bow(stage, [0, 1], none)
}

// Returns the act that a brief search finds, which may be a failed attempt.
pub fn briefly_planned(stage: Stage) -> Act { search.plan(stage, search.Settings { changes: 10 }) }

pub fn Sample.planned(self) -> Act { briefly_planned(@stage()) }

// A failed attempt, in which P1 falls.
pub fn doomed() -> Act { briefly_planned(row([(0, 60, 3), (6, 14, 2)])) }
