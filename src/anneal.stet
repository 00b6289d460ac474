// Improves a route by simulated annealing: it tries small changes, keeps those that help, and early
// on also keeps some that hurt, to get out of dead ends.
import random
import ./round { schedule }
import ./stage { Stage }
import ./waits

// The index of the plate at each stop.
pub type Route = List<Size>

// An extra stop has to lengthen the bow by more than this many frames, or routes would grow long
// and hard to learn for little gain.
const stop_price = 8

// How good a route is. The fields are compared in order, and less is better.
pub data Score {
  lateness: Int,
  price: Int,  // that of the stops, less the longest gap
  frames: Int,
}

pub Score is Ordered

// A route that the search is weighing, whether or not it keeps the plates up.
pub data Candidate { route: Route, score: Score }

pub fn scored(stage: Stage, take route: Route) -> Candidate {
  round = schedule(stage, route)
  found = waits.of(stage, round)
  lateness = waits.lateness(found)
  gap = if lateness == 0 { waits.longest_gap(found).frames } else { 0 }
  score = Score { lateness, price: route.size * stop_price - gap, frames: round.frames }
  Candidate { route, score }
}

// The score as one number, so that a step can give up a little of one part for much of another.
fn Score.energy(self) -> F64 { F64(@lateness) + F64(@price) / 4.0 + F64(@frames) / 100.0 }

// Returns a route with one random change, or none if that leaves a plate out.
fn changed(route: [Size], plate_count: Size, heat: Heat, edit rng: random.Rng) -> Route? {
  var next: Route = copy route
  a = rng.below(route.size)
  b = rng.below(route.size)
  (low, high) = (min(a, b), max(a, b))
  match rng.below(8) {
    0 => next.insert(a, Size(rng.below(plate_count)))
    1 => _ = next.remove(a)
    2 => next[a] = Size(rng.below(plate_count))
    3 => next.swap(a, b)
    4 => next[low..high + 1].reverse()
    5 => {
      plate = next.remove(a)
      next.insert(b, plate)
    }
    // In a hot run this would undo the starts that have several tours.
    6 if heat is :warm => next.remove_range(low, high)
    else => next = route[high..] + route[low..high] + route[..low]
  }

  tidied(next, plate_count)
}

// Returns none if the route leaves a plate out.
fn tidied(take route: Route, plate_count: Size) -> Route? {
  // She never spins the same plate twice running, even across the seam.
  route.dedup()
  if route.size > 1 and route[0] == route[route.size - 1] { _ = route.pop() }

  var is_visited = List.filled(plate_count, false)
  for plate in route { is_visited[plate] = true }
  if is_visited.has(false) { none } else { route }
}

// How much harm a change may do at first, as a share of an average stop's frames. A hot run soon
// forgets its start, and a warm one stays near it.
pub table Heat | share: F64 {
  hot          | 0.5
  warm         | 0.1
}

// Returns the best route that it sees in this many changes.
pub fn improve(
  stage: Stage,
  take start: Candidate,
  heat: Heat,
  changes: Size,
  edit rng: random.Rng,
) -> Candidate {
  first_temperature = heat.share * F64(start.score.frames) / F64(start.route.size)
  var best = copy start, current = start
  for step in 0..changes {
    route = changed(current.route, stage.plates.size, heat, edit rng) else continue
    next = scored(stage, route)
    if next.score < best.score { best = next }

    temperature = first_temperature * 0.02.pow(F64(step) / F64(changes))
    harm = next.score.energy() - current.score.energy()
    if harm <= 0.0 or rng.float() < (-harm / temperature).exp() { current = next }
  }

  best
}

// Trimming gives up after this many cuts in a row that don't help, or fewer on a short route.
const most_failed_cuts = 40_000

// Cuts random stretches out of a route, for as long as that improves it. Annealing can't be left to
// shorten a very long route. A cut saves so many stops that it would accept being late, and there
// may be no way back from there.
pub fn trim(stage: Stage, take start: Candidate, edit rng: random.Rng) -> Candidate {
  var best = start, failures = 0
  while failures < min(best.route.size.pow(2), most_failed_cuts) {
    failures += 1
    (a, b) = (rng.below(best.route.size), rng.below(best.route.size))
    route =
      tidied(best.route[..min(a, b)] + best.route[max(a, b)..], stage.plates.size) else continue
    next = scored(stage, route)
    if next.score < best.score {
      best = next
      failures = 0
    }
  }

  best
}
