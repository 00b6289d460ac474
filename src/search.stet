// Plans the act: looks for a route, and then puts the bow in its longest gap.
import random
import ./anneal { Attempt, Route }
import ./round { Bow, schedule }
import ./show { Show }
import ./stage { Stage }
import ./waits

pub type Effort = Int where 1 <= it <= 1000

pub data Settings {
  seed: Int = 1,
  effort: Effort = 1,
  changes: Size = 40_000,  // for each run of annealing. Tests pass fewer
}

pub data Act {
  show: Show,
  gap: Bow?,  // the longest gap, or none if a plate falls
}

const restarts = 12

// Returns a route that always goes to the nearest plate that it hasn't visited.
fn nearest_first(stage: Stage) -> Route {
  var route: Route = [0], left = Route()
  for plate in 1..stage.plates.size { left.push(plate) }
  while left.find_min_by(plate => stage.run(route[route.size - 1], plate)) is some(nearest) {
    route.push(left.remove(nearest))
  }

  route
}

fn best_attempt(stage: Stage, settings: Settings) -> Attempt {
  var rng = random.new(settings.seed)
  tour = nearest_first(stage)
  var best = anneal.attempt(stage, tour)
  for restart in 0..restarts * settings.effort {
    // Some acts only work if a strong plate is left out of every other tour. Small changes seldom
    // grow one tour into two, so some starts have several.
    tours = if tour.size == 1 { 1 } else { 1 + restart % 3 }
    var route = Route()
    for _ in 0..tours { route.extend(tour) }

    found = anneal.improve(stage, anneal.attempt(stage, route), settings.changes, edit rng)
    if found.score < best.score { best = found }
  }

  best
}

pub fn plan(stage: Stage, settings: Settings = Settings {}) -> Act {
  claim identical(result.show.stage, stage)
  claim (result.gap is none) == (result.show.fall is not none)

  best = best_attempt(stage, settings)
  gap: Bow? = if best.score.lateness == 0 {
    waits.longest_gap(waits.of(stage, schedule(stage, best.route)))
  } else {
    none
  }

  judged = show.judge(stage, schedule(stage, best.route, gap else round.no_bow))
  if (gap is none) != (judged.fall is not none) { panic("the search misjudged its own route") }
  Act { show: judged, gap }
}
