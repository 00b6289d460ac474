// Plans the act: looks for a route, and then puts the bow in its longest gap.
import random
import ./anneal { Attempt, Route }
import ./explore
import ./frames { Frames }
import ./gaps
import ./round { Bow, schedule }
import ./show { Show }
import ./stage { Stage }

pub type Effort = Int where 1 <= it <= 1000

pub data Settings {
  seed: Int = 1,
  effort: Effort = 1,
  bow_limit: Frames? = none,
  changes: Size = 40_000,     // for each run of annealing. Tests pass fewer
  budget: Size = 40_000_000,  // for trying every order
}

pub type Verdict =
  | endless(gap: Bow)  // the route's longest gap, which is where she bows
  | impossible         // every order of visits was ruled out
  | not_found

// Unless the verdict is `endless`, the show is the best attempt.
pub data Act { show: Show, verdict: Verdict }

const restarts = 12
const polishes = 6

// Returns a route that always goes to the nearest plate that it hasn't visited.
fn nearest_first(stage: Stage) -> Route {
  var route: Route = [0], left = Route()
  for plate in 1..stage.plates.size { left.push(plate) }
  while left.find_min_by(plate => stage.run(route[route.size - 1], plate)) is some(nearest) {
    route.push(left.remove(nearest))
  }

  route
}

// Anneals from several starts, and returns the best that it sees.
fn best_from_tours(stage: Stage, settings: Settings, edit rng: random.Rng) -> Attempt {
  tour = nearest_first(stage)
  var best = anneal.attempt(stage, tour)
  for restart in 0..restarts * settings.effort {
    // Some acts only work if a strong plate is left out of every other tour. Small changes seldom
    // grow one tour into two, so some starts have several.
    tours = if tour.size == 1 { 1 } else { 1 + restart % 3 }
    var route = Route()
    for _ in 0..tours { route.extend(tour) }

    found = anneal.improve(stage, anneal.attempt(stage, route), :hot, settings.changes, edit rng)
    if found.score < best.score { best = found }
  }

  best
}

pub fn plan(stage: Stage, settings: Settings = Settings {}) -> Act {
  claim identical(result.show.stage, stage)
  claim (result.verdict is :endless(_)) == (result.show.fall is none)

  var rng = random.new(settings.seed), if_late = Verdict.not_found
  var best = best_from_tours(stage, settings, edit rng)
  if best.score.lateness > 0 {
    match explore.search(stage, settings.budget * settings.effort) {
      :found(route) => best = anneal.attempt(stage, route)
      :impossible => if_late = :impossible
      :gave_up => {}
    }
  }

  for _ in 0..polishes * settings.effort {
    best = anneal.improve(stage, best, :warm, settings.changes, edit rng)
  }

  if best.score.lateness > 0 {
    attempt = show.judge(stage, schedule(stage, best.route))
    if attempt.fall is none { panic("the search misjudged its own route") }
    return Act { show: attempt, verdict: if_late }
  }

  gap = gaps.longest(stage, best.route)
  bow = if settings.bow_limit is some(limit) {
    Bow { ..gap, frames: min(gap.frames, limit) }
  } else {
    gap
  }

  endless = show.judge(stage, schedule(stage, best.route, bow))
  if endless.fall is not none { panic("the search misjudged its own route") }
  Act { show: endless, verdict: :endless(gap) }
}
