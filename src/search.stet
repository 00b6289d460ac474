// Plans the act: looks for a route, and then puts the bow in its longest gap.
import random
import ./anneal { Candidate, Route }
import ./explore
import ./frames { Frames }
import ./gaps
import ./round { Bow, Round, is_brisk, schedule }
import ./show { Show }
import ./stage { Stage }
import ./tempo { Tempo, fit_bow, is_fitted }
import ./waits { Gap }

pub type Effort = Int where 1 <= it <= 1000

pub data Settings {
  seed: Int = 1,
  effort: Effort = 1,
  bow_limit: Frames? = none,
  tempo: Tempo? = none,
  changes: Size = 40_000,     // for each run of annealing. Tests pass fewer
  budget: Size = 40_000_000,  // for trying every order
  opening_budget: Size = 600_000_000,
}

pub type Verdict =
  | endless(gap: Gap)  // the route's longest gap, which is where she bows
  | impossible         // every order of visits was ruled out
  | not_found

// Unless the verdict is `endless`, the show is the best attempt, and there's no tempo. With a
// tempo, the lap is a whole number of beats if any bow that she may take would make it so.
pub type Act { pub readonly show: Show, pub readonly verdict: Verdict, pub readonly tempo: Tempo? }
  // She's told that there's no route just when a plate falls.
  claim (@verdict is :endless(_)) == (@show.fall is none)
  // The gap that's reported is the route's longest.
  claim if @verdict is :endless(gap) {
    route = route_of(@show.round)
    gaps.fits(gap, @show.stage, route) and gaps.is_unbeaten(gap, @show.stage, route)
  }
  // She bows in that gap, and nowhere else.
  claim if @verdict is :endless(gap) {
    gap.after < @show.round.stops.size and every i, stop in @show.round.stops {
      stop.bow <= if i == gap.after { gap.frames } else { 0 }
    }
  }
  // She loses no time to a slow run.
  claim is_brisk(@show.round, @show.stage)
  // A failed attempt loses no time to a bow.
  claim if @show.fall is not none {
    every stop in @show.round.stops { stop.bow == 0 }
  }

spec fn route_of(round: Round) -> [Size] { round.stops.map(stop => stop.plate) }

// Whether her bow fills the gap, or else lasts for just the limit, less the fewest frames that fit
// the lap to any tempo.
pub spec fn bows_up_to(act: Act, limit: Frames?) -> Bool {
  :endless(gap) = act.verdict else return true
  stop = act.show.round.stops.get(gap.after) else return false
  most = min(gap.frames, limit else gap.frames)
  if act.tempo is some(tempo) {
    is_fitted(stop.bow, act.show.round.frames - stop.bow, most, tempo)
  } else {
    stop.bow == most
  }
}

const restarts = 12
const polishes = 6

// Returns a route that always goes to the nearest plate that it hasn't visited.
fn nearest_first(stage: Stage) -> Route {
  var route: Route = [0], left = Route()
  for plate in 1..stage.plates.size { left.push(plate) }
  while left.find_min_by(plate => stage.run(route[route.size - 1], plate)) is some(nearest) {
    route.push(left.remove(nearest))
  }

  route
}

// Anneals from several starts, and returns the best that it sees.
fn best_from_tours(stage: Stage, settings: Settings, edit rng: random.Rng) -> Candidate {
  tour = nearest_first(stage)
  var best = anneal.scored(stage, tour)
  for restart in 0..restarts * settings.effort {
    // Some acts only work if a strong plate is left out of every other tour. Small changes seldom
    // grow one tour into two, so some starts have several.
    tours = if tour.size == 1 { 1 } else { 1 + restart % 3 }
    var route = Route()
    for _ in 0..tours { route.extend(tour) }

    found = anneal.improve(stage, anneal.scored(stage, route), :hot, settings.changes, edit rng)
    if found.score < best.score { best = found }
  }

  best
}

// Makes an act of a route on which she's never late, with the bow in its longest gap.
pub fn with_bow(stage: Stage, route: [Size], bow_limit: Frames?, tempo: Tempo? = none) -> Act {
  claim identical(result.show.stage, stage) and route_of(result.show.round) == route
  claim result.verdict is :endless(_) and result.tempo == tempo and bows_up_to(result, bow_limit)

  gap = gaps.longest(stage, route)
  var bow = Bow { after: gap.after, frames: min(gap.frames, bow_limit else gap.frames) }
  plain = schedule(stage, route)
  if tempo is some(given) { bow.frames = fit_bow(plain.frames, bow.frames, given) }

  endless = show.judge(stage, schedule(stage, route, bow))
  proof gaps.bow_adds_to_lap(stage, route, plain, endless.round, bow)
  if endless.fall is not none { panic("the search misjudged its own route") }
  Act { show: endless, verdict: :endless(gap), tempo }
}

pub fn plan(stage: Stage, settings: Settings = Settings {}) -> Act {
  claim identical(result.show.stage, stage)
  claim bows_up_to(result, settings.bow_limit)
  claim result.tempo == if result.show.fall is none { settings.tempo } else { none }

  var rng = random.new(settings.seed), if_late = Verdict.not_found
  var best = best_from_tours(stage, settings, edit rng)
  if best.score.lateness > 0 {
    match explore.search(stage, settings.budget * settings.effort) {
      // It puts off a plate that isn't urgent, so its lap may be as long as any plate lasts.
      :found(route) => best = anneal.trim(stage, anneal.scored(stage, route), edit rng)
      :impossible => if_late = :impossible
      :gave_up => {}
    }
  }

  for _ in 0..polishes * settings.effort {
    best = anneal.improve(stage, best, :warm, settings.changes, edit rng)
  }

  if best.score.lateness > 0 {
    attempt = show.judge(stage, schedule(stage, best.route))
    if attempt.fall is none { panic("the search misjudged its own route") }
    return Act { show: attempt, verdict: if_late, tempo: none }
  }

  with_bow(stage, best.route, settings.bow_limit, settings.tempo)
}
