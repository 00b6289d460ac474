// Looks for a short opening. It works backward from the join, since that's the hard end: every
// plate has to be kept up there, and each launch that it passes leaves one fewer.
//
// It extends the endings that it has by a stop at a time, and drops any that a quicker one beats.
// On a large stage it also keeps only the most promising few, and then tries again with twice as
// many.
//
// A search that's cut short can miss even an opening that just follows the round, so `plan` tries
// those too. If nothing works, it gives the plain attempt, to show her a plate that falls.
import random
import ./opening { Opening }
import ./search { Settings }
import ./show { Show }
import ./stage { Stage }

// On a stage of up to this many plates, the search always runs to its end. That takes little work,
// however long they last, since a quicker ending beats any that comes back to the same state.
const exact_plates = 4

// The numbers below are rules of thumb. No opening's safety depends on them, but they decide which
// one a larger stage gets, so a change to any of them changes some answers.

// In the strain, each plate is taken to have this many more average stops to spare than it does.
// Otherwise one with next to nothing to spare would outweigh all the rest.
const cushion_stops = 3.0

// With too little caution a pass keeps only quick endings that lead nowhere, and with too much it
// keeps slow ones. What suits a stage isn't known, so each pass draws its own from this range.
const least_caution = 8.0
const most_caution = 40.0

// The search stops by its work and not by the clock, so that it gives the same answer every time.
// These are about what a step costs, in looks at one plate. Each is sorted, which takes several
// comparisons. A few are extended too, which builds several lists and looks one up in a map.
const work_to_sort = 20
const work_to_extend = 200

// The last stops of an opening. The fields are compared in order, and less is better.
data Ending {
  frames: Int,
  route: List<Size>,  // this ends with the plate at which she joins
  joins: Size,
}

Ending is Ordered

// A plate that has to be launched before an ending begins. By then it may have waited for `spare`.
data Due { plate: Size, spare: Int }

// `due` is in the file's order. `extra` is the ending's frames that aren't spent on launches.
data Position { ending: Ending, due: List<Due>, extra: Int }

// Returns the position at which she takes hold at a stop of the round.
fn at_join(show: Show, joins: Size) -> Position {
  due = List.filled_by(show.stage.plates.size, index => {
    plate = Size(index)
    spare = show.stage.plates[plate].lasts - opening.first_hold(show.round, joins, plate)
    Due { plate, spare }
  })

  Position {
    ending: Ending { frames: 0, route: [show.round.stops[joins].plate], joins },
    due,
    extra: 0,
  }
}

// What she does to the plate at a stop.
type Visit = launch | spin

// A stop to put before the ending with the index `before`. A lower `price` is more promising.
data Step { before: Size, plate: Size, visit: Visit, frames: Int, extra: Int, price: F64 }

// What's remembered of a position, under its first plate and the plates that are due.
data Seen { frames: Int, spares: List<Int> }

type Search {
  stage: Stage,
  runs: List<List<Int>>,  // the frames from each pole to each other
  launching: Int,         // the frames of all the launches
  average_stop: F64,      // the frames of a run and a spin
  best: Ending? = none,
  work: Int = 0,  // this is counted roughly in looks at one plate
}

fn Search.new(stage: Stage) -> Search {
  count = stage.plates.size
  runs =
    List.filled_by(count, from => List.filled_by(count, to => Int(stage.run(Size(from), Size(to)))))
  average_run = F64(runs.sum(row => row.sum())) / F64(count * count)
  Search {
    stage,
    runs,
    launching: stage.plates.sum(plate => Int(plate.launch)),
    average_stop: average_run + F64(stage.plates.sum(plate => Int(plate.spin))) / F64(count),
  }
}

// Returns the spare frames that a plate has once a stop of this many frames is put before.
fn Search.spare_before(self, due: Due, stop_plate: Size, frames: Int) -> Int {
  if due.plate == stop_plate { @stage.plates[stop_plate].lasts } else { due.spare - frames }
}

// Returns how hard the plates that are still due will be to fit in before a step, or none if one is
// already out of reach. A plate counts for more if it's slow to launch, or has little to spare.
fn Search.strain(self, due: [Due], plate: Size, visit: Visit, frames: Int) -> F64? {
  average_launch_stop = @average_stop + F64(@launching) / F64(@stage.plates.size)
  runs = @runs[plate]
  var strain = 0.0
  for other in due {
    if other.plate == plate and visit is :launch { continue }
    spare = @spare_before(other, plate, frames) - runs[other.plate]
    if spare < 0 { return none }
    weight = @average_stop + F64(@stage.plates[other.plate].launch)
    strain += weight * average_launch_stop / (F64(spare) + cushion_stops * average_launch_stop)
  }

  strain
}

// Returns each launch, or each spin, that could come just before one of these positions. `caution`
// is the frames that it's worth spending to ease the strain by one.
fn Search.steps(edit self, positions: [Position], visit: Visit, caution: F64) -> List<Step> {
  var steps = List<Step>()
  for before, position in positions {
    @work += position.due.size * position.due.size
    next = position.ending.route[0]
    for due in position.due {
      (plate, run) = (due.plate, @runs[next][due.plate])
      if (plate == next and @stage.plates.size > 1) or due.spare < run { continue }

      times = @stage.plates[plate]
      frames = run + if visit is :launch { times.launch } else { times.spin }
      extra = position.extra + if visit is :launch { run } else { frames }
      if @best is some(best) and @launching + extra > best.frames { continue }

      strain = @strain(position.due, plate, visit, frames) else continue
      steps.push(Step { before, plate, visit, frames, extra, price: F64(extra) + caution * strain })
    }
  }

  steps
}

fn Search.extended(self, position: Position, step: Step) -> Position {
  due = position.due.filter_map(other => {
    if other.plate == step.plate and step.visit is :launch { return none }
    Due { ..other, spare: @spare_before(other, step.plate, step.frames) }
  })

  ending = Ending {
    frames: position.ending.frames + step.frames,
    route: [step.plate] + position.ending.route,
    joins: position.ending.joins,
  }

  Position { ending, due, extra: step.extra }
}

// An ending that's only as quick doesn't beat another, which may yet win the tie.
fn Seen.beats(self, other: Seen) -> Bool {
  @frames < other.frames and every i in 0..@spares.size { @spares[i] >= other.spares[i] }
}

// One pass of the search. It keeps `width` positions for each count of launches and of spins.
type Pass {
  width: Int,
  caution: F64,
  seen: Map<List<Size>, List<Seen>> = Map(),
  is_complete: Bool = true,  // until it leaves out a position that might have led to the best
}

// Returns the best positions that have a launch before one of `to_launch`, or a spin before one of
// `to_spin`.
fn Search.advance(
  edit self,
  edit pass: Pass,
  to_launch: [Position],
  to_spin: [Position],
) -> List<Position> {
  var steps = @steps(to_launch, :launch, pass.caution) + @steps(to_spin, :spin, pass.caution)
  steps.sort_by(step => step.price)
  @work += steps.size * work_to_sort

  var kept = List<Position>()
  for step in steps {
    if kept.size == pass.width {
      pass.is_complete = false
      break
    }

    position = @extended(
      if step.visit is :launch { to_launch[step.before] } else { to_spin[step.before] },
      step,
    )
    sight = Seen { frames: position.ending.frames, spares: position.due.map(due => due.spare) }
    edit rivals = pass.seen.get_or_insert([step.plate] + position.due.map(due => due.plate), [])
    @work += work_to_extend + rivals.size
    if rivals.any(rival => rival.beats(sight)) { continue }

    rivals.push(sight)
    kept.push(position)
  }

  kept
}

// Tries the endings with no spins, then those with one, and so on, until none is left or the work
// has passed `limit`.
fn Search.make_pass(edit self, edit pass: Pass, joins: [Position], limit: Int) {
  // For each count of launches, the positions with the latest count of spins.
  var by_launches = List.filled(@stage.plates.size + 1, List<Position>())
  by_launches[0] = joins
  while by_launches.any(positions => not positions.is_empty()) {
    for count in 1..by_launches.size {
      if @work > limit { return }
      by_launches[count] = @advance(edit pass, by_launches[count - 1], by_launches[count])
    }

    for whole in by_launches[@stage.plates.size] {
      if @best is some(best) and best < whole.ending { continue }
      @best = whole.ending
    }

    by_launches[0] = @advance(edit pass, [], by_launches[0])
  }
}

// Past 100 plates the limit grows, as the round's search does, or not even one pass would finish.
fn work_limit(stage: Stage, settings: Settings) -> Int {
  settings.opening_budget * settings.effort * max(stage.plates.size.pow(3) / 1_000_000, 1)
}

// Returns the best opening that the search comes to. If `to_beat` drops no plate, it's the best so
// far from the start, so no work is spent on anything longer.
fn searched(show: Show, settings: Settings, to_beat: Opening) -> Opening? {
  claim if result is some(found) { identical(found.show, show) and found.fall is none }

  var search = Search(show.stage), rng = random.new(settings.seed)
  if to_beat.fall is none {
    route = to_beat.path.route() + [show.round.stops[to_beat.joins].plate]
    search.best = Ending { frames: to_beat.path.frames, route, joins: to_beat.joins }
  }

  joins = List.filled_by(show.round.stops.size, stop => at_join(show, Size(stop)))
  is_exact = show.stage.plates.size <= exact_plates
  limit = if is_exact { Int.max_value() } else { work_limit(show.stage, settings) }
  var width = if is_exact { Int.max_value() } else { 1 }
  while search.work < limit {
    began = search.work
    caution = least_caution + (most_caution - least_caution) * rng.float()
    var pass = Pass { width, caution }
    search.make_pass(edit pass, joins, limit)
    if pass.is_complete { break }

    // A pass takes memory as it takes work, so more effort ends in more passes, and not wider ones.
    if search.work - began < settings.opening_budget / 2 { width *= 2 }
  }

  best = try search.best
  found = opening.judge(show, best.route[..best.route.size - 1], best.joins)
  if found.fall is not none { panic("the search misjudged its own opening") }
  found
}

// Returns the shortest opening that follows the round from one of its stops and drops no plate. Of
// two as short, it's the one from the earlier stop.
fn best_following(show: Show) -> Opening? {
  claim if result is some(best) { identical(best.show, show) and best.fall is none }
  claim every from in 0..show.round.stops.size {
    followed = opening.following(show, from)
    if followed.fall is none {
      result is some(best) and best.path.frames <= followed.path.frames
    }
  }

  var best: Opening? = none
  for from in 0..show.round.stops.size {
    followed = opening.following(show, from)
    if followed.fall is not none { continue }
    if best is some(known) and known.path.frames <= followed.path.frames { continue }
    best = followed
  }

  best
}

// Returns the best opening that it finds for an endless show, or else the plain attempt.
pub fn plan(show: Show, settings: Settings = Settings {}) -> Opening {
  claim identical(result.show, show)

  // If following the round from any stop would start the act, she gets an opening that's no longer.
  claim every from in 0..show.round.stops.size {
    followed = opening.following(show, from)
    if followed.fall is none {
      result.fall is none and result.path.frames <= followed.path.frames
    }
  }

  plain = opening.plain_attempt(show)
  following = best_following(show)
  found = searched(show, settings, to_beat: plain) else return (following else plain)

  // On a tie, the search's own opening stands, since it has broken ties as the rules say.
  if following is some(other) and other.path.frames < found.path.frames { other } else { found }
}
