// Judges an opening: either it hands every plate over to the round, or some plate is the first to
// fall. As with a round, the search only proposes routes, and only `judge` can make an Opening.
import ./round { Round, Timeline, is_timed_opening, next_index, schedule_opening }
import ./show { Fall, Show, is_kept_up, runs_out }

// `path` goes from bare poles until she takes hold at the stop of the show's round with the index
// `joins`. A fall's frame counts from the start of the path, and may be after the join.
pub type Opening {
  pub readonly show: Show,
  pub readonly path: Timeline,
  pub readonly joins: Size,
  pub readonly fall: Fall?,
}
  // It leads into an endless round, which keeps a plate up from the time she first takes it there.
  claim @show.fall is none and @joins < @show.round.stops.size
  // Each plate is launched just once, and she has the time for each launch, spin and run.
  claim every plate in 0..@show.stage.plates.size {
    any stop in @path.stops { stop.plate == plate }
  }
  claim is_timed_opening(@path.stops, @show.stage, @show.round.stops[@joins].plate)
  // She never takes the same plate twice running, even at the join, unless it's the only one.
  claim @show.stage.plates.size == 1 or every i, stop in @path.stops {
    stop.plate
      != if i + 1 == @path.stops.size {
        @show.round.stops[@joins].plate
      } else {
        @path.stops[i + 1].plate
      }
  }
  // No plate waits longer than it lasts, in the opening or across the join.
  claim every plate in 0..@show.stage.plates.size {
    every frame in 0..(@fall?.frame else (@path.frames + @show.round.frames)) {
      is_safe(@show, @path, @joins, plate, frame)
    }
  }
  // The plate that's said to fall does, and by the claim above, none falls before it.
  claim if @fall is some(fall) {
    fall.plate < @show.stage.plates.size
      and 0 <= fall.frame < @path.frames + @show.round.frames
      and not is_safe(@show, @path, @joins, fall.plate, fall.frame)
  }

// The frames from the join until she first takes hold at a stop of the round.
spec fn after_join(round: Round, joins: Int, stop: Int) -> Int {
  if not (0 <= joins < round.stops.size and 0 <= stop < round.stops.size) { return 0 }
  (if stop < joins { round.frames } else { 0 }) + round.stops[stop].start - round.stops[joins].start
}

// Whether, during this frame, a plate is yet to be launched, or is kept up by the opening, or has
// been taken over by the round.
spec fn is_safe(show: Show, path: Timeline, joins: Int, plate: Int, frame: Int) -> Bool {
  lasts = show.stage.plates.get(plate)?.lasts else return false
  (every stop in path.stops {
    if stop.plate == plate { frame < stop.start }
  })
    or is_kept_up(path.stops, plate, lasts, frame)
    or any i, stop in show.round.stops {
      stop.plate == plate and path.frames + after_join(show.round, joins, i) <= frame
    }
}

// Returns the frames from the join until she first takes hold of a plate in the round.
pub fn first_hold(round: Round, joins: Size, plate: Size) -> Int {
  require joins < round.stops.size
  claim 0 <= result < round.frames
  claim any i, stop in round.stops {
    stop.plate == plate and after_join(round, joins, i) == result
  }

  claim every i, stop in round.stops {
    if stop.plate == plate { result <= after_join(round, joins, i) }
  }

  joined = round.stops[joins].start
  for i in joins..round.stops.size {
    if round.stops[i].plate == plate { return round.stops[i].start - joined }
  }

  for i in 0..joins {
    if round.stops[i].plate == plate { return round.frames + round.stops[i].start - joined }
  }

  panic("each lap visits each plate")
}

// Returns the frame at which a plate falls, if it does so before the round takes it over.
fn falls_at(show: Show, path: Timeline, joins: Size, plate: Size) -> Int? {
  require joins < show.round.stops.size, plate < show.stage.plates.size
  claim any stop in path.stops { stop.plate == plate }
  claim every frame in 0..(result else (path.frames + show.round.frames)) {
    is_safe(show, path, joins, plate, frame)
  }

  claim if result is some(frame) {
    0 <= frame < path.frames + show.round.frames and not is_safe(show, path, joins, plate, frame)
  }

  launch = path.stops.find_where(stop => stop.plate == plate) else panic("each plate is launched")
  until = runs_out(path, plate, show.stage.plates[plate].lasts, path.stops[launch].start)
  if until < path.frames + first_hold(show.round, joins, plate) { until } else { none }
}

// Times and judges a route from bare poles, after which she joins the show's round at a stop.
pub fn judge(take show: Show, route: [Size], joins: Size) -> Opening {
  require show.fall is none, joins < show.round.stops.size
  require show.stage.plates.size == 1 or every i, plate in route {
    plate != (route.get(i + 1) else show.round.stops[joins].plate)
  }

  claim identical(result.show, old show) and result.joins == joins

  path = schedule_opening(show.stage, route, show.round.stops[joins].plate)
  var first: Fall? = none
  for plate in 0..show.stage.plates.size {
    frame = falls_at(show, path, joins, plate) else continue
    if first is some(earlier) and earlier.frame <= frame { continue }
    first = Fall { plate, frame }
  }

  Opening { show, path, joins, fall: first }
}

// She follows the round's order from one of its stops, and joins at the stop after the last launch.
pub fn following(show: Show, from: Size) -> Opening {
  require from < show.round.stops.size
  claim identical(result.show, show)

  stops = show.round.stops
  var route = List<Size>(), launched = Set<Size>(), next = from
  while launched.size < show.stage.plates.size {
    plate = stops[next].plate
    launched.add(plate)
    route.push(plate)
    next = next_index(next, stops.size)
  }

  judge(show, route, next)
}

pub fn plain_attempt(show: Show) -> Opening {
  claim identical(result.show, show)

  following(show, 0)
}

// Whether the stop of the path with this index is her first at its plate.
pub fn Opening.is_launch(self, index: Size) -> Bool {
  not @path.stops[..index].any(earlier => earlier.plate == @path.stops[index].plate)
}

// The frames of an opening, by how she spends them.
pub data Totals { running: Int, launching: Int, spinning: Int }

pub fn Opening.totals(self) -> Totals {
  claim result.running + result.launching + result.spinning == @path.frames

  var totals = Totals { running: 0, launching: 0, spinning: 0 }
  for i, stop in @path.stops {
    invariant totals.running + totals.launching + totals.spinning
      == (@path.stops.get(i)?.start else @path.frames)

    totals.running += stop.run
    if @is_launch(i) { totals.launching += stop.hold } else { totals.spinning += stop.hold }
  }

  totals
}
