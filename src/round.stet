// One lap of a route, or the opening that leads up to it, timed to the frame. It may or may not
// keep the plates up.
import ./stage { Stage, can_run }

// She takes hold of a plate's pole at `start`, lets go after `hold` frames, bows, and then runs to
// the next stop. A hold is a spin, except on an opening's first visit to a plate, when it's the
// launch.
pub data Stop { plate: Size, start: Int, hold: Int, bow: Int, run: Int }
  where start >= 0, hold >= 1, bow >= 0, run >= 0

pub inline fn Stop.lets_go(self) -> Int { @start + @hold }
pub inline fn Stop.sets_off(self) -> Int { @start + @hold + @bow }
pub inline fn Stop.end(self) -> Int { @start + @hold + @bow + @run }

// The bow that she takes: a pause of `frames` after the spin at the stop with the index `after`.
pub data Bow { after: Size, frames: Size }

pub const no_bow = Bow { after: 0, frames: 0 }

// Stops that follow straight on from one another, from frame 0 until `frames`.
pub type Timeline { pub readonly stops: List<Stop>, pub readonly frames: Int }
  // Each stop begins as the one before it ends, and the last one ends as the timeline does.
  claim @stops.size >= 1 and @stops[0].start == 0 and @stops[@stops.size - 1].end() == @frames
  claim every i in 1..@stops.size { @stops[i].start == @stops[i - 1].end() }
  // Travel, spinning and bows add up to the exact frame count.
  claim @frames == @stops.sum(stop => stop.run + stop.hold + stop.bow)
  claim every stop in @stops { stop.end() <= @frames }
  claim every i in 0..@stops.size {
    every j in i..@stops.size { @stops[i].start <= @stops[j].start }
  }

// Returns the plate at each stop.
pub fn Timeline.route(self) -> List<Size> { @stops.map(stop => stop.plate) }

// A timeline that's one lap: its last run goes back to its first stop, across the seam.
pub type Round = Timeline

// Returns the index that follows `index` in a loop of `count` stops.
pub fn next_index(index: Size, count: Size) -> Size {
  require index < count
  claim result < count

  if index + 1 == count { 0 } else { index + 1 }
}

// Whether the round gives her the time for each spin, and for each run, including the last one.
pub spec fn is_performable(round: Round, stage: Stage) -> Bool {
  stops = round.stops
  (every stop in stops { stop.plate < stage.plates.size }) and every i in 0..stops.size {
    here = stage.plates[stops[i].plate]
    next = stage.plates[stops[if i + 1 == stops.size { 0 } else { i + 1 }].plate]
    stops[i].hold == here.spin and can_run(here.spot, next.spot, stage.speed, stops[i].run)
  }
}

// Whether each run is as quick as she can make it, so that no spare time is hidden in one.
pub spec fn is_brisk(round: Round, stage: Stage) -> Bool {
  stops = round.stops
  (every stop in stops { stop.plate < stage.plates.size }) and every i in 0..stops.size {
    here = stage.plates[stops[i].plate]
    next = stage.plates[stops[if i + 1 == stops.size { 0 } else { i + 1 }].plate]
    not can_run(here.spot, next.spot, stage.speed, stops[i].run - 1)
  }
}

// Whether the round follows the route as quickly as she can, with one bow of `frames`.
pub spec fn is_timed(round: Round, stage: Stage, route: [Size], after: Int, frames: Int) -> Bool {
  round.stops.size == route.size
    and is_performable(round, stage)
    and is_brisk(round, stage)
    and every i, stop in round.stops {
      stop.plate == route[i] and stop.bow == if i == after { frames } else { 0 }
    }
}

// Times a route, which lists the index of the plate at each stop.
pub fn schedule(stage: Stage, route: [Size], bow: Bow = no_bow) -> Round {
  require bow.after < route.size
  require every plate in route { plate < stage.plates.size }
  claim is_timed(result, stage, route, bow.after, bow.frames)

  var stops = List<Stop>(), clock = 0
  stops.reserve(route.size)
  for i, plate in route {
    invariant stops.size == i
    invariant if i == 0 { clock == 0 } else { stops[0].start == 0 and stops[i - 1].end() == clock }
    invariant every k in 0..i {
      stops[k].plate == route[k]
        and stops[k].hold == stage.plates[route[k]].spin
        and stops[k].run == stage.run(route[k], route[next_index(k, route.size)])
    }

    stop = Stop {
      plate,
      start: clock,
      hold: stage.plates[plate].spin,
      bow: if i == bow.after { bow.frames } else { 0 },
      run: stage.run(plate, route[next_index(i, route.size)]),
    }

    clock = stop.end()
    stops.push(stop)
  }

  Round { stops, frames: clock }
}

// Whether these stops start from bare poles, and end as she gets to the plate `joining`. A stop's
// `hold` is the launch on her first visit to its plate. She runs as quickly as she can, and no
// faster.
pub spec fn is_timed_opening(stops: [Stop], stage: Stage, joining: Size) -> Bool {
  joining < stage.plates.size
    and (every stop in stops { stop.plate < stage.plates.size })
    and every i, stop in stops {
      here = stage.plates[stop.plate]
      next = stage.plates[if i + 1 == stops.size { joining } else { stops[i + 1].plate }]
      is_spinning = any earlier in 0..i { stops[earlier].plate == stop.plate }
      stop.hold == (if is_spinning { here.spin } else { here.launch })
        and stop.bow == 0
        and can_run(here.spot, next.spot, stage.speed, stop.run)
        and not can_run(here.spot, next.spot, stage.speed, stop.run - 1)
    }
}

// Times a route that starts from bare poles. Its last run goes to the plate `joining`.
pub fn schedule_opening(stage: Stage, route: [Size], joining: Size) -> Timeline {
  require route.size >= 1, joining < stage.plates.size
  require every plate in route { plate < stage.plates.size }
  claim result.stops.size == route.size and every i, stop in result.stops { stop.plate == route[i] }
  claim is_timed_opening(result.stops, stage, joining)

  var stops = List<Stop>(), clock = 0
  for i, plate in route {
    invariant if i == 0 { clock == 0 } else { stops[0].start == 0 and stops[i - 1].end() == clock }
    invariant every k in 0..i {
      times = stage.plates[route[k]]
      stops[k].plate == route[k]
        and stops[k].bow == 0
        and stops[k].hold == (if route[..k].has(route[k]) { times.spin } else { times.launch })
        and stops[k].run == stage.run(route[k], route.get(k + 1) else joining)
    }

    stop = Stop {
      plate,
      start: clock,
      hold: if route[..i].has(plate) {
        stage.plates[plate].spin
      } else {
        stage.plates[plate].launch
      },
      bow: 0,
      run: stage.run(plate, route.get(i + 1) else joining),
    }

    clock = stop.end()
    stops.push(stop)
  }

  Timeline { stops, frames: clock }
}

// The frames of a round, by how she spends them.
pub data Totals { running: Int, spinning: Int, bowing: Int }

pub fn Timeline.totals(self) -> Totals {
  claim result.running + result.spinning + result.bowing == @frames

  Totals {
    running: @stops.sum(stop => stop.run),
    spinning: @stops.sum(stop => stop.hold),
    bowing: @stops.sum(stop => stop.bow),
  }
}
