// A slow, plain model of the act, written from the spec. It uses none of the program's timing code.
import ./round { Stop }
import ./stage { Stage }

// Writes a number of frames as seconds, at 25 a second.
pub fn in_seconds(count: Int) -> Text { (F64(count) / 25.0).to_fixed(2) }

pub fn frames_between(stage: Stage, from: Size, to: Size) -> Int {
  across = stage.plates[from].spot.x - stage.plates[to].spot.x
  back = stage.plates[from].spot.y - stage.plates[to].spot.y
  var count = 0
  while (count * stage.speed).pow(2) < 25 * 25 * (across * across + back * back) { count += 1 }
  count
}

// Returns the plate that's in her hand at each frame of a lap, if there's one.
pub fn hands(stage: Stage, route: [Size], bow_after: Size = 0, bow: Size = 0) -> List<Size?> {
  var held = List<Size?>()
  for i, plate in route {
    for _ in 0..stage.plates[plate].spin { held.push(plate) }
    if i == bow_after { held.grow_by(bow, none) }
    for _ in 0..frames_between(stage, plate, route[(i + 1) % route.size]) { held.push(none) }
  }

  held
}

// Returns the frame at which she finishes the spin at a stop, if she hasn't bowed before it.
pub fn lets_go(stage: Stage, route: [Size], stop: Size) -> Int {
  var frame = 0
  for i in 0..stop {
    frame += stage.plates[route[i]].spin + frames_between(stage, route[i], route[i + 1])
  }

  frame + stage.plates[route[stop]].spin
}

// Returns the frames that a plate has waited by the start of each frame of some laps, from fresh.
pub fn waited(held: [Size?], plate: Size, laps: Size) -> List<Int> {
  var counts: List<Int> = [0]
  for frame in 0..laps * held.size {
    counts.push(if held[frame % held.size] == plate { 0 } else { counts[frame] + 1 })
  }

  counts
}

pub fn longest_wait(held: [Size?], plate: Size) -> Int { waited(held, plate, 2).max() else 0 }

// Plays five laps a frame at a time, and returns the first plate to fall and the frame.
pub fn first_fall(stage: Stage, held: [Size?]) -> (Size, Int)? {
  var waited = List.filled(stage.plates.size, 0)
  for frame in 0..5 * held.size {
    for index, plate in stage.plates {
      waited[index] = if held[frame % held.size] == index { 0 } else { waited[index] + 1 }
      if waited[index] > plate.lasts { return (index, frame) }
    }
  }

  none
}

// Returns the plate that's in her hand at each frame of an opening, which ends at `joining`.
pub fn opening_hands(stage: Stage, route: [Size], joining: Size) -> List<Size?> {
  var held = List<Size?>()
  for i, plate in route {
    times = stage.plates[plate]
    held.grow_by(if held.has(plate) { times.spin } else { times.launch }, plate)
    for _ in 0..frames_between(stage, plate, route.get(i + 1) else joining) { held.push(none) }
  }

  held
}

// Returns what's in her hand through an opening and three laps, which begin at the stop `joins`.
pub fn whole_act(stage: Stage, opening: [Size], lap: [Stop], joins: Size) -> List<Size?> {
  route = lap[joins..] + lap[..joins]
  after = Size(route.find_where(stop => stop.bow > 0) else 0)
  round = hands(stage, route.map(stop => stop.plate), after, Size(route[after].bow))
  opening_hands(stage, opening, route[0].plate) + round + round + round
}

// Returns the frames that a plate has waited by the start of each frame, or none on a bare pole.
pub fn waited_since_launch(held: [Size?], plate: Size) -> List<Int?> {
  var counts: List<Int?> = [none]
  for frame, hand in held {
    counts.push(if hand == plate { 0 } else { counts[frame].map(count => count + 1) })
  }

  counts
}

// Returns the first plate to fall in an act that starts from bare poles, and the frame.
pub fn first_fall_after_launch(stage: Stage, held: [Size?]) -> (Size, Int)? {
  waits = List.filled_by(stage.plates.size, plate => waited_since_launch(held, Size(plate)))
  for frame in 0..held.size {
    for index, plate in stage.plates {
      if waits[index][frame + 1] is some(wait) and wait > plate.lasts { return (index, frame) }
    }
  }

  none
}

// Returns the quickest opening's plates and its joining stop, with ties broken as the rules say. It
// follows all that she could do from bare poles, in order of time, and skips only exact repeats.
pub fn best_opening(stage: Stage, lap: [Stop]) -> (List<Size>, Size)? {
  // A state is her route, under the frame at which she lets go. Earlier plates are tried first.
  var pending = Map<Int, List<List<Size>>>(), seen = Set<(Size, List<Int?>)>()
  for first, plate in stage.plates { pending.get_or_insert(plate.launch, []).push([first]) }

  var best: (Int, List<Size>, Size)? = none
  while pending.keys().min() is some(now) and now <= (best?.0 else now) {
    for route in (pending.swap_remove(now) else []).sorted() {
      at = route[route.size - 1]
      held = opening_hands(stage, route, at)
      if first_fall_after_launch(stage, held) is not none { continue }
      waited =
        List.filled_by(stage.plates.size, plate => waited_since_launch(held, Size(plate))[now])
      if seen.has((at, waited)) { continue }
      seen.add((at, waited))

      for joins, stop in lap {
        if waited.has(none) or (stop.plate == at and stage.plates.size > 1) { continue }
        way = (now + frames_between(stage, at, stop.plate), route + [stop.plate], joins)
        if best is some(known) and known < way { continue }
        if first_fall_after_launch(stage, whole_act(stage, route, lap, joins)) is none {
          best = way
        }
      }

      for to in 0..stage.plates.size {
        if to == at { continue }
        longer = route + [to]
        pending.get_or_insert(opening_hands(stage, longer, to).size, []).push(longer)
      }
    }
  }

  (_, plates, joins) = try best
  (plates[..plates.size - 1], joins)
}

// Returns the frames of the quickest opening that just follows the lap from one of its stops, and
// joins it at the stop after the last launch. Returns none if each of them drops a plate.
pub fn quickest_following(stage: Stage, lap: [Stop]) -> Int? {
  var quickest: Int? = none
  for from in 0..lap.size {
    var route = (lap[from..] + lap[..from]).map(stop => stop.plate)
    while route[..route.size - 1].has(route[route.size - 1]) { _ = route.pop() }

    joins = (from + route.size) % lap.size
    if first_fall_after_launch(stage, whole_act(stage, route, lap, joins)) is not none { continue }
    frames = opening_hands(stage, route, lap[joins].plate).size
    quickest = min(frames, quickest else frames)
  }

  quickest
}

// Returns the first stop that allows the longest bow, and that bow's frames.
pub fn longest_gap(stage: Stage, route: [Size]) -> (Size, Size) {
  var best: Size = 0, frames: Size = 0
  for after in 0..route.size {
    while first_fall(stage, hands(stage, route, after, frames + 1)) is none {
      best = after
      frames += 1
    }
  }

  (best, frames)
}

// Returns the bow that's nearest to the planned one and makes a lap whole beats, the shorter of two
// as near. It tries longer ones too, but none that drops a plate or is over the limit.
pub fn fitted_bow(stage: Stage, route: [Size], limit: Int?, tempo: Int) -> Size? {
  (after, gap) = longest_gap(stage, route)
  planned = min(gap, limit else gap)
  busy = hands(stage, route).size

  // A whole minute always fits, so there's no need to look further than that.
  for change in 0..=1500 {
    for tried in [planned - change, planned + change] {
      bow = Size.of(tried) else continue
      if (busy + bow) * tempo % 1500 != 0 or bow > (limit else bow) { continue }
      if first_fall(stage, hands(stage, route, after, bow)) is none { return bow }
    }
  }

  none
}

// Whether any route goes on forever. It follows all that she could do from a fresh start, and then
// strikes out each state that has no way onward, until none is left to strike.
pub fn has_route(stage: Stage) -> Bool {
  // A state is where she stands and how long each plate has waited.
  var states: List<(Size, List<Int>)> = [(0, List.filled(stage.plates.size, 0))]
  var numbers = Map.of_pairs([(states[0], 0)]), onward = List<List<Int>>()
  while onward.size < states.size {
    (at, waited) = copy states[onward.size]
    var ways = List<Int>()
    for to, plate in stage.plates {
      elapsed = frames_between(stage, at, to) + plate.spin
      if waited[to] + elapsed - plate.spin > plate.lasts { continue }
      next = List.filled_by(waited.size, i => if i == to { 0 } else { waited[i] + elapsed })
      if any i in 0..next.size { next[i] > stage.plates[i].lasts } { continue }

      ways.push(numbers.get_or_insert((to, next), states.size))
      if numbers.size > states.size { states.push((to, next)) }
    }

    onward.push(ways)
  }

  var is_open = List.filled(states.size, true)
  loop {
    still_open = onward.map(ways => ways.any(way => is_open[way]))
    if still_open == is_open { return is_open[0] }
    is_open = still_open
  }
}
