// Judges a round: either it keeps every plate up forever, or some plate is the first to fall. The
// search only proposes routes. What's printed and drawn is a Show, and only `judge` can make one.
import ./frames { Frames }
import ./round { Round, Stop, Timeline, is_performable }
import ./stage { Stage }

// `frame` counts from a start at which every plate was freshly spun. It may be in the second lap.
pub data Fall { plate: Size, frame: Int }

pub type Show { pub readonly stage: Stage, pub readonly round: Round, pub readonly fall: Fall? }
  claim is_performable(@round, @stage)
  // No plate waits longer than it lasts, including across the seam.
  claim if @fall is none { is_endless(@stage, @round) }
  // The plate that's said to fall does, and none falls before it.
  claim if @fall is some(fall) { is_first_fall(@stage, @round, fall) }

// Whether one of these stops has the plate in her hand, or still spinning, during this frame.
pub spec fn is_kept_up(stops: [Stop], plate: Int, lasts: Int, frame: Int) -> Bool {
  any stop in stops {
    stop.plate == plate and stop.start <= frame < stop.start + stop.hold + lasts
  }
}

// Whether each frame of a lap finds each plate kept up by that lap or by the one before it.
pub spec fn is_endless(stage: Stage, round: Round) -> Bool {
  every index, plate in stage.plates {
    every frame in 0..round.frames {
      is_kept_up(round.stops, index, plate.lasts, frame)
        or is_kept_up(round.stops, index, plate.lasts, frame + round.frames)
    }
  }
}

// Whether a plate that was fresh at frame 0 is being kept up during a frame of the first two laps.
spec fn is_up(round: Round, plate: Int, lasts: Int, frame: Int) -> Bool {
  frame < lasts
    or is_kept_up(round.stops, plate, lasts, frame)
    or is_kept_up(round.stops, plate, lasts, frame - round.frames)
}

spec fn is_first_fall(stage: Stage, round: Round, fall: Fall) -> Bool {
  fall.plate < stage.plates.size
    and 0 <= fall.frame < 2 * round.frames
    and not is_up(round, fall.plate, stage.plates[fall.plate].lasts, fall.frame)
    and every index, plate in stage.plates {
      every frame in 0..fall.frame { is_up(round, index, plate.lasts, frame) }
    }
}

// Returns the frame at which a plate runs out, if it starts a timeline with `left` frames in hand
// and nothing follows.
pub fn runs_out(timeline: Timeline, plate: Size, lasts: Frames, left: Int) -> Int {
  claim result >= left
  claim every frame in left..result { is_kept_up(timeline.stops, plate, lasts, frame) }
  claim every stop in timeline.stops {
    if stop.plate == plate and stop.start <= result { stop.start + stop.hold + lasts <= result }
  }

  var until = left
  for stop in timeline.stops {
    if stop.plate != plate { continue }
    if stop.start > until { break }
    until = max(until, stop.lets_go() + lasts)
  }

  until
}

// Returns the frame at which a fresh plate falls, if it does so in the first two laps.
fn falls_at(round: Round, plate: Size, lasts: Frames) -> Int? {
  claim every frame in 0..(result else (2 * round.frames)) { is_up(round, plate, lasts, frame) }
  claim if result is some(frame) {
    0 <= frame < 2 * round.frames and not is_up(round, plate, lasts, frame)
  }

  first = runs_out(round, plate, lasts, lasts)
  if first < round.frames { return first }
  second = runs_out(round, plate, lasts, first - round.frames)
  if second < round.frames { round.frames + second } else { none }
}

// Two laps settle it, since each later lap repeats the second.
pub fn judge(take stage: Stage, take round: Round) -> Show {
  proved require is_performable(round, stage)
  require every plate in 0..stage.plates.size { round.stops.any(stop => stop.plate == plate) }
  claim identical(result.stage, old stage) and identical(result.round, old round)

  var first: Fall? = none
  for index, plate in stage.plates {
    frame = falls_at(round, index, plate.lasts) else continue
    if first is some(earlier) and earlier.frame <= frame { continue }
    first = Fall { plate: index, frame }
  }

  Show { stage, round, fall: first }
}
