// What happens in each frame of the picture, before anything is drawn. A list of what's seen has an
// entry for each frame and one more for the end, which in a loop is the same as the first that
// repeats.
import math { tau }
import ./frames
import ./opening { Opening }
import ./round { Round, Timeline }
import ./show { Fall, Show }
import ./stage { Stage }

// A launch looks just like a spin.
pub type Doing = spinning | bowing | running | aghast

// One frame of her time. It's the one after `elapsed` others, in an action that takes `length`.
// She's at the pole of `plate`, or on her way from there to that of `next_plate`.
pub data Still { plate: Size, next_plate: Size, doing: Doing, elapsed: Int, length: Int }
  where 0 <= elapsed < length

pub fn Still.is_holding(self, plate: Size) -> Bool { @doing is :spinning and @plate == plate }

// How long the picture dwells on a fallen plate before it starts again.
pub const aftermath = 3 * frames.per_second

// Whether this still is what a timeline has her doing at a frame of its first run through or its
// second. Its last run goes to the plate `ends_at`.
spec fn is_on_cue(still: Still, timeline: Timeline, ends_at: Size, frame: Int) -> Bool {
  began = (if frame < timeline.frames { frame } else { frame - timeline.frames }) - still.elapsed
  any i, stop in timeline.stops {
    still.plate == stop.plate
      and still.next_plate
        == (if i + 1 == timeline.stops.size { ends_at } else { timeline.stops[i + 1].plate })
      and match still.doing {
        :spinning => began == stop.start and still.length == stop.hold
        :bowing => began == stop.start + stop.hold and still.length == stop.bow
        :running => began == stop.start + stop.hold + stop.bow and still.length == stop.run
        :aghast => false
      }
  }
}

spec fn is_on_round_cue(still: Still, round: Round, frame: Int) -> Bool {
  is_on_cue(still, round, round.stops[0].plate, frame)
}

// Whether this still is what she's doing at a frame of an opening, or of the laps that follow it.
spec fn is_on_opening_cue(still: Still, opened: Opening, frame: Int) -> Bool {
  round = opened.show.round
  joining = round.stops.get(opened.joins) else return false
  if frame < opened.path.frames {
    is_on_cue(still, opened.path, joining.plate, frame)
  } else {
    is_on_round_cue(still, round, (joining.start + frame - opened.path.frames) % round.frames)
  }
}

// Returns the first frames of a timeline, which repeats if need be. It stops partway through an
// action, since a hopeless run across a huge stage may take weeks.
fn first_stills(timeline: Timeline, ends_at: Size, count: Int) -> List<Still> {
  proved require 0 <= count < 2 * timeline.frames
  claim result.size == count
  claim every frame, still in result { is_on_cue(still, timeline, ends_at, frame) }

  var stills = List<Still>()
  loop {
    invariant stills.size <= count and (stills.size == 0 or stills.size == timeline.frames)

    spec lap = stills.size
    for index, stop in timeline.stops {
      invariant stills.size == lap + (timeline.stops.get(index)?.start else timeline.frames)

      next_plate = timeline.stops.get(index + 1)?.plate else ends_at
      actions = [(Doing.spinning, stop.hold), (Doing.bowing, stop.bow), (Doing.running, stop.run)]
      for done, (doing, length) in actions {
        invariant stills.size
          == lap
            + stop.start
            + (if done > 0 { stop.hold } else { 0 })
            + (if done > 1 { stop.bow } else { 0 })
            + (if done > 2 { stop.run } else { 0 })

        spec began = stills.size
        for elapsed in 0..length {
          invariant stills.size <= count and stills.size == began + elapsed

          if stills.size == count { return stills }
          stills.push(Still { plate: stop.plate, next_plate, doing, elapsed, length })
        }
      }
    }
  }
}

// All that's needed to animate the stage. It doesn't record whether it came from a round or an
// opening, so whatever takes a Film works on any.
pub type Film {
  pub readonly stage: Stage,
  pub readonly stills: List<Still>,
  pub readonly lead_in: Size,  // the frames that play only once
  pub readonly fall: Fall?,    // the one that this film ends with
  first_waits: List<Int?>,     // how long each plate has waited at frame 0, or none on a bare pole
}
  // A film runs until any fall, and then dwells on that.
  claim if @fall is some(fall) {
    @lead_in == 0 and @stills.size == fall.frame + aftermath and every frame, still in @stills {
      if frame >= fall.frame { still.doing is :aghast }
    }
  }

// She stays where the fall finds her, which is at `first_plate` if it comes in the first frame.
fn add_aftermath(edit stills: List<Still>, first_plate: Size) {
  plate = stills.last()?.plate else first_plate
  for elapsed in 0..aftermath {
    stills.push(Still { plate, next_plate: plate, doing: :aghast, elapsed, length: aftermath })
  }
}

// Returns how long a plate has waited as one lap ends and the next begins.
fn wait_at_seam(round: Round, plate: Size) -> Int {
  last =
    round.stops.last_where(stop => stop.plate == plate) else panic("each lap visits each plate")
  round.frames - last.lets_go()
}

// Films one lap of a loop, or a failed attempt.
pub fn Film.of_round(show: Show) -> Film {
  claim identical(result.stage, show.stage) and result.fall == show.fall

  // A loop's film has just the round's frames, and they all repeat.
  claim if show.fall is none {
    result.lead_in == 0 and result.stills.size == show.round.frames
  }

  // Until any fall, each frame has her doing what the round says.
  claim every frame, still in result.stills {
    if frame < (show.fall?.frame else result.stills.size) {
      is_on_round_cue(still, show.round, frame)
    }
  }

  (round, first_plate) = (show.round, show.round.stops[0].plate)
  var stills = first_stills(round, first_plate, show.fall?.frame else round.frames)
  if show.fall is not none { add_aftermath(edit stills, first_plate) }

  // A loop has no beginning, while a failed attempt starts with every plate freshly spun.
  first_waits = List.filled_by(show.stage.plates.size, plate => {
    some(if show.fall is none { wait_at_seam(round, Size(plate)) } else { 0 })
  })

  Film { stage: show.stage, stills, lead_in: 0, fall: show.fall, first_waits }
}

// Films an opening from bare poles, until it drops a plate or has led into two laps. It takes two,
// since the plates come to the first one fresher or more tired than to the rest.
pub fn Film.of_opening(opened: Opening) -> Film {
  claim identical(result.stage, opened.show.stage) and result.fall == opened.fall

  // The opening and a lap play once, and the part that repeats has just the round's frames.
  claim if opened.fall is none {
    result.lead_in == opened.path.frames + opened.show.round.frames
      and result.stills.size == result.lead_in + opened.show.round.frames
  }

  // Until any fall, each frame has her doing what the opening or the round says.
  claim every frame, still in result.stills {
    if frame < (opened.fall?.frame else result.stills.size) {
      is_on_opening_cue(still, opened, frame)
    }
  }

  (stage, round, join_frame) = (opened.show.stage, opened.show.round, opened.path.frames)
  joining = round.stops[opened.joins]
  count = opened.fall?.frame else (join_frame + 2 * round.frames)
  var stills = first_stills(opened.path, joining.plate, min(count, join_frame))
  lap = first_stills(round, round.stops[0].plate, round.frames)
  while stills.size < count {
    stills.push(lap[(joining.start + stills.size - join_frame) % round.frames])
  }

  if opened.fall is not none { add_aftermath(edit stills, opened.path.stops[0].plate) }
  lead_in = if opened.fall is none { Size(join_frame + round.frames) } else { 0 }
  Film {
    stage,
    stills,
    lead_in,
    fall: opened.fall,
    first_waits: List.filled(stage.plates.size, none),
  }
}

pub fn Film.length(self) -> Size { @stills.size }

// Returns how much of its time a plate has used: 0 when it's just been spun, and 1 as it falls.
// It's 0 until the end of a launch, too.
pub fn Film.fades(self, plate: Size) -> List<F64> {
  lasts = F64(@stage.plates[plate].lasts)
  var waited = @first_waits[plate]

  // A plate may last for no frames at all, so one that hasn't waited isn't divided by that.
  var fade = if waited is some(wait) and wait > 0 { F64(wait) / lasts } else { 0.0 }
  var fades: List<F64> = [fade]
  for still in @stills {
    if still.is_holding(plate) {
      left = still.length - still.elapsed
      fade *= F64(left - 1) / F64(left)
      waited = 0
    } else if waited is some(wait) and still.doing is not :aghast {
      fade = F64(wait + 1) / lasts
      waited = wait + 1
    }

    fades.push(fade)
  }

  fades
}

// A plate appears in the first frames of its launch, or in all of them if it has fewer than this.
const appearing = 12

// Returns how far a plate has appeared: 0 on a bare pole, and 1 once it's there. Returns none if
// it's there from the start.
pub fn Film.presence(self, plate: Size) -> List<F64>? {
  if @first_waits[plate] is not none { return none }

  launch = @stills.find_where(still => still.is_holding(plate))
  length = F64(min(@stage.plates[plate].launch, appearing))
  List.filled_by(@length() + 1, frame => {
    if launch is some(start) { (F64(frame - start) / length).clamp(0.0, 1.0) } else { 0.0 }
  })
}

// `swing` is how far the plate tilts, in degrees, and `turn` is how far it has spun, in radians.
pub data Wobble { swing: F64, turn: F64 }

fn turns_in_a_frame(fade: F64) -> F64 { (3.2 - 2.0 * fade) / F64(frames.per_second) }

// A plate slows as it fades, and swings wider. Its rate is stretched a little, so that it makes a
// whole number of turns and meets itself at the seam. `first_turn` is its angle there. The frames
// of a lead-in get the same stretch, so that its rate doesn't jump as they end.
pub fn wobbles(fades: [F64], first_turn: F64 = 0.0, lead_in: Size = 0) -> List<Wobble> {
  require fades.size >= lead_in + 2

  var turns: List<F64> = [0.0]
  for fade in fades[1..] { turns.push(turns[turns.size - 1] + turns_in_a_frame(fade)) }

  total = turns[turns.size - 1] - turns[lead_in]
  whole = max(total.round(), 1.0)
  List.filled_by(fades.size, frame => Wobble {
    swing: 0.8 + 31.0 * fades[frame].pow(2.5),
    turn: first_turn + (turns[frame] - turns[lead_in]) / total * whole * tau,
  })
}
