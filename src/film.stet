// What happens in each frame of the picture, before anything is drawn. A list of what's seen has an
// entry for each frame and one more for the end, which in a loop is the same as the first that
// repeats.
import math { tau }
import ./frames
import ./opening { Opening }
import ./round { Round, next_index }
import ./show { Fall, Show }

pub type Doing = spinning | bowing | running | aghast

// One frame of her time. It's the one after `elapsed` others, in an action that takes `length`.
// `stop` is an index into the round, or into the opening's path if `is_opening`. A launch counts as
// spinning.
pub data Still { stop: Size, doing: Doing, elapsed: Int, length: Int, is_opening: Bool = false }
  where 0 <= elapsed < length

// How long the picture dwells on a fallen plate before it starts again.
pub const aftermath = 3 * frames.per_second

// Whether this still is what the round has her doing at a frame of its first lap or its second.
spec fn is_on_cue(still: Still, round: Round, frame: Int) -> Bool {
  stop = round.stops.get(still.stop) else return false
  began = (if frame < round.frames { frame } else { frame - round.frames }) - still.elapsed
  match still.doing {
    :spinning => began == stop.start and still.length == stop.hold
    :bowing => began == stop.start + stop.hold and still.length == stop.bow
    :running => began == stop.start + stop.hold + stop.bow and still.length == stop.run
    :aghast => false
  }
}

// Returns the first frames of the round, which repeats if need be. It stops partway through an
// action, since a hopeless run across a huge stage may take weeks.
fn first_stills(round: Round, count: Int, is_opening: Bool = false) -> List<Still> {
  proved require 0 <= count < 2 * round.frames
  claim result.size == count
  claim every frame, still in result {
    is_on_cue(still, round, frame) and still.is_opening == is_opening
  }

  var stills = List<Still>()
  loop {
    invariant stills.size <= count and (stills.size == 0 or stills.size == round.frames)

    spec lap = stills.size
    for index, stop in round.stops {
      invariant stills.size == lap + (round.stops.get(index)?.start else round.frames)

      actions = [(Doing.spinning, stop.hold), (Doing.bowing, stop.bow), (Doing.running, stop.run)]
      for done, (doing, length) in actions {
        invariant stills.size
          == lap
            + stop.start
            + (if done > 0 { stop.hold } else { 0 })
            + (if done > 1 { stop.bow } else { 0 })
            + (if done > 2 { stop.run } else { 0 })

        spec began = stills.size
        for elapsed in 0..length {
          invariant stills.size <= count and stills.size == began + elapsed

          if stills.size == count { return stills }
          stills.push(Still { stop: index, doing, elapsed, length, is_opening })
        }
      }
    }
  }
}

// Whether this still is what she's doing at a frame of an opening, or of the laps that follow it.
spec fn is_on_opening_cue(still: Still, opened: Opening, frame: Int) -> Bool {
  round = opened.show.round
  joining = round.stops.get(opened.joins) else return false
  if frame < opened.path.frames {
    still.is_opening and is_on_cue(still, opened.path, frame)
  } else {
    not still.is_opening
      and is_on_cue(still, round, (joining.start + frame - opened.path.frames) % round.frames)
  }
}

// A loop is one lap. After an opening it's two, since the plates come to the first one fresher or
// more tired than to the rest. A failed attempt runs until its plate falls, and then dwells on
// that.
pub type Film {
  pub readonly show: Show,
  pub readonly opened: Opening?,
  pub readonly fall: Fall?,
  pub readonly lead_in: Size,  // the frames that play only once
  pub readonly stills: List<Still>,
}
  claim @fall == if @opened is some(opened) { opened.fall } else { @show.fall }
  claim @lead_in
    == if @opened is some(opened) and @fall is none {
      opened.path.frames + @show.round.frames
    } else {
      0
    }
  // The part of a loop's film that repeats has just the round's frames.
  claim @stills.size
    == if @fall is some(fall) { fall.frame + aftermath } else { @lead_in + @show.round.frames }
  // Until any fall, each frame has her doing what the opening or the round says.
  claim if @opened is some(opened) { identical(opened.show, @show) }
  claim every frame, still in @stills {
    if @fall is some(fall) and frame >= fall.frame {
      still.doing is :aghast
    } else if @opened is some(opened) {
      is_on_opening_cue(still, opened, frame)
    } else {
      not still.is_opening and is_on_cue(still, @show.round, frame)
    }
  }

fn add_aftermath(edit stills: List<Still>) {
  stop = stills.last()?.stop else 0
  is_opening = stills.last()?.is_opening else false
  for elapsed in 0..aftermath {
    stills.push(Still { stop, doing: :aghast, elapsed, length: aftermath, is_opening })
  }
}

pub fn Film.new(take show: Show) -> Film {
  claim identical(result.show, old show) and result.opened is none

  fall = show.fall
  var stills = first_stills(show.round, fall?.frame else show.round.frames)
  if fall is not none { add_aftermath(edit stills) }
  Film { show, opened: none, fall, lead_in: 0, stills }
}

pub fn Film.from_bare_poles(opened: Opening) -> Film {
  claim result.opened is some(filmed) and identical(filmed, opened)

  (round, join_frame) = (opened.show.round, opened.path.frames)
  count = opened.fall?.frame else (join_frame + 2 * round.frames)
  var stills = first_stills(opened.path, min(count, join_frame), is_opening: true)
  lap = first_stills(round, round.frames)
  while stills.size < count {
    stills.push(lap[(round.stops[opened.joins].start + stills.size - join_frame) % round.frames])
  }

  if opened.fall is not none { add_aftermath(edit stills) }
  lead_in = if opened.fall is none { Size(join_frame + round.frames) } else { 0 }
  Film { show: opened.show, opened, fall: opened.fall, lead_in, stills }
}

pub fn Film.length(self) -> Size { @stills.size }

// Returns the plate at a still's stop.
pub fn Film.plate_at(self, still: Still) -> Size {
  if still.is_opening and @opened is some(opened) { return opened.path.stops[still.stop].plate }
  @show.round.stops[still.stop].plate
}

// Returns the plate that she runs to from a still's stop.
pub fn Film.plate_after(self, still: Still) -> Size {
  stops = @show.round.stops
  if still.is_opening and @opened is some(opened) {
    return opened.path.stops.get(still.stop + 1)?.plate else stops[opened.joins].plate
  }

  stops[next_index(still.stop, stops.size)].plate
}

// Returns how much of its time a plate has used: 0 when it's just been spun, and 1 as it falls.
// It's 0 until the end of a launch, too.
pub fn Film.fades(self, plate: Size) -> List<F64> {
  lasts = @show.stage.plates[plate].lasts

  // A loop has no beginning, so a first pass finds how faded the plate is at the seam.
  passes = if @fall is none and @opened is none { 2 } else { 1 }
  var is_launched = @opened is none
  var fade = 0.0, waited = 0, fades = List<F64>()
  for _ in 0..passes {
    fades = [fade]
    for still in @stills {
      if still.doing is :spinning and @plate_at(still) == plate {
        left = still.length - still.elapsed
        fade *= F64(left - 1) / F64(left)
        waited = 0
        is_launched = true
      } else if is_launched and still.doing is not :aghast {
        waited += 1
        fade = F64(waited) / F64(lasts)
      }

      fades.push(fade)
    }
  }

  fades
}

// A plate appears in the first frames of its launch, or in all of them if it has fewer than this.
const appearing = 12

// Returns how far a plate has appeared: 0 on a bare pole, and 1 once it's there. Returns none if
// the film has no launches.
pub fn Film.presence(self, plate: Size) -> List<F64>? {
  if @opened is none { return none }

  launch = @stills.find_where(still => still.doing is :spinning and @plate_at(still) == plate)
  length = F64(min(@show.stage.plates[plate].launch, appearing))
  List.filled_by(@length() + 1, frame => {
    if launch is some(start) { (F64(frame - start) / length).clamp(0.0, 1.0) } else { 0.0 }
  })
}

// `swing` is how far the plate tilts, in degrees, and `turn` is how far it has spun, in radians.
pub data Wobble { swing: F64, turn: F64 }

fn turns_in_a_frame(fade: F64) -> F64 { (3.2 - 2.0 * fade) / F64(frames.per_second) }

// A plate slows as it fades, and swings wider. Its rate is stretched a little, so that it makes a
// whole number of turns and meets itself at the seam. `first_turn` is its angle there. The frames
// of a lead-in get the same stretch, so that its rate doesn't jump as they end.
pub fn wobbles(fades: [F64], first_turn: F64 = 0.0, lead_in: Size = 0) -> List<Wobble> {
  require fades.size >= lead_in + 2

  var turns: List<F64> = [0.0]
  for fade in fades[1..] { turns.push(turns[turns.size - 1] + turns_in_a_frame(fade)) }

  total = turns[turns.size - 1] - turns[lead_in]
  whole = max(total.round(), 1.0)
  List.filled_by(fades.size, frame => Wobble {
    swing: 0.8 + 31.0 * fades[frame].pow(2.5),
    turn: first_turn + (turns[frame] - turns[lead_in]) / total * whole * tau,
  })
}
