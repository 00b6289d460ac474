// What happens in each frame of the picture, before anything is drawn. A list of what's seen has an
// entry for each frame and one more for the end, which in a loop is the same as the first.
import math { tau }
import ./frames
import ./round { Round }
import ./show { Show }

pub type Doing = spinning | bowing | running | aghast

// One frame of her time. It's the one after `elapsed` others, in an action that takes `length`.
pub data Beat { stop: Size, doing: Doing, elapsed: Int, length: Int } where 0 <= elapsed < length

// How long the picture dwells on a fallen plate before it starts again.
pub const aftermath = 3 * frames.per_second

// Whether this beat is what the round has her doing at a frame of its first lap or its second.
spec fn is_on_cue(beat: Beat, round: Round, frame: Int) -> Bool {
  stop = round.stops.get(beat.stop) else return false
  began = (if frame < round.frames { frame } else { frame - round.frames }) - beat.elapsed
  match beat.doing {
    :spinning => began == stop.start and beat.length == stop.spin
    :bowing => began == stop.start + stop.spin and beat.length == stop.bow
    :running => began == stop.start + stop.spin + stop.bow and beat.length == stop.run
    :aghast => false
  }
}

// Returns the first frames of the round, which repeats if need be. It stops partway through an
// action, since a hopeless run across a huge stage may take weeks.
fn first_beats(show: Show, count: Int) -> List<Beat> {
  proved require 0 <= count < 2 * show.round.frames
  claim result.size == count
  claim every frame, beat in result { is_on_cue(beat, show.round, frame) }

  var beats = List<Beat>()
  loop {
    invariant beats.size <= count and (beats.size == 0 or beats.size == show.round.frames)

    spec lap = beats.size
    for index, stop in show.round.stops {
      invariant beats.size == lap + (show.round.stops.get(index)?.start else show.round.frames)

      actions = [(Doing.spinning, stop.spin), (Doing.bowing, stop.bow), (Doing.running, stop.run)]
      for done, (doing, length) in actions {
        invariant beats.size
          == lap
            + stop.start
            + (if done > 0 { stop.spin } else { 0 })
            + (if done > 1 { stop.bow } else { 0 })
            + (if done > 2 { stop.run } else { 0 })

        spec began = beats.size
        for elapsed in 0..length {
          invariant beats.size <= count and beats.size == began + elapsed

          if beats.size == count { return beats }
          beats.push(Beat { stop: index, doing, elapsed, length })
        }
      }
    }
  }
}

// A loop is one lap. A failed attempt runs until its plate falls, and then dwells on that.
pub type Film { pub readonly show: Show, pub readonly beats: List<Beat> }
  // A loop's film has just the round's frames.
  claim @beats.size
    == if @show.fall is some(fall) { fall.frame + aftermath } else { @show.round.frames }
  // Until any fall, each frame has her doing what the round says.
  claim every frame, beat in @beats {
    if @show.fall is some(fall) and frame >= fall.frame {
      beat.doing is :aghast
    } else {
      is_on_cue(beat, @show.round, frame)
    }
  }

pub fn Film.new(take show: Show) -> Film {
  claim identical(result.show, old show)

  var beats = first_beats(show, show.fall?.frame else show.round.frames)
  if show.fall is none { return Film { show, beats } }

  stop = beats.last()?.stop else 0
  for elapsed in 0..aftermath {
    beats.push(Beat { stop, doing: :aghast, elapsed, length: aftermath })
  }

  Film { show, beats }
}

pub fn Film.length(self) -> Size { @beats.size }

// Returns how much of its time a plate has used: 0 when it's just been spun, and 1 as it falls.
pub fn Film.fades(self, plate: Size) -> List<F64> {
  lasts = @show.stage.plates[plate].lasts

  // A loop has no beginning, so a first pass finds how faded the plate is at the seam.
  passes = if @show.fall is none { 2 } else { 1 }
  var fade = 0.0, waited = 0, fades = List<F64>()
  for _ in 0..passes {
    fades = [fade]
    for beat in @beats {
      if beat.doing is :spinning and @show.round.stops[beat.stop].plate == plate {
        left = beat.length - beat.elapsed
        fade *= F64(left - 1) / F64(left)
        waited = 0
      } else if beat.doing is not :aghast {
        waited += 1
        fade = F64(waited) / F64(lasts)
      }

      fades.push(fade)
    }
  }

  fades
}

// `swing` is how far the plate tilts, in degrees, and `turn` is how far it has spun, in radians.
pub data Wobble { swing: F64, turn: F64 }

fn turns_in_a_frame(fade: F64) -> F64 { (3.2 - 2.0 * fade) / F64(frames.per_second) }

// A plate slows as it fades, and swings wider. Its rate is stretched a little, so that it makes a
// whole number of turns and meets itself at the seam. `first_turn` is its angle there.
pub fn wobbles(fades: [F64], first_turn: F64 = 0.0) -> List<Wobble> {
  require fades.size >= 2

  var turns: List<F64> = [0.0]
  for fade in fades[1..] { turns.push(turns[turns.size - 1] + turns_in_a_frame(fade)) }

  total = turns[turns.size - 1]
  whole = max(total.round(), 1.0)
  List.filled_by(fades.size, frame => Wobble {
    swing: 0.8 + 31.0 * fades[frame].pow(2.5),
    turn: first_turn + turns[frame] / total * whole * tau,
  })
}
