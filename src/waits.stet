// How long the plates wait in a round, and how much room that leaves for a bow.
import ./round { Round, Stop, next_index }
import ./stage { Stage }

// A plate's wait from the end of one spin to the start of its next, which may be across the seam.
pub data Wait {
  until_stop: Size,
  frames: Int,
  spare: Int,  // how much longer the plate could wait, which is negative if she comes too late
}

// Whether a wait from one stop until another takes in what she does after the spin at `stop`. It
// crosses the seam unless `until` is the later of the two.
pub spec fn spans(from: Int, until: Int, stop: Int) -> Bool {
  if from < until { from <= stop < until } else { from <= stop or stop < until }
}

// Whether `until` is the next stop at the same plate as `from`, in this lap or the following one.
pub spec fn is_next_visit(stops: [Stop], from: Int, until: Int) -> Bool {
  0 <= from < stops.size
    and 0 <= until < stops.size
    and stops[until].plate == stops[from].plate
    and every other in 0..stops.size {
      if other != from and spans(from, until, other) { stops[other].plate != stops[from].plate }
    }
}

// The frames from the end of one stop's spin to the start of another's.
pub spec fn frames_between(round: Round, from: Int, until: Int) -> Int {
  if not (0 <= from < round.stops.size and 0 <= until < round.stops.size) { return 0 }
  seam = if from < until { 0 } else { round.frames }
  seam + round.stops[until].start - round.stops[from].start - round.stops[from].hold
}

pub spec fn are_waits_of(waits: [Wait], stage: Stage, round: Round) -> Bool {
  waits.size == round.stops.size and every i, wait in waits {
    plate = round.stops[i].plate
    is_next_visit(round.stops, i, wait.until_stop)
      and wait.frames == frames_between(round, i, wait.until_stop)
      and plate < stage.plates.size
      and wait.spare == stage.plates[plate].lasts - wait.frames
  }
}

// Returns the wait that follows each stop.
pub fn of(stage: Stage, round: Round) -> List<Wait> {
  claim are_waits_of(result, stage, round)

  // Going backwards, each plate's next stop begins as its first one of the following lap.
  var next_stop = List.filled(stage.plates.size, Size(0))
  for i, stop in reverse round.stops {
    invariant next_stop.size == stage.plates.size
    invariant every k in i..round.stops.size {
      plate = round.stops[k].plate
      plate < next_stop.size
        and i <= next_stop[plate] <= k
        and round.stops[next_stop[plate]].plate == plate
    }

    next_stop[stop.plate] = i
  }

  var waits = List.filled(round.stops.size, Wait { until_stop: 0, frames: 0, spare: 0 })
  for i, stop in reverse round.stops {
    invariant next_stop.size == stage.plates.size and waits.size == round.stops.size

    // A plate's next stop is its first from here on, or else its first of the lap.
    invariant every k in 0..round.stops.size {
      plate = round.stops[k].plate
      plate < next_stop.size
        and next_stop[plate] < round.stops.size
        and round.stops[next_stop[plate]].plate == plate
        and if k >= i {
          i <= next_stop[plate] <= k
        } else {
          next_stop[plate] >= i or next_stop[plate] <= k
        }
    }

    invariant every k in i..round.stops.size {
      is_next_visit(round.stops, k, waits[k].until_stop)
        and waits[k].frames == frames_between(round, k, waits[k].until_stop)
        and waits[k].spare == stage.plates[round.stops[k].plate].lasts - waits[k].frames
    }

    until_stop = next_stop[stop.plate]
    seam = if until_stop <= i { round.frames } else { 0 }
    frames = seam + round.stops[until_stop].start - stop.lets_go()
    waits[i] = Wait { until_stop, frames, spare: stage.plates[stop.plate].lasts - frames }
    next_stop[stop.plate] = i
  }

  waits
}

// Returns the frames by which she's late, over a whole lap.
pub fn lateness(waits: [Wait]) -> Int {
  claim (result == 0) == every wait in waits { wait.spare >= 0 }

  waits.sum(wait => max(-wait.spare, 0))
}

// Whether each wait that spans the stop has this many frames to spare.
pub spec fn has_room(waits: [Wait], stop: Int, frames: Int) -> Bool {
  every from, wait in waits {
    if spans(from, wait.until_stop, stop) { frames <= wait.spare }
  }
}

// Room for a pause of up to `frames` after the spin at the stop with the index `after`. The bow
// that she takes there may be shorter, so what's said of her bow has to come from the round's
// stops.
pub data Gap { after: Size, frames: Size }

// Returns the longest pause that would drop no plate, and the earliest stop that allows it. A pause
// lengthens each wait that spans it, so the one with the least to spare sets its limit.
pub fn longest_gap(waits: [Wait]) -> Gap {
  require waits.size >= 1, lateness(waits) == 0
  proved require every wait in waits { wait.until_stop < waits.size }
  claim result.after < waits.size and has_room(waits, result.after, result.frames)
  claim every stop in 0..waits.size { not has_room(waits, stop, result.frames + 1) }
  claim every stop in 0..result.after { not has_room(waits, stop, result.frames) }

  var room = List.filled(waits.size, Int.max_value())
  for first, wait in waits {
    var stop: Size = first
    loop {
      // Each stop's room is the least to spare among the waits so far that span it.
      invariant room.size == waits.size
        and stop < waits.size
        and spans(first, wait.until_stop, stop)
      invariant every k in 0..room.size {
        every from in 0..first {
          if spans(from, waits[from].until_stop, k) { room[k] <= waits[from].spare }
        }
      }

      invariant every k in 0..room.size {
        room[k] == Int.max_value() or not has_room(waits, k, room[k] + 1)
      }

      invariant every k in 0..room.size {
        if stop != first and spans(first, stop, k) { room[k] <= wait.spare }
      }

      room[stop] = min(room[stop], wait.spare)
      stop = next_index(stop, waits.size)
      if stop == wait.until_stop { break }
    }
  }

  after = room.find_max_by(frames => frames) else panic("a round has a stop")
  Gap { after, frames: Size(room[after]) }
}
