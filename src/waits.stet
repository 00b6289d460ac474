// How long the plates wait in a round, and how much room that leaves for a bow.
import ./round { Bow, Round, next_index }
import ./stage { Stage }

// A plate's wait from the end of one spin to the start of its next, which may be across the seam.
pub data Wait {
  until_stop: Size,
  frames: Int,
  spare: Int,  // how much longer the plate could wait, which is negative if she comes too late
}

// Returns the wait that follows each stop.
pub fn of(stage: Stage, round: Round) -> List<Wait> {
  claim result.size == round.stops.size

  // Going backwards, each plate's next stop begins as its first one of the following lap.
  var next_stop = List.filled(stage.plates.size, Size(0))
  for i, stop in reverse round.stops { next_stop[stop.plate] = i }

  var waits = List.filled(round.stops.size, Wait { until_stop: 0, frames: 0, spare: 0 })
  for i, stop in reverse round.stops {
    until_stop = next_stop[stop.plate]
    seam = if until_stop <= i { round.frames } else { 0 }
    frames = seam + round.stops[until_stop].start - stop.lets_go()
    waits[i] = Wait { until_stop, frames, spare: stage.plates[stop.plate].lasts - frames }
    next_stop[stop.plate] = i
  }

  waits
}

// Returns the frames by which she's late, over a whole lap.
pub fn lateness(waits: [Wait]) -> Int { waits.sum(wait => max(-wait.spare, 0)) }

// Returns the longest pause that would drop no plate, and the earliest stop that allows it. A pause
// lengthens each wait that spans it, so the one with the least to spare sets its limit.
pub fn longest_gap(waits: [Wait]) -> Bow {
  require waits.size >= 1, lateness(waits) == 0
  claim result.after < waits.size

  var room = List.filled(waits.size, Int.max_value())
  for first, wait in waits {
    var stop: Size = first
    loop {
      room[stop] = min(room[stop], wait.spare)
      stop = next_index(stop, waits.size)
      if stop == wait.until_stop { break }
    }
  }

  after = room.find_max_by(frames => frames) else panic("a round has a stop")
  Bow { after, frames: Size(room[after]) }
}
