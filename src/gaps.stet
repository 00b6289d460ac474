// What "the longest gap" of a route means, in terms of the plates that stay up.
part proofs/gaps

import ./round { Bow, Round, is_brisk, is_performable, is_timed, schedule }
import ./show { is_endless, is_kept_up }
import ./stage { Spot, Stage, can_run }
import ./waits { Gap, Wait, are_waits_of, frames_between, has_room, is_next_visit, spans }

// Whether she can perform this round, it follows the route, and it keeps every plate up. It may
// have any bows, and runs as slow as she likes.
pub spec fn is_way_round(round: Round, stage: Stage, route: [Size]) -> Bool {
  round.stops.size == route.size
    and (every i, stop in round.stops { stop.plate == route[i] })
    and is_performable(round, stage)
    and is_endless(stage, round)
}

// Whether she can fill this gap in the route with a bow, and drop no plate.
pub spec fn fits(gap: Gap, stage: Stage, route: [Size]) -> Bool {
  every round: Round {
    if is_timed(round, stage, route, gap.after, gap.frames) { is_endless(stage, round) }
  }
}

// Whether no way round the route has a bow that's longer than this gap, or one as long at an
// earlier stop.
pub spec fn is_unbeaten(gap: Gap, stage: Stage, route: [Size]) -> Bool {
  every round: Round {
    if is_way_round(round, stage, route) {
      every i, stop in round.stops {
        stop.bow < gap.frames or (stop.bow == gap.frames and i >= gap.after)
      }
    }
  }
}

// Returns the longest gap of a route on which she's never late.
pub fn longest(stage: Stage, route: [Size]) -> Gap {
  require every plate in 0..stage.plates.size { route.has(plate) }
  claim result.after < route.size
  claim fits(result, stage, route)
  claim is_unbeaten(result, stage, route)

  plain = schedule(stage, route)
  found = waits.of(stage, plain)
  gap = waits.longest_gap(found)
  prove every full: Round {
    if is_timed(full, stage, route, gap.after, gap.frames) { is_endless(stage, full) }
  } by {
    room_is_enough(stage, route, plain, found, full, Bow { after: gap.after, frames: gap.frames })
  }

  prove every other: Round {
    if is_way_round(other, stage, route) {
      every i in 0..other.stops.size { has_room(found, i, other.stops[i].bow) }
    }
  } by {
    bows_need_room(stage, route, plain, found, other)
  }

  gap
}
