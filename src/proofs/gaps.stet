// Why the room that the waits leave is just the room that keeps every plate up.
part of gaps

// When she starts at a stop. The one after the last is the seam.
spec fn start_of(round: Round, stop: Int) -> Int {
  if 0 <= stop < round.stops.size { round.stops[stop].start } else { round.frames }
}

proof fn more_time_is_enough(from: Spot, to: Spot, speed: Int, count: Int, more: Int) {
  require speed >= 1, can_run(from, to, speed, count)
  claim if count <= more { can_run(from, to, speed, more) }
}

proof fn brisk_runs_are_shortest(stage: Stage, brisk: Round, other: Round, i: Int) {
  require brisk.stops.size == other.stops.size, 0 <= i < brisk.stops.size
  require every k in 0..brisk.stops.size { brisk.stops[k].plate == other.stops[k].plate }
  require is_brisk(brisk, stage), is_performable(other, stage)
  claim brisk.stops[i].run <= other.stops[i].run

  here = stage.plates[brisk.stops[i].plate]
  next = stage.plates[brisk.stops[if i + 1 == brisk.stops.size { 0 } else { i + 1 }].plate]
  more_time_is_enough(here.spot, next.spot, stage.speed, other.stops[i].run, brisk.stops[i].run - 1)
}

// Between two stops, any way round is slower than the plain one by at least each of its bows.
proof fn a_bow_delays(
  stage: Stage,
  route: [Size],
  plain: Round,
  other: Round,
  from: Int,
  until: Int,
  stop: Int,
) {
  require is_timed(plain, stage, route, 0, 0), is_way_round(other, stage, route)
  require 0 <= from <= until <= route.size
  claim start_of(other, until) - start_of(other, from)
    >= start_of(plain, until)
      - start_of(plain, from)
      + if from <= stop < until { other.stops[stop].bow } else { 0 }
  decreases until

  if from < until {
    a_bow_delays(stage, route, plain, other, from, until - 1, stop)
    brisk_runs_are_shortest(stage, plain, other, until - 1)
  }
}

// A brisk round with one bow is the plain one, put back by that bow.
proof fn only_the_bow_delays(
  stage: Stage,
  route: [Size],
  plain: Round,
  full: Round,
  bow: Bow,
  stop: Int,
) {
  require is_timed(plain, stage, route, 0, 0), is_timed(full, stage, route, bow.after, bow.frames)
  require 0 <= stop <= route.size
  claim start_of(full, stop)
    == start_of(plain, stop) + if bow.after < stop { bow.frames } else { 0 }
  decreases stop

  if stop > 0 {
    only_the_bow_delays(stage, route, plain, full, bow, stop - 1)
    brisk_runs_are_shortest(stage, plain, full, stop - 1)
    brisk_runs_are_shortest(stage, full, plain, stop - 1)
  }
}

// A bow adds just its own frames to a lap.
pub proof fn bow_adds_to_lap(stage: Stage, route: [Size], plain: Round, full: Round, bow: Bow) {
  require is_timed(plain, stage, route, 0, 0), is_timed(full, stage, route, bow.after, bow.frames)
  require bow.after < route.size
  claim full.frames == plain.frames + bow.frames

  only_the_bow_delays(stage, route, plain, full, bow, route.size)
}

// In a loop that's accepted, no plate waits longer than it lasts, from any spin to its next.
pub proof fn no_wait_is_too_long(stage: Stage, round: Round, from: Int, until: Int) {
  require is_performable(round, stage), is_endless(stage, round)
  require is_next_visit(round.stops, from, until)
  claim frames_between(round, from, until) <= stage.plates[round.stops[from].plate].lasts

  plate = round.stops[from].plate
  lasts = stage.plates[plate].lasts

  // If she came later, nothing would keep the plate up in the frame at which it runs out.
  out = round.stops[from].start + round.stops[from].hold + lasts
  if frames_between(round, from, until) > lasts {
    frame = if out < round.frames { out } else { out - round.frames }

    // Neither this lap nor the one before it does.
    prove not is_kept_up(round.stops, plate, lasts, frame)
      and not is_kept_up(round.stops, plate, lasts, frame + round.frames)
  }
}

proof fn same_visits(one: Round, other: Round, from: Int, until: Int) {
  require one.stops.size == other.stops.size, is_next_visit(one.stops, from, until)
  require every k in 0..one.stops.size { one.stops[k].plate == other.stops[k].plate }
  claim is_next_visit(other.stops, from, until)
}

// A bow lengthens each wait that spans it, and none of those may grow too long.
proof fn bows_need_room(stage: Stage, route: [Size], plain: Round, found: [Wait], other: Round) {
  require is_timed(plain, stage, route, 0, 0), are_waits_of(found, stage, plain)
  require is_way_round(other, stage, route)
  claim every stop in 0..route.size { has_room(found, stop, other.stops[stop].bow) }

  prove every stop in 0..route.size { has_room(found, stop, other.stops[stop].bow) } by {
    prove every from in 0..found.size {
      if spans(from, found[from].until_stop, stop) { other.stops[stop].bow <= found[from].spare }
    } by {
      until = found[from].until_stop
      same_visits(plain, other, from, until)
      no_wait_is_too_long(stage, other, from, until)
      if from < until {
        a_bow_delays(stage, route, plain, other, from, until, stop)
      } else {
        a_bow_delays(stage, route, plain, other, from, route.size, stop)
        a_bow_delays(stage, route, plain, other, 0, until, stop)
      }
    }
  }
}

spec fn is_never_late(stage: Stage, round: Round, found: [Wait]) -> Bool {
  is_performable(round, stage) and found.size == round.stops.size and every from, wait in found {
    is_next_visit(round.stops, from, wait.until_stop)
      and frames_between(round, from, wait.until_stop)
        <= stage.plates[round.stops[from].plate].lasts
  }
}

// From any visit on, each spin keeps the plate up until the next. So it's kept up to the seam, and
// the last spin keeps it up until its first visit of the next lap.
proof fn is_kept_up_from(stage: Stage, round: Round, found: [Wait], from: Int, frame: Int) {
  require is_never_late(stage, round, found), 0 <= from < round.stops.size
  require round.stops[from].start <= frame
  require every stop in round.stops {
    if stop.plate == round.stops[from].plate { frame < round.frames + stop.start }
  }

  claim is_kept_up(
    round.stops,
    round.stops[from].plate,
    stage.plates[round.stops[from].plate].lasts,
    frame,
  )
  decreases round.stops.size - from

  until = found[from].until_stop
  if from < until and round.stops[until].start <= frame {
    is_kept_up_from(stage, round, found, until, frame)
  }
}

// A bow that each wait has room for leaves her on time, and so keeps every plate up.
proof fn room_is_enough(
  stage: Stage,
  route: [Size],
  plain: Round,
  found: [Wait],
  full: Round,
  bow: Bow,
) {
  require is_timed(plain, stage, route, 0, 0), are_waits_of(found, stage, plain)
  require is_timed(full, stage, route, bow.after, bow.frames), bow.after < route.size
  require every plate in 0..stage.plates.size { route.has(plate) }
  require has_room(found, bow.after, bow.frames), every wait in found { wait.spare >= 0 }
  claim is_endless(stage, full)

  prove every from in 0..found.size {
    is_next_visit(full.stops, from, found[from].until_stop)
      and frames_between(full, from, found[from].until_stop)
        <= stage.plates[full.stops[from].plate].lasts
  } by {
    only_the_bow_delays(stage, route, plain, full, bow, from)
    only_the_bow_delays(stage, route, plain, full, bow, found[from].until_stop)
    only_the_bow_delays(stage, route, plain, full, bow, route.size)
  }

  prove every plate in 0..stage.plates.size {
    every frame in 0..full.frames {
      is_kept_up(full.stops, plate, stage.plates[plate].lasts, frame)
        or is_kept_up(full.stops, plate, stage.plates[plate].lasts, frame + full.frames)
    }
  } by {
    if full.stops.find_where(stop => stop.plate == plate) is some(first) {
      is_kept_up_from(
        stage,
        full,
        found,
        first,
        if full.stops[first].start <= frame { frame } else { frame + full.frames },
      )
    }
  }
}
