import ./model
import ./round { Bow, schedule }
import ./samples { Sample, row }

fn fall_of(stage: Stage, route: [Size]) -> Fall? { judge(stage, schedule(stage, route)).fall }

test "a plate may wait exactly as long as it lasts, and no longer" {
  expect fall_of(row([(0, 7, 2), (3, 8, 1)]), [0, 1]) is none
  expect fall_of(row([(0, 6, 2), (3, 8, 1)]), [0, 1]) == Fall { plate: 0, frame: 8 }
}

test "a plate that's only late across the seam falls in the second lap" {
  expect fall_of(row([(0, 7, 2), (3, 7, 1)]), [0, 1]) == Fall { plate: 1, frame: 13 }
}

test "agrees with playing the act a frame at a time" (sample: Sample, pause: u8) {
  stage = sample.stage()
  route = sample.route()
  bow = Bow { after: Int(pause) % route.size, frames: Int(pause) % 7 }
  held = model.hands(stage, route, bow.after, bow.frames)

  show = judge(stage, schedule(stage, route, bow))
  expect show.round.frames == held.size
  expect show.fall.map(fall => (fall.plate, fall.frame)) == model.first_fall(stage, held)
}
