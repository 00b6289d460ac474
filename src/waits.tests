import ./model
import ./round { schedule }
import ./samples { Sample, row }

test "measures each wait, and finds the gap between the weak plate's closest visits" {
  stage = row([(0, 12, 1), (4, 30, 1), (-1, 30, 1)])
  waits = of(stage, schedule(stage, [0, 1, 0, 2]))
  expect waits == [
    Wait { until_stop: 2, frames: 9, spare: 3 },
    Wait { until_stop: 1, frames: 13, spare: 17 },
    Wait { until_stop: 0, frames: 3, spare: 9 },
    Wait { until_stop: 3, frames: 13, spare: 17 },
  ]
  expect longest_gap(waits) == Gap { after: 2, frames: 9 }
}

test "with one plate, the gap is as long as it lasts" {
  stage = row([(0, 12, 1)])
  expect longest_gap(of(stage, schedule(stage, [0]))) == Gap { after: 0, frames: 12 }
}

test "she's late just when a plate falls, and no pause is longer than the gap" (sample: Sample) {
  stage = sample.stage()
  route = sample.route()
  waits = of(stage, schedule(stage, route))
  expect (lateness(waits) > 0) == (model.first_fall(stage, model.hands(stage, route)) is not none)
  if lateness(waits) > 0 { return }

  gap = longest_gap(waits)
  expect model.first_fall(stage, model.hands(stage, route, gap.after, gap.frames)) is none
  for after in 0..route.size {
    expect model.first_fall(stage, model.hands(stage, route, after, gap.frames + 1)) is not none
  }
}

test "of two equally long gaps, the earlier is chosen" {
  stage = row([(-3, 30, 1), (0, 12, 1), (1, 30, 1), (-1, 30, 1)])
  expect longest_gap(of(stage, schedule(stage, [0, 1, 2, 1, 3, 1]))) == Gap { after: 1, frames: 9 }
}
