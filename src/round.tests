import ./samples { Sample, row }

test "times each stop, and the run home across the seam" {
  round = schedule(row([(0, 9, 2), (3, 9, 1), (7, 9, 5)]), [0, 1, 2], Bow { after: 1, frames: 6 })
  expect round.stops == [
    Stop { plate: 0, start: 0, hold: 2, bow: 0, run: 3 },
    Stop { plate: 1, start: 5, hold: 1, bow: 6, run: 4 },
    Stop { plate: 2, start: 16, hold: 5, bow: 0, run: 7 },
  ]
  expect round.frames == 28
  expect round.totals() == Totals { running: 14, spinning: 8, bowing: 6 }
}

test "a lap is as long wherever it starts" (sample: Sample) {
  route = sample.route()
  turned = route[1..] + route[..1]
  expect schedule(sample.stage(), route).frames == schedule(sample.stage(), turned).frames
}
