import ./model
import ./samples { Sample }

test "the model finds the same longest gap, by trying each bow at each stop" (sample: Sample) {
  (stage, route) = (sample.stage(), sample.route())
  if model.first_fall(stage, model.hands(stage, route)) is not none { return }

  gap = longest(stage, route)
  expect (gap.after, gap.frames) == model.longest_gap(stage, route)
}
