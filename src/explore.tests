import ./model
import ./samples { row }

// With no running, this is the pinwheel problem, whose answers are known: a plate with the period n
// needs one of every n frames.
fn pinwheel(periods: [Int]) -> Stage { row(periods.map(period => (0, period - 1, 1))) }

test "solves the pinwheels that have a schedule" {
  stage = pinwheel(each([2, 4, 8, 8], [3, 4, 5, 8], [3, 5, 8, 8, 8], [2, 6, 6, 6]))
  :found(route) = search(stage, 1_000_000) else panic("no route")
  expect model.first_fall(stage, model.hands(stage, route)) is none
}

test "rules out the pinwheels that have none, although there's time enough on average" {
  expect search(pinwheel([2, 3, 100]), 1_000_000) is :impossible
  expect search(pinwheel([3, 4, 4, 100]), 1_000_000) is :impossible
}
