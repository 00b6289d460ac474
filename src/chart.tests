import ./round { schedule }
import ./samples
import ./show

// She bows for 5 frames, and gets back to the first plate just in time.
fn duo() -> Film {
  stage = samples.row([(0, 10, 2), (2, 30, 1)])
  Film(show.judge(stage, schedule(stage, [0, 1], Bow { after: 0, frames: 5 })))
}

test "marks the gap, and only the close calls" {
  svg = draw(duo(), Bow { after: 0, frames: 5 }).xml()
  expect svg.contains(`<rect x="246.7" y="44" width="291.7"`)
    and svg.contains("longest gap: 0.20 s")
  expect svg.count("<circle") == 1
  expect svg.contains(">on its last frame<") and svg.contains(">0.76 s to spare<")
}

test "a row rises as she spins its plate, and falls to nothing as it fades" {
  expect outline(duo(), duo().fades(0))
    == "M130 0L130 0L246.7 -22L538.3 -11L655 -6.6L713.3 -4.4L830 0V0Z"
}

expect label("Grandmother's Best") == "Grandmother's …"
