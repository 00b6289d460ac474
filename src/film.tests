import ./model
import ./round { Bow, schedule }
import ./samples { Sample, row }
import ./stage { Stage }

fn film_of(stage: Stage, route: [Size], bow: Bow = round.no_bow) -> Film {
  Film(show.judge(stage, schedule(stage, route, bow)))
}

test "a plate fades until she takes hold of it, and recovers as she spins it" {
  film = film_of(row([(0, 4, 2), (1, 10, 1)]), [0, 1], Bow { after: 1, frames: 1 })
  expect film.beats.map(beat => beat.doing)
    == [:spinning, :spinning, :running, :spinning, :bowing, :running]
  expect film.fades(0) == [1.0, 0.5, 0.0, 0.25, 0.5, 0.75, 1.0]
  expect film.fades(1) == [0.2, 0.3, 0.4, 0.5, 0.0, 0.1, 0.2]
}

test "a failed attempt starts fresh, and runs until its plate has faded away" {
  film = film_of(row([(0, 7, 2), (3, 7, 1)]), [0, 1])
  expect film.length() == 13 + aftermath and film.beats[13].doing is :aghast
  expect film.fades(1)[0] == 0.0 and film.fades(1)[13] == 1.0
}

test "a wobble grows in each frame that she leaves it, and meets itself at the seam" (
  sample: Sample,
) {
  film = film_of(sample.stage(), sample.route())
  held = model.hands(sample.stage(), sample.route())
  for plate in 0..sample.stage().plates.size {
    fades = film.fades(plate)
    seen = wobbles(fades)
    expect seen.size == film.length() + 1 and fades.all(fade => 0.0 <= fade <= 1.0)
    for frame in 0..(film.show.fall?.frame else held.size) {
      expect (seen[frame + 1].swing > seen[frame].swing) == (held[frame % held.size] != plate)
    }

    if film.show.fall is none {
      (first, last) = (seen[0], seen[held.size])
      expect film.length() == held.size and first.swing == last.swing
      expect first.turn == 0.0 and (last.turn.cos() - 1.0).abs() < 1e-9
    }
  }
}

test "a run that would take weeks is only filmed until a plate falls" {
  stage = Stage { ..row([(-1000, 25, 1), (1000, 50, 1)]), speed: 1 }
  expect film_of(stage, [0, 1]).length() == 26 + aftermath
}
