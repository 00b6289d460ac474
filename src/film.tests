import ./model
import ./round { Bow, schedule }
import ./samples { Life, Sample, row }
import ./stage { Stage }

fn film_of(stage: Stage, route: [Size], bow: Bow = round.no_bow) -> Film {
  Film.of_round(show.judge(stage, schedule(stage, route, bow)))
}

test "a plate fades until she takes hold of it, and recovers as she spins it" {
  film = film_of(row([(0, 4, 2), (1, 10, 1)]), [0, 1], Bow { after: 1, frames: 1 })
  expect film.stills.map(still => still.doing)
    == [:spinning, :spinning, :running, :spinning, :bowing, :running]
  expect film.fades(0) == [1.0, 0.5, 0.0, 0.25, 0.5, 0.75, 1.0]
  expect film.fades(1) == [0.2, 0.3, 0.4, 0.5, 0.0, 0.1, 0.2]
}

test "a failed attempt starts fresh, and runs until its plate has faded away" {
  film = film_of(row([(0, 7, 2), (3, 7, 1)]), [0, 1])
  expect film.length() == 13 + aftermath and film.stills[13].doing is :aghast
  expect film.fades(1)[0] == 0.0 and film.fades(1)[13] == 1.0
}

test "a wobble grows in each frame that she leaves it, and meets itself at the seam" (
  sample: Sample,
) {
  film = film_of(sample.stage(), sample.route())
  held = model.hands(sample.stage(), sample.route())
  for plate in 0..sample.stage().plates.size {
    fades = film.fades(plate)
    seen = wobbles(fades)
    expect seen.size == film.length() + 1 and fades.all(fade => 0.0 <= fade <= 1.0)
    for frame in 0..(film.fall?.frame else held.size) {
      expect (seen[frame + 1].swing > seen[frame].swing) == (held[frame % held.size] != plate)
    }

    if film.fall is none {
      (first, last) = (seen[0], seen[held.size])
      expect film.length() == held.size and first.swing == last.swing
      expect first.turn == 0.0 and (last.turn.cos() - 1.0).abs() < 1e-9
    }
  }
}

test "a run that would take weeks is only filmed until a plate falls" {
  stage = Stage { ..row([(-1000, 25, 1), (1000, 50, 1)]), speed: 1 }
  expect film_of(stage, [0, 1]).length() == 26 + aftermath
}

test "an opening and the first lap play once, and each plate fades from the end of its launch" {
  film = Film.of_opening(opening.judge(samples.pair(14).show, [1, 0], 1))
  expect film.lead_in == 25 + 19 and film.length() == 25 + 2 * 19
  expect film.fades(0)[..23].all(fade => fade == 0.0) and film.fades(0)[23] == 1.0 / 17.0

  // The second plate comes to the join more tired than it ever is again.
  expect film.fades(1)[25] == 1.0 and film.fades(1)[44] == 0.9 and film.fades(1)[63] == 0.9
}

test "from bare poles, each frame has the model's plate in her hand, and the model's waits" (
  sample: Sample,
  limit: Life?,
) {
  act = sample.tidy(limit)
  opened = sample.opening(act)
  (stage, film) = (act.show.stage, Film.of_opening(opened))
  route = opened.path.route()
  held = model.whole_act(stage, route, act.show.round.stops, opened.joins)
  for plate in 0..stage.plates.size {
    (fades, waited) = (film.fades(plate), model.waited_since_launch(held, plate))
    for frame in 0..(film.fall?.frame else film.length()) {
      still = film.stills[frame]
      expect (still.doing is :spinning and still.plate == plate) == (held[frame] == plate)
      if held[frame] == plate { continue }

      used = waited[frame + 1].map(wait => F64(wait) / F64(stage.plates[plate].lasts))
      expect fades[frame + 1] == (used else 0.0)
    }
  }
}
