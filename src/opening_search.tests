import ./model
import ./samples { Life, Sample, row }
import ./stage_file

fn expect_best(show: Show) {
  // So small a stage needs no budget.
  found = plan(show, Settings { opening_budget: 0 })
  if model.best_opening(show.stage, show.round.stops) is some(best) {
    expect found.fall is none and (found.path.route(), found.joins) == best
  } else {
    plain = opening.plain_attempt(show)
    expect found.fall is not none
      and (found.path.route(), found.joins) == (plain.path.route(), plain.joins)
  }
}

test "a small stage gets the model's best opening, or the plain attempt if it has none" (
  sample: Sample,
  limit: Life?,
) {
  expect_best(sample.tidy(limit).show)
}

// Generated samples lean toward few plates and extreme times, which seldom need a second spin.
test "so does a busy stage of four plates" (seed: u16) {
  var rng = random.new(seed), stage = row([(0, 1, 1); 4])
  for edit plate in stage.plates {
    plate.spot.x = rng.below(3) * 1000
    plate.lasts = 6 + rng.below(16)
    plate.launch = 1 + rng.below(9)
  }

  act = search.plan(stage, Settings { seed, changes: 10 })
  if act.show.fall is none { expect_best(act.show) }
}

test "a tie goes to the earlier plate, and then to the earlier stop of the round" {
  stage = row([(0, 90, 1), (0, 90, 1), (0, 90, 1)])
  found = plan(search.with_bow(stage, [2, 1, 2, 0, 1, 0], 0).show)
  expect found.path.route() == [0, 1, 2] and found.joins == 3
}

test "four plates are soon settled, though three last an hour and there's no opening" {
  var stage = row([(0, 90_000, 1), (0, 90_000, 1), (0, 90_000, 1), (0, 9, 1)])
  for edit plate in stage.plates { plate.launch = 90_000 }
  expect plan(search.with_bow(stage, [0, 1, 2, 3], 0).show).fall is not none
}

const matinee_file: Str = embed "../examples/matinee.stage"

// The matinee's round, with `launch 3` on every plate.
fn matinee() -> Show {
  var stage = stage_file.parse(matinee_file) catch mistake { panic("{mistake.message()}") }
  for edit plate in stage.plates { plate.launch = 75 }
  search.with_bow(stage, [5, 0, 3, 1, 0, 5, 6, 4, 0, 1, 2, 0], none).show
}

test "the matinee has an opening, though its plain attempt drops a plate" {
  set_time_limit(120s)
  (show, found) = (matinee(), plan(matinee(), Settings { seed: each(1, 2) }))
  held = model.whole_act(show.stage, found.path.route(), show.round.stops, found.joins)
  expect model.first_fall_after_launch(show.stage, held) is none
  expect opening.plain_attempt(show).fall is not none
}

test "more effort takes the search further" {
  brief = Settings { opening_budget: 1000 }
  expect plan(matinee(), brief).fall is not none
  expect plan(matinee(), Settings { ..brief, effort: 1000 }).fall is none
}

test "a search that's cut short still gives the plain attempt as an opening, if it works" {
  show = search.with_bow(row([(0, 90, 1); 5]), [4, 3, 2, 1, 0], none).show
  found = plan(show, Settings { opening_budget: 0 })
  expect found.fall is none and found.path.route() == [4, 3, 2, 1, 0]
}

test "a larger stage's opening is no longer than following the round, however brief the search" (
  seed: u16,
) {
  var rng = random.new(seed), stage = row(List.filled(5 + rng.below(4), (0, 1, 1)))
  for edit plate in stage.plates {
    plate.spot.x = rng.below(4) * 1000
    plate.lasts = 15 + rng.below(30)
    plate.launch = if rng.below(4) == 0 { 1 + rng.below(30) } else { 1 }
  }

  bow_limit = if seed % 2 == 0 { none } else { 0 }
  show = search.plan(stage, Settings { seed, bow_limit, changes: 10, budget: 1000 }).show
  if show.fall is not none { return }

  quickest = model.quickest_following(stage, show.round.stops)
  for opening_budget in [0, 5000, 50_000] {
    found = plan(show, Settings { seed, opening_budget: Size(opening_budget) })
    if quickest is some(frames) { expect found.fall is none and found.path.frames <= frames }
    if found.fall is not none {
      plain = opening.plain_attempt(show)
      expect (found.path.route(), found.joins) == (plain.path.route(), plain.joins)
    }
  }
}

test "a stage of hundreds of plates gets more work" {
  settings = Settings { opening_budget: 10, effort: 2 }
  expect work_limit(row([(0, 9, 1); 5]), settings) == 20
  expect work_limit(row([(0, 9, 1); 300]), settings) == 540
}
