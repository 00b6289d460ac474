// Pictures that start from bare poles, for the tests of each thing that they show.
import ./model
import ./opening { Opening }
import ./opening_search
import ./picture
import ./samples { Life, Sample, pair, trio }
import ./search { Act }
import ./viewer { Screen }

// An act from bare poles, with its picture, and the plate that the model has in her hand.
pub data Viewing { act: Act, opened: Opening, svg: Text, screen: Screen, held: List<Size?> }

fn Viewing.new(act: Act, opened: Opening) -> Viewing {
  route = opened.path.route()
  held = model.whole_act(act.show.stage, route, act.show.round.stops, opened.joins)
  svg = picture.draw(act, opened)
  Viewing { act, opened, svg, screen: Screen(svg), held }
}

// Three laps take in the first, the one that repeats and its first repeat.
pub fn Viewing.end(self) -> Int { @opened.fall?.frame else @held.size }

// Returns an opening that joins partway through the lap, ones that drop a plate before the join and
// after both the join and the seam, and the sample's.
pub fn viewings(sample: Sample, limit: Life?) -> List<Viewing> {
  past_seam = opening.judge(trio().show, [2, 1, 0, 1, 0], 3)
  expect past_seam.path.frames == 37 and past_seam.fall?.frame == 73
  act = sample.tidy(limit)
  [
    Viewing(pair(14), opening.judge(pair(14).show, [1, 0], 1)),
    Viewing(pair(15), opening.judge(pair(15).show, [1, 0], 1)),
    Viewing(trio(), past_seam),
    Viewing(act, sample.opening(act)),
    Viewing(act, opening_search.plan(act.show)),
  ]
}
