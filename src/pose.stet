// How the performer holds herself in each frame. She faces right, and angles are clockwise degrees,
// so a positive one leans her body forward and swings a limb back.
import math { pi, tau }
import ./film { Still }

// The first of each pair is the limb that's nearer the audience.
pub data Pose {
  hop: F64 = 0.0,
  lean: F64 = 0.0,
  shoulders: [F64; 2] = [0.0, 0.0],
  elbows: [F64; 2] = [0.0, 0.0],
  hips: [F64; 2] = [0.0, 0.0],
  knees: [F64; 2] = [0.0, 0.0],
}

fn scaled(pair: [F64; 2], share: F64) -> [F64; 2] { [pair[0] * share, pair[1] * share] }

// Returns the pose that's this share of the way from standing straight.
fn Pose.eased(self, share: F64) -> Pose {
  Pose {
    hop: @hop * share,
    lean: @lean * share,
    shoulders: scaled(@shoulders, share),
    elbows: scaled(@elbows, share),
    hips: scaled(@hips, share),
    knees: scaled(@knees, share),
  }
}

fn running(still: Still) -> Pose {
  stride = F64(still.elapsed) / 11.0 * tau
  (swing, lift) = (stride.sin(), stride.cos())
  Pose {
    hop: 5.0 * swing.abs(),
    lean: 16.0,
    shoulders: [60.0 * swing, -60.0 * swing],
    elbows: [-80.0, -80.0],
    hips: [-12.0 - 46.0 * swing, -12.0 + 46.0 * swing],
    knees: [50.0 + 42.0 * lift, 50.0 - 42.0 * lift],
  }
}

// One hand whips the pole, and the other is flung out for balance.
fn spinning(still: Still) -> Pose {
  whip = (F64(still.elapsed) / 4.0 * tau).sin()
  Pose {
    lean: -4.0,
    shoulders: [-92.0 + 12.0 * whip, 105.0],
    elbows: [-32.0 - 14.0 * whip, 30.0],
    hips: [-16.0, 14.0],
    knees: [14.0, 4.0],
  }
}

// She fills a long gap with several bows, and throws up her arms between them.
fn bowing(still: Still) -> Pose {
  bows = max(still.length / 55, 1)
  depth = min(1.3 * (F64(still.elapsed * bows) / F64(still.length) * pi).sin().powi(2), 1.0)
  Pose {
    lean: -6.0 + 78.0 * depth,
    shoulders: [-140.0 + 95.0 * depth, 140.0 - 45.0 * depth],
    elbows: [-15.0 - 60.0 * depth, 15.0],
    hips: [-16.0 * depth, 16.0 * depth],
    knees: [16.0 * depth, 18.0 * depth],
  }
}

const aghast = Pose {
  lean: -12.0,
  shoulders: [-115.0, 125.0],
  elbows: [-115.0, 110.0],
  hips: [-18.0, 8.0],
  knees: [24.0, 14.0],
}

// Each action starts and ends upright, so that any can follow any other, even across the seam.
pub fn during(still: Still) -> Pose {
  ease_in = min(F64(still.elapsed) / 2.0, 1.0)
  ease = min(ease_in, F64(still.length - still.elapsed) / 2.0)
  match still.doing {
    :running => running(still).eased(ease)
    :spinning => spinning(still).eased(ease)
    :bowing => bowing(still).eased(ease)
    :aghast => aghast.eased(ease_in)
  }
}

test "each action starts upright" {
  first = Still { plate: 0, next_plate: 1, doing: each(film.Doing.all), elapsed: 0, length: 30 }
  expect during(first) == Pose {}
}

test "each action of a loop is halfway back to upright in its last frame" {
  last = Still { plate: 0, next_plate: 1, doing: :running, elapsed: 29, length: 30 }
  expect during(last) == running(last).eased(0.5)
  expect during(Still { ..last, doing: :spinning }) == spinning(last).eased(0.5)
  expect during(Still { ..last, doing: :bowing }) == bowing(last).eased(0.5)
}

test "she's bent low in the middle of a bow" {
  middle = Still { plate: 0, next_plate: 1, doing: :bowing, elapsed: 15, length: 30 }
  expect during(middle).lean > 60.0
}
