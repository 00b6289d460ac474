// The poles, their plates, and how long it takes to run between them.
import ./frames { Frames }

// In millimetres. The limits keep a squared distance in range.
pub type Coordinate = Int where -1_000_000 <= it <= 1_000_000

// In millimetres a second.
pub type Speed = Int where 1 <= it <= 1_000_000

// x grows to the audience's right, and y away from the audience.
pub data Spot { x: Coordinate, y: Coordinate }

// `launch` is the time to start it on a bare pole, and `spin` the time to spin it again.
pub data Plate { name: Text, spot: Spot, lasts: Frames, spin: Frames, launch: Frames }
  where 1 <= spin <= launch

pub data Stage { speed: Speed, plates: List<Plate> } where plates.size >= 1

// Whether someone can get from one spot to the other in this many frames.
pub spec fn can_run(from: Spot, to: Spot, speed: Int, count: Int) -> Bool {
  across = (to.x - from.x) * frames.per_second
  back = (to.y - from.y) * frames.per_second
  count >= 0 and across * across + back * back <= (count * speed) * (count * speed)
}

// Returns the frames that a straight run takes.
pub fn run_frames(from: Spot, to: Spot, speed: Speed) -> Size {
  claim can_run(from, to, speed, result)
  claim not can_run(from, to, speed, result - 1)

  across = (to.x - from.x) * frames.per_second
  back = (to.y - from.y) * frames.per_second
  square = across * across + back * back
  root = square.isqrt()
  distance = if root * root == square { root } else { root + 1 }
  count = distance.ceil_div(speed)
  proof squares_in_order(distance, count * speed)
  if count > 0 {
    proof squares_in_order((count - 1) * speed, distance - 1)
  }

  count
}

proof fn squares_in_order(low: Int, high: Int) {
  require 0 <= low <= high
  claim low * low <= high * high
}

// Returns the frames that she takes to run between two of the plates.
pub fn Stage.run(self, from: Size, to: Size) -> Size {
  require from < @plates.size, to < @plates.size

  run_frames(@plates[from].spot, @plates[to].spot, @speed)
}

test "a run is rounded up to whole frames" {
  origin = Spot { x: 0, y: 0 }
  expect run_frames(origin, origin, 1000) == 0
  expect run_frames(origin, Spot { x: 3000, y: -4000 }, 1000) == 125
  expect run_frames(origin, Spot { x: 3000, y: -4001 }, 1000) == 126
  expect run_frames(origin, Spot { x: 1, y: 0 }, 1_000_000) == 1
}

test "a detour is never quicker" (from: Spot, via: Spot, to: Spot, speed: Speed) {
  expect run_frames(from, to, speed) <= run_frames(from, via, speed) + run_frames(via, to, speed)
}
