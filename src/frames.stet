// The whole show is timed in frames. Times are rounded against the performer, so that a loop that
// works in frames also works by the clock.

pub const per_second = 25
const millis_each = 40

// A time that the user gave, in milliseconds. The limit of an hour keeps later sums in range.
pub type Millis = Int where 0 <= it <= 3_600_000
pub type Frames = Int where 0 <= it <= 90_000

// Returns the most whole frames that fit in this time.
pub fn within(time: Millis) -> Frames {
  claim result * 1000 <= time * per_second < (result + 1) * 1000

  time / millis_each
}

// Returns the fewest whole frames that this time fits in.
pub fn covering(time: Millis) -> Frames {
  claim (result - 1) * 1000 < time * per_second <= result * 1000

  time.ceil_div(millis_each)
}

// Writes a number of frames as seconds. Two places are exact.
pub fn seconds(count: Int) -> Text {
  require count >= 0

  "{count / per_second}.{(count % per_second * 4).zero_pad(2)}"
}

expect within(79) == 1 and within(80) == 2
expect covering(80) == 2 and covering(81) == 3
expect seconds(0) == "0.00" and seconds(26) == "1.04" and seconds(249) == "9.96"
