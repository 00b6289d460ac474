// Fits a lap to the band's beat. A beat needn't be a whole number of frames, so nothing is rounded.
import ./frames

// In beats a minute.
pub type Tempo = Int where 30 <= it <= 300, "must be a whole number from 30 to 300"

const frames_a_minute = 60 * frames.per_second

// Whether a lap of this many frames is a whole number of beats. A minute is 1,500 frames.
pub spec fn is_in_time(lap: Int, tempo: Int) -> Bool { lap * tempo % 1500 == 0 }

// Returns the beats in a lap of this many frames, if that's a whole number.
pub fn beats_in(lap: Int, tempo: Tempo) -> Int? {
  claim (result is not none) == is_in_time(lap, tempo)

  // The lap and its beats take just the same time, so she never drifts from the band.
  claim if result is some(beats) { beats * 1500 == lap * tempo }

  if lap * tempo % frames_a_minute == 0 { lap * tempo / frames_a_minute } else { none }
}

// Whether `bow` is the longest, up to `most`, that puts a lap with `busy` other frames in time. If
// none does, it has to be `most`.
pub spec fn is_fitted(bow: Int, busy: Int, most: Int, tempo: Int) -> Bool {
  0 <= bow <= most
    and if is_in_time(busy + bow, tempo) {
      every longer in bow + 1..=most { not is_in_time(busy + longer, tempo) }
    } else {
      bow == most and every shorter in 0..most { not is_in_time(busy + shorter, tempo) }
    }
}

// Returns the frames to bow for, in a lap that has `busy` frames of running and spinning. `most` is
// the bow that was planned, which stays if no other will do. It's already all that the gap and
// --bow allow, so a longer one is never tried, however near it is.
pub fn fit_bow(busy: Int, most: Size, tempo: Tempo) -> Size {
  claim is_fitted(result, busy, most, tempo)

  for bow in reverse 0..most + 1 {
    if beats_in(busy + bow, tempo) is not none { return bow }
  }

  most
}

test "a lap has beats only if it ends on one" {
  expect beats_in(150, 120) == 12 and beats_in(50, 30) == 1
  expect beats_in(each(149, 151), 120) is none

  // At 120, a beat is 12.5 frames.
  expect beats_in(each(12, 13), 120) is none and beats_in(25, 120) == 2
}

test "at a tempo that shares no factor with 1,500, only whole minutes fit" {
  expect beats_in(1500, 121) == 121
  expect every lap in 1..1500 { beats_in(lap, 121) is none }
}

test "a bow loses as few frames as will do, and may lose them all" {
  expect fit_bow(85, 65, 120) == 65
  expect fit_bow(85, 75, 120) == 65
  expect fit_bow(85, 2, 300) == 0
}

test "a bow never grows, though a frame more would fit" {
  expect fit_bow(85, 64, 120) == 40
  expect fit_bow(85, 14, 120) == 14
}
