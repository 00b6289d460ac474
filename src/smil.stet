// Animates a piece of SVG from a value for each frame, and one more for the end. Each animation's
// duration comes from that count, so all of a film's stay in step. A viewer that can't animate
// shows the first frame.
//
// The first `lead_in` frames play once, and the rest repeat for ever.
import markup
import ./frames

pub data Point { x: F64, y: F64 }

type Playing = once | repeated_from(Size)

// Writes a number briefly, since a picture holds a great many.
pub fn number(value: F64, places: u8 = 1) -> Text {
  require 1 <= places <= 9

  text = value.to_fixed(places)
  var end = text.size
  while text[end - 1] == '0' { end -= 1 }
  brief = text[..end].trim_suffix(".")
  if brief == "-0" { "0" } else { brief }
}

// Returns a path from the origin to a point. One that's vertical can be written more briefly.
pub fn line_to(end: Point) -> Text {
  if end.x == 0.0 { "M0 0V{number(end.y)}" } else { "M0 0L{number(end.x)} {number(end.y)}" }
}

// Moves it to the right, and leaves it there. What doesn't move needs no group around it.
pub fn shifted(x: F64, take content: Html) -> Html {
  if x == 0.0 { content } else { "<g transform=\"translate({number(x)} 0)\">{content}</g>" }
}

// Html won't put data in an animation's values, which could animate a link. These are only ever
// numbers and this module's own words.
fn animation(tag: Str, values: [Text], length: Int, playing: Playing) -> Html {
  timing = match playing {
    :once => "fill=\"freeze\""
    :repeated_from(0) => "repeatCount=\"indefinite\""
    :repeated_from(frame) => "begin=\"{frames.seconds(frame)}s\" repeatCount=\"indefinite\""
  }

  markup.any_html(
    "<{tag} dur=\"{frames.seconds(length)}s\" {timing} values=\"{values.join(";")}\"/>"
  )
}

// The value at the end of the lead-in is also the first of the part that repeats.
fn gliding(tag: Str, values: [Text], lead_in: Size) -> Html {
  repeated = animation(tag, values[lead_in..], values.size - 1 - lead_in, :repeated_from(lead_in))
  if lead_in == 0 {
    repeated
  } else {
    "{animation(tag, values[..lead_in + 1], lead_in, :once)}{repeated}"
  }
}

fn transformed(kind: Str, values: [Text], content: Html, lead_in: Size) -> Html {
  tag = "animateTransform attributeName=\"transform\" type=\"{kind}\""
  first = "{kind}({values[0]})"
  "<g transform=\"{first}\">{gliding(tag, values, lead_in)}{content}</g>\n"
}

pub fn moved(points: [Point], content: Html, lead_in: Size = 0) -> Html {
  values = points.map(point => "{number(point.x)} {number(point.y)}")
  transformed("translate", values, content, lead_in)
}

pub fn scaled(scales: [Point], content: Html, lead_in: Size = 0) -> Html {
  values = scales.map(scale => "{number(scale.x, 2)} {number(scale.y, 2)}")
  transformed("scale", values, content, lead_in)
}

// Turns it clockwise about its origin.
pub fn turned(degrees: [F64], content: Html, lead_in: Size = 0) -> Html {
  transformed("rotate", degrees.map(angle => number(angle)), content, lead_in)
}

pub fn faded(opacities: [F64], content: Html, lead_in: Size = 0) -> Html {
  values = opacities.map(opacity => number(opacity, 2))
  change = gliding("animate attributeName=\"opacity\"", values, lead_in)
  "<g opacity=\"{values[0]}\">{change}{content}</g>\n"
}

fn switching(is_shown: [Bool], playing: Playing) -> Html {
  var times = List<Text>(), values = List<Text>()
  for frame, is_on in is_shown {
    if frame > 0 and is_on == is_shown[frame - 1] { continue }
    times.push(number(F64(frame) / F64(is_shown.size), 9))
    values.push(if is_on { "inline" } else { "none" })
  }

  tag = "animate attributeName=\"display\" calcMode=\"discrete\" keyTimes=\"{times.join(";")}\""
  animation(tag, values, is_shown.size, playing)
}

// Shows it only during some frames. This takes one value for each frame, with none for the end.
pub fn shown(is_shown: [Bool], content: Html, lead_in: Size = 0) -> Html {
  if not is_shown.has(true) { return "" }

  once: Html = if lead_in == 0 { "" } else { switching(is_shown[..lead_in], :once) }
  repeated = switching(is_shown[lead_in..], :repeated_from(lead_in))
  first: Literal = if is_shown[0] { "inline" } else { "none" }
  "<g display=\"{first}\">{once}{repeated}{content}</g>\n"
}

expect [0.0, -0.04, 10.0, 100.26, -3.5].map(value => number(value))
  == ["0", "0", "10", "100.3", "-3.5"]

test "a vertical line and a shift of nothing are written briefly" {
  expect line_to(Point { x: 0.0, y: -132.0 }) == "M0 0V-132"
  expect line_to(Point { x: 46.0, y: -183.0 }) == "M0 0L46 -183"
  expect shifted(0.0, "<path/>").xml() == "<path/>"
  expect shifted(-46.0, "<path/>").xml() == `<g transform="translate(-46 0)"><path/></g>`
}

test "three values make two frames" {
  svg = turned([1.0, 2.5, 1.0], "<path/>").xml()
  expect svg.starts_with(`<g transform="rotate(1)">`)
  expect svg.contains(`dur="0.08s" repeatCount="indefinite" values="1;2.5;1"`)
}

test "only the changes of what's shown are written" {
  svg = shown([false, true, true, false], "<path/>").xml()
  expect svg.contains(`keyTimes="0;0.25;0.75" dur="0.16s"`)
  expect svg.contains(`values="none;inline;none"`)
}

test "a change keeps to its frame in an hour's film" {
  svg = shown(List.filled_by(90_000, frame => frame == 45_001), "<path/>").xml()
  expect svg.contains(`keyTimes="0;0.500011111;0.500022222" dur="3600.00s"`)
}

test "a lead-in plays once, and the rest repeats from where it ends" {
  turning = turned([1.0, 2.0, 3.0, 4.0, 3.0], "<path/>", lead_in: 2).xml()
  expect turning.contains(`dur="0.08s" fill="freeze" values="1;2;3"`)
  expect turning.contains(`dur="0.08s" begin="0.08s" repeatCount="indefinite" values="3;4;3"`)

  showing = shown([false, true, false], "<path/>", lead_in: 2).xml()
  expect showing.contains(`keyTimes="0;0.5" dur="0.08s" fill="freeze" values="none;inline"`)
  expect showing.contains(
    `keyTimes="0" dur="0.04s" begin="0.08s" repeatCount="indefinite" values="none"`
  )
}
