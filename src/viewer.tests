// Plays a finished SVG as a browser would, so that tests can look at what's on the screen in each
// frame. It reads only the text, and uses none of the program's drawing code.
import html
import unicode

pub data Pixel { x: F64, y: F64 }

pub fn Pixel.distance(self, other: Pixel) -> F64 { (@x - other.x).hypot(@y - other.y) }

// A rectangle on the screen.
pub data Area { left: F64, right: F64, top: F64, bottom: F64 }

pub fn Area.around(points: [Pixel]) -> Area {
  (xs, ys) = (points.map(point => point.x).sorted(), points.map(point => point.y).sorted())
  Area { left: xs[0], right: xs[xs.size - 1], top: ys[0], bottom: ys[ys.size - 1] }
}

pub fn Area.overlaps(self, other: Area) -> Bool {
  @left < other.right and other.left < @right and @top < other.bottom and other.top < @bottom
}

// `begin` and `length` are in frames. `values` has its numbers for each frame and the end.
data Animation { tag: html.Tag, begin: Int, length: Int, values: List<List<F64>> }

// An element, with the animations that are directly inside it.
type Node { tag: html.Tag, parent: Size?, text: Text = "", animations: List<Animation> = [] }

// Elements are named by their positions in the file. `frames` runs until the picture first repeats.
pub type Screen { nodes: List<Node>, pub readonly frames: Size }

fn numbers(text: Str) -> List<F64> { text.words().filter_map(word => word.to_float()) }

pub fn attribute(tag: html.Tag, name: Str) -> Str { tag.get(name) else panic("no {name}") }

fn frames_in(time: Str) -> Int {
  (numbers(time.trim_suffix("s"))[0] * 25.0).round().to_int() else panic("a time")
}

fn Animation.new(tag: html.Tag) -> Animation {
  Animation {
    tag,
    begin: frames_in(tag.get("begin") else "0s"),
    length: frames_in(attribute(tag, "dur")),
    values: attribute(tag, "values").split(';').map(value => numbers(value)),
  }
}

// Returns how many frames into its values it is. At the end of a repeat, that's all of them.
fn Animation.progress(self, frame: Int) -> Int {
  elapsed = frame - @begin
  if elapsed <= @length { return elapsed }
  if @tag.get("repeatcount") == "indefinite" { (elapsed - 1) % @length + 1 } else { @length }
}

fn Animation.value(self, frame: Int, share: F64 = 0.0) -> List<F64> {
  if @values.size != @length + 1 { panic("expected a value for each frame and the end") }
  if share == 0.0 { return @values[@progress(frame)] }

  (from, to) = (@values[@progress(frame + 1) - 1], @values[@progress(frame + 1)])
  List.filled_by(from.size, i => from[i] + (to[i] - from[i]) * share)
}

// Returns the animation that's in charge, which is the last to have begun.
fn Node.animation(self, frame: Int) -> read Animation? {
  @animations.last_where(one => one.begin <= frame)
}

pub fn Screen.new(svg: Str) -> Screen {
  var nodes = List<Node>(), open = List<Size>(), frames: Size = 0
  for token in html.tokens(svg) {
    match token {
      :start(tag) if tag.name.starts_with("animate") => {
        animation = Animation(tag)
        frames = Size(animation.begin + animation.length)
        nodes[open[open.size - 1]].animations.push(animation)
      }
      :start(tag) => {
        nodes.push(Node { tag, parent: open.last() })
        if not tag.is_self_closing { open.push(Size(nodes.size - 1)) }
      }
      :end(_) => _ = open.pop()
      :text(words) => if open.last() is some(inside) { nodes[inside].text.add(words) }
      :comment(_) => {}
    }
  }

  Screen { nodes, frames }
}

pub fn Screen.parent(self, node: Size) -> Size { @nodes[node].parent else panic("it's the root") }

// Returns the node, and then each that it's inside.
fn Screen.lineage(self, node: Size) -> List<Size> {
  var line: List<Size> = [node]
  while @nodes[line[line.size - 1]].parent is some(outer) { line.push(outer) }
  line
}

// Returns the elements inside a group whose attribute begins with these words.
pub fn Screen.all(self, name: Str, start: Str, inside: Size = 0) -> List<Size> {
  var found = List<Size>()
  for i, node in @nodes {
    if node.tag.get(name) is some(value) and value.starts_with(start) and @lineage(i).has(inside) {
      found.push(i)
    }
  }

  found
}

pub fn Screen.one(self, name: Str, start: Str, inside: Size = 0) -> Size {
  [only] = @all(name, start, inside) else panic("expected one element with {name}={start}")
  only
}

// Returns the elements that say just this.
pub fn Screen.saying(self, words: Str) -> List<Size> {
  var found = List<Size>()
  for i, node in @nodes {
    if node.tag.name == "text" and node.text == words { found.push(i) }
  }

  found
}

pub fn Screen.number(self, node: Size, name: Str) -> F64 {
  numbers(attribute(@nodes[node].tag, name))[0]
}

// Returns the corners of a path that's made of straight lines.
pub fn Screen.corners(self, path: Size) -> List<Pixel> {
  attribute(@nodes[path].tag, "d")
    .cut('V').0
    .trim_chars(ascii_set("MZ"))
    .split('L')
    .map(corner => { Pixel { x: numbers(corner)[0], y: numbers(corner)[1] } })
}

// Returns the first number of a group's animation, such as its angle or its opacity.
pub fn Screen.value(self, group: Size, frame: Int) -> F64 {
  animation = @nodes[group].animation(frame) else panic("it isn't animated")
  animation.value(frame)[0]
}

fn transformed(point: Pixel, kind: Str, by: [F64]) -> Pixel {
  (first, last) = (by[0], by[by.size - 1])
  (sin, cos) = (first.to_radians().sin(), first.to_radians().cos())
  match kind {
    "translate" => Pixel { x: point.x + first, y: point.y + last }
    "scale" => Pixel { x: point.x * first, y: point.y * last }
    "rotate" => Pixel { x: point.x * cos - point.y * sin, y: point.x * sin + point.y * cos }
    else => panic("an unknown transform, {kind}")
  }
}

// Returns where a point of an element is as a frame begins, or a share of the way through it.
pub fn Screen.at(
  self,
  node: Size,
  frame: Int,
  x: F64 = 0.0,
  y: F64 = 0.0,
  share: F64 = 0.0,
) -> Pixel {
  var point = Pixel { x, y }
  for outer in @lineage(node) {
    group = @nodes[outer]
    if group.animation(frame) is some(animation) and animation.tag.get("type") is some(kind) {
      point = transformed(point, kind, animation.value(frame, share))
    } else if group.tag.get("transform") is some(steps) {
      for step in steps.split(')').list().reversed() {
        if step.trim().cut('(') is (kind, some(by)) {
          point = transformed(point, kind, numbers(by))
        }
      }
    }
  }

  point
}

// Whether an element is displayed in the middle of a frame.
pub fn Screen.is_shown(self, node: Size, frame: Int) -> Bool {
  @lineage(node).all(outer => {
    animation = @nodes[outer].animation(frame) else return true
    times = animation.tag.get("keytimes") else return true
    now = (F64(animation.progress(frame + 1)) - 0.5) / F64(animation.length)
    latest = times.split(';').filter(time => numbers(time)[0] <= now).size - 1
    attribute(animation.tag, "values").split(';').get(latest) == "inline"
  })
}

// Returns an attribute that an element has, or else inherits.
fn Screen.style(self, node: Size, name: Str) -> Str? {
  @lineage(node).filter_map(outer => @nodes[outer].tag.get(name)).first()
}

// Returns the area of some words, taking a letter to be half as wide as the font is high.
pub fn Screen.words_area(self, text: Size, frame: Int) -> Area {
  size = numbers(@style(text, "font-size") else panic("no font size"))[0]
  width = F64(unicode.display_width(@nodes[text].text)) * size / 2.0
  start = numbers(@nodes[text].tag.get("x") else "0")[0] - match @style(text, "text-anchor") {
    some("middle") => width / 2.0
    some("end") => width
    else => 0.0
  }

  baseline = numbers(@nodes[text].tag.get("y") else "0")[0]
  Area.around([
    @at(text, frame, x: start, y: baseline - 0.8 * size),
    @at(text, frame, x: start + width, y: baseline + 0.2 * size),
  ])
}

// Returns the area of a circle, however it's squashed and tilted.
pub fn Screen.circle_area(self, circle: Size, frame: Int) -> Area {
  radius = @number(circle, "r")
  y = numbers(@nodes[circle].tag.get("cy") else "0")[0]
  center = @at(circle, frame, y: y)
  (side, foot) = (@at(circle, frame, x: radius, y: y), @at(circle, frame, y: y + radius))
  across = (side.x - center.x).hypot(foot.x - center.x)
  down = (side.y - center.y).hypot(foot.y - center.y)
  Area {
    left: center.x - across,
    right: center.x + across,
    top: center.y - down,
    bottom: center.y + down,
  }
}

// Returns the words that run off a side of the picture.
pub fn Screen.cut_words(self) -> List<Text> {
  width = numbers(attribute(@nodes[0].tag, "viewbox"))[2]
  var cut = List<Text>()
  for i, node in @nodes {
    if node.tag.name != "text" { continue }
    area = @words_area(i, 0)
    if area.left < 0.0 or area.right > width { cut.push(node.text) }
  }

  cut
}

// The parts of this program's picture that several tests look for.

// Returns the group of a plate's pole, whose origin is at its foot.
pub fn Screen.pole(self, plate: Size) -> Size { @parent(@saying("P{plate}")[0]) }

// Returns the pool of light at her feet.
pub fn Screen.feet(self) -> Size { @one("fill", "url(#light)") }

test "follows nested transforms and what's shown, frame by frame" {
  screen = Screen(
    `<svg><g transform="translate(10 20) scale(2)"><g transform="rotate(0)">`
      + `<animateTransform type="rotate" dur="0.08s" values="0;90;0"/><g display="none">`
      + `<animate keyTimes="0;0.5" dur="0.08s" values="none;inline"/><path id="dot"/></g></g></g></svg>`
  )
  dot = screen.one("id", "dot")
  expect screen.frames == 2 and screen.at(dot, 0, x: 1.0) == Pixel { x: 12.0, y: 20.0 }
  expect screen.at(dot, 1, x: 1.0).distance(Pixel { x: 10.0, y: 22.0 }) < 1e-9
  expect not screen.is_shown(dot, 0) and screen.is_shown(dot, 1)
}

test "plays one animation once, and then repeats the one that begins after it" {
  screen = Screen(
    `<svg><g id="glow"><animate dur="0.04s" fill="freeze" values="9;1"/>`
      + `<animate dur="0.08s" begin="0.04s" repeatCount="indefinite" values="1;2;1"/></g></svg>`
  )
  expect screen.frames == 3
  expect List.filled_by(6, frame => screen.value(screen.one("id", "glow"), frame))
    == [9.0, 1.0, 2.0, 1.0, 2.0, 1.0]
}
