// Finds a plate's parts in a finished picture. Like the viewer, it goes only by the SVG's text.
import ./viewer { Screen }

// The elements that show one plate.
pub data Parts {
  name: Size,
  rod: Size,  // the line of its pole
  face: Size,
  underside: Size,
  glow: Size,
  warning: Size,
}

pub fn Parts.new(screen: Screen, plate_name: Str) -> Parts {
  name = screen.saying(plate_name)[0]
  pole = screen.parent(name)
  Parts {
    name,
    rod: screen.one("stroke", "#f1d9a7", inside: pole),
    face: screen.one("r", "34", inside: pole),
    underside: screen.one("r", "32", inside: pole),
    glow: screen.one("fill", "url(#alarm)", inside: pole),
    warning: screen.one("font-size", "30", inside: pole),
  }
}

// Returns the animated value of the group that's this many levels outside an element.
fn value_above(screen: Screen, element: Size, levels: Int, frame: Int) -> F64 {
  var group = element
  for _ in 0..levels { group = screen.parent(group) }
  screen.value(group, frame)
}

// These give how far the plate has spun, how far it tips sideways, and how far its pole sways. Each
// is in degrees, as a frame begins.
pub fn Parts.turn(self, screen: Screen, frame: Int) -> F64 { value_above(screen, @face, 1, frame) }
pub fn Parts.tilt(self, screen: Screen, frame: Int) -> F64 { value_above(screen, @face, 3, frame) }
pub fn Parts.sway(self, screen: Screen, frame: Int) -> F64 { value_above(screen, @rod, 1, frame) }

pub fn Parts.glow_opacity(self, screen: Screen, frame: Int) -> F64 {
  value_above(screen, @glow, 2, frame)
}

// Only a picture that starts from bare poles gives its plates an opacity.
pub fn Parts.plate_opacity(self, screen: Screen, frame: Int) -> F64 {
  value_above(screen, @face, 5, frame)
}

// The picture rounds a plate's openness to 0.01, so a swing is only known to within this.
pub const swing_rounding = 0.76

// Returns the size of the wobble, in degrees. The plate tips sideways and toward the audience in
// turn, and the second of those opens or closes its ellipse.
pub fn Parts.swing(self, screen: Screen, frame: Int) -> F64 {
  dish = screen.parent(@underside)
  center = screen.at(dish, frame)
  openness = screen.at(dish, frame, y: 1.0).distance(center)
    / screen.at(dish, frame, x: 1.0).distance(center)
  @tilt(screen, frame).hypot((openness - 0.3) * 150.0)
}
