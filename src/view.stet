// Where things on the stage appear in the picture. The layout is stretched to fill the floor, which
// narrows toward the back.
import markup
import ./smil { Point, number }
import ./stage { Spot, Stage }

pub const width = 960
pub const height = 540

const floor_center = Point { x: 480.0, y: 420.0 }

pub type View {
  center: Point,  // in millimetres
  pixels: Point,  // for each millimetre
  zoom: F64,
}

// Returns the middle of the values, and the scale at which they fit in `room`, up to `most`.
fn fit(values: [Int], room: F64, most: F64) -> (F64, F64) {
  low = values.min() else panic("a stage has a plate")
  high = values.max() else panic("a stage has a plate")
  (F64(low + high) / 2.0, if low == high { most } else { min(room / F64(high - low), most) })
}

pub fn View.new(stage: Stage) -> View {
  (center_x, across) = fit(stage.plates.map(plate => Int(plate.spot.x)), 700.0, 0.16)
  (center_y, back) = fit(stage.plates.map(plate => Int(plate.spot.y)), 130.0, 0.06)
  View {
    center: Point { x: center_x, y: center_y },
    pixels: Point { x: across, y: back },
    zoom: min(1.15, (12.0 / F64(stage.plates.size)).sqrt()),  // A crowded stage is drawn smaller.
  }
}

// A place on the floor, and the scale at which to draw what stands there.
pub data Place { point: Point, size: F64 }

// Moves a drawing whose origin is on the floor to this place.
pub fn Place.draw(self, content: Html) -> Html {
  at = "translate({number(@point.x)} {number(@point.y)}) scale({number(@size, 2)})"
  "<g transform=\"{at}\">{content}</g>\n"
}

// These give the distance to each side of the picture, in the units of what's drawn here.
pub fn Place.room_to_left(self) -> F64 { @point.x / @size }
pub fn Place.room_to_right(self) -> F64 { (F64(width) - @point.x) / @size }

pub fn View.place(self, spot: Spot) -> Place {
  back = (F64(spot.y) - @center.y) * @pixels.y
  nearness = 1.0 - back / 650.0

  // The audience sits a little to one side, so that a pole doesn't hide the one behind it.
  across = (F64(spot.x) - @center.x) * @pixels.x * nearness + back * 0.3
  Place {
    point: Point { x: floor_center.x + across, y: floor_center.y - back },
    size: nearness * @zoom,
  }
}

test "each pole stands on the floor" (spots: [Spot; 3]) {
  plates = spots.map(spot => stage.Plate { name: "P", spot, lasts: 1, spin: 1, launch: 1 })
  view = View(Stage { speed: 1, plates })
  for spot in spots {
    point = view.place(spot).point
    expect 70.0 <= point.x <= 890.0 and 354.0 <= point.y <= 486.0
  }
}
