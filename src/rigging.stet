// Where each pole's plate and name go. Most poles stand upright, with their names on the floor.
// Those that share a spot fan out from it, so their feet are still where she stands to spin them.
import unicode
import ./smil { Point }
import ./stage { Stage }
import ./view { Place, View }

// `tip` and `tag` are measured from the foot. `tag` is the middle of the name's baseline.
pub data Pole { place: Place, tip: Point, tag: Point, is_fanned: Bool }

// A larger fan wouldn't fit under the heading.
const most_in_fan = 4

const plate_radius = 34.0
pub const glow_radius = 58.0

// In a fan, a glow ends where the next plate begins.
const spacing = glow_radius + plate_radius

// The names in a fan hang under their plates, above her and her cheer. Each has a line of its own.
const lowest_in_fan = 182.0
const line_height = 15.0
const tag_drop = 35.0

// The viewer chooses the font, so this is a generous guess.
fn half_width(name: Str) -> F64 { F64(unicode.display_width(name)) * 3.7 }

// Returns how far to the right something has to move, so as not to run off the picture.
fn shift_into_view(place: Place, middle: F64, reach: F64) -> F64 {
  max(reach - middle - place.room_to_left(), 0.0) - max(reach + middle - place.room_to_right(), 0.0)
}

// Upright poles have three heights, so that neighbors' plates are less likely to overlap.
fn upright(plate: Size, place: Place) -> Pole {
  tip = Point { x: 0.0, y: -132.0 - 15.0 * F64(plate % 3) }
  Pole { place, tip, tag: Point { x: 0.0, y: 23.0 }, is_fanned: false }
}

// The plates rise toward the middle of the picture, and a long name runs on that way, under the
// higher ones. The first is the highest, so that names are painted over the poles that they cross.
// `slide` moves them all to the right.
fn fan(names: [Str], place: Place, slide: F64) -> List<Pole> {
  inward = if place.room_to_right() >= place.room_to_left() { 1.0 } else { -1.0 }
  List.filled_by(names.size, rank => {
    steps = F64(names.size - 1 - rank)
    tip = Point {
      x: slide + inward * spacing * (steps - F64(names.size - 1) / 2.0),
      y: -lowest_in_fan - line_height * steps,
    }

    run_on = max(half_width(names[rank]) - plate_radius, 0.0)
    tag = Point { x: tip.x + inward * run_on, y: tip.y + tag_drop }
    Pole { place, tip, tag, is_fanned: true }
  })
}

// Returns how far a fan's glows and names stick out of the picture.
fn overhang(poles: [Pole], names: [Str]) -> (F64, F64) {
  var glows = 0.0, tags = 0.0
  for i, pole in poles {
    glows += shift_into_view(pole.place, pole.tip.x, glow_radius).abs()
    tags += shift_into_view(pole.place, pole.tag.x, half_width(names[i])).abs()
  }

  (glows, tags)
}

// Returns the fan that leans the least, of those that best stay in the picture.
fn best_fan(names: [Str], place: Place) -> List<Pole> {
  var fans = List<List<Pole>>()
  for quarters in 0..=2 * names.size {
    slide = spacing * F64(quarters) / 4.0
    fans.append([fan(names, place, slide), fan(names, place, -slide)])
  }

  fans.min_by(poles => overhang(poles, names)) else panic("there's a fan")
}

// Returns each plate's pole.
pub fn rig(stage: Stage, view: View) -> List<Pole> {
  plates = List.filled_by(stage.plates.size, plate => Size(plate))
  var poles = plates.map(plate => upright(plate, view.place(stage.plates[plate].spot)))
  for spot, sharing in plates.group_by(plate => stage.plates[plate].spot) {
    if not (2 <= sharing.size <= most_in_fan) { continue }
    names = sharing.map(plate => stage.plates[plate].name[..])
    for rank, pole in best_fan(names, view.place(spot)) { poles[sharing[rank]] = pole }
  }

  for plate, edit pole in poles {
    pole.tag.x += shift_into_view(pole.place, pole.tag.x, half_width(stage.plates[plate].name))
  }

  poles
}
