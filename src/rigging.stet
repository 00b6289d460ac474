// Where each pole's plate and name go. Most poles stand upright, with their names on the floor.
// Those that share a spot fan out from it, so their feet are still where she stands to spin them.
import unicode
import ./smil { Point }
import ./stage { Stage }
import ./view { Place, View }

// What a name is written on.
pub type Backdrop = floor | poles

// All that's needed to draw a pole, whether it's upright or in a fan. Its points are measured from
// its foot.
pub data Pole {
  place: Place,
  tip: Point,
  stiffness: F64,  // the degrees that its plate tilts for each that it sways
  tag: Point,      // the middle of the name's baseline
  backdrop: Backdrop,
}

// A larger fan wouldn't fit under the heading.
const most_in_fan = 4

pub const plate_radius = 34.0
pub const glow_radius = 58.0

// In a fan, a glow ends where the next plate begins.
const spacing = glow_radius + plate_radius

// The names in a fan hang under their plates, above her and her cheer. Each has a line of its own.
const lowest_in_fan = 183.0
const line_height = 14.0
const tag_drop = 36.0

// The viewer chooses the font, so this is a generous guess.
fn half_width(name: Str) -> F64 { F64(unicode.display_width(name)) * 3.7 }

// Returns how far to the right something has to move, so as not to run off the picture.
fn shift_into_view(place: Place, middle: F64, reach: F64) -> F64 {
  max(reach - middle - place.room_to_left(), 0.0) - max(reach + middle - place.room_to_right(), 0.0)
}

// Upright poles have three heights, so that neighbors' plates are less likely to overlap.
fn upright(plate: Size, place: Place) -> Pole {
  tip = Point { x: 0.0, y: -132.0 - 15.0 * F64(plate % 3) }
  Pole { place, tip, stiffness: 11.0, tag: Point { x: 0.0, y: 23.0 }, backdrop: :floor }
}

// The plates rise toward the middle of the picture, and a long name runs on that way, under the
// higher ones. The first is the highest, so that names are painted over the poles that they cross.
// `slide` moves them all to the right.
fn fan(names: [Str], place: Place, slide: F64) -> List<Pole> {
  inward = if place.room_to_right() >= place.room_to_left() { 1.0 } else { -1.0 }
  List.filled_by(names.size, rank => {
    steps = F64(names.size - 1 - rank)
    tip = Point {
      x: slide + inward * spacing * (steps - F64(names.size - 1) / 2.0),
      y: -lowest_in_fan - line_height * steps,
    }

    run_on = max(half_width(names[rank]) - plate_radius, 0.0)
    tag = Point { x: tip.x + inward * run_on, y: tip.y + tag_drop }

    // A longer pole sways through less of an angle, so that each plate keeps to its own room.
    Pole { place, tip, stiffness: tip.x.hypot(tip.y) / 10.0, tag, backdrop: :poles }
  })
}

// Returns how far a fan's glows stick out of the picture, and how far its names do.
fn overhang(poles: [Pole], names: [Str]) -> (F64, F64) {
  var glows = 0.0, tags = 0.0
  for i, pole in poles {
    glows += shift_into_view(pole.place, pole.tip.x, glow_radius).abs()
    tags += shift_into_view(pole.place, pole.tag.x, half_width(names[i])).abs()
  }

  (glows, tags)
}

// A rectangle in the picture, by its middle and how far it reaches each way.
data Patch { middle: Point, reach: Point }

fn Patch.new(place: Place, middle: Point, reach: Point) -> Patch {
  Patch {
    middle: Point {
      x: place.point.x + middle.x * place.size,
      y: place.point.y + middle.y * place.size,
    },
    reach: Point { x: reach.x * place.size, y: reach.y * place.size },
  }
}

// This is 0 if they're apart, and grows as they come together.
fn Patch.overlap(self, other: Patch) -> F64 {
  max(@reach.x + other.reach.x - (@middle.x - other.middle.x).abs(), 0.0)
    * max(@reach.y + other.reach.y - (@middle.y - other.middle.y).abs(), 0.0)
}

// Returns the room that each pole's wobbling plate takes up, and the room for its name.
fn patches(poles: [Pole], names: [Str]) -> List<Patch> {
  var all = List<Patch>()
  for i, pole in poles {
    letters = Point { ..pole.tag, y: pole.tag.y - 4.0 }
    all.push(Patch(pole.place, pole.tip, Point { x: plate_radius + 6.0, y: 22.0 }))
    all.push(Patch(pole.place, letters, Point { x: half_width(names[i]), y: 7.0 }))
  }

  all
}

// Returns the fan that best stays in the picture, then covers the least, and then leans the least.
fn best_fan(names: [Str], place: Place, taken: [Patch]) -> List<Pole> {
  var fans = List<List<Pole>>()
  for quarters in 0..=2 * most_in_fan {
    slide = spacing * F64(quarters) / 4.0
    fans.append([fan(names, place, slide), fan(names, place, -slide)])
  }

  best = fans.min_by(poles => {
    covered = patches(poles, names).sum(patch => taken.sum(other => patch.overlap(other)))
    (overhang(poles, names), covered)
  })

  best else panic("there's a fan")
}

// Returns each plate's pole.
pub fn rig(stage: Stage, view: View) -> List<Pole> {
  plates = List.filled_by(stage.plates.size, plate => Size(plate))
  names = stage.plates.map(plate => plate.name[..])
  var poles = plates.map(plate => upright(plate, view.place(stage.plates[plate].spot)))
  groups = plates.group_by(plate => stage.plates[plate].spot)

  // Every fan opens before any makes way, or the first would leave no room for the last.
  for makes_way in [false, true] {
    for spot, sharing in groups {
      if not (2 <= sharing.size <= most_in_fan) { continue }
      others = plates.filter(plate => makes_way and not sharing.has(plate))
      taken = patches(others.map(plate => poles[plate]), others.map(plate => names[plate]))
      fanned = best_fan(sharing.map(plate => names[plate]), view.place(spot), taken)
      for rank, plate in sharing { poles[plate] = fanned[rank] }
    }
  }

  for plate, edit pole in poles {
    pole.tag.x += shift_into_view(pole.place, pole.tag.x, half_width(names[plate]))
  }

  poles
}
