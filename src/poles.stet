// Draws a pole and its wobbling plate.
import markup
import ./crash
import ./film { Film, Wobble, wobbles }
import ./rigging { Pole, plate_radius }
import ./show { Fall }
import ./smil { Point, number }

const colors: List<Text> = [
  "#ffd166", "#2ec4b6", "#f78fb3", "#6fa8ff", "#ff9248", "#a5e06a", "#c59bff", "#7fe3f5",
]

pub fn color(plate: Size) -> Text { colors[plate % colors.size] }

// A plate that has used this much of its time is a near disaster.
pub const alarming = 0.85

// A plate from above. Its pattern is uneven, so that the eye can follow it round.
fn face(plate: Size) -> Html {
  rim = number(plate_radius - 6.0)
  """
    <circle r="{number(plate_radius)}" fill="#fffaf0"/>
    <circle r="{rim}" fill="none" stroke="{color(plate)}" stroke-width="10"/>
    <circle r="{rim}" fill="none" stroke="#2b1840" stroke-width="6" stroke-dasharray="22 9 7 138"/>
    <circle r="11" fill="{color(plate)}"/>
    """
}

fn wobbling_plate(plate: Size, seen: [Wobble], lead_in: Size) -> Html {
  spinning = smil.turned(seen.map(wobble => wobble.turn.to_degrees()), face(plate), lead_in)

  // The plate's low side travels round it. So it tips sideways, and a quarter of a turn later it
  // tips toward the audience and shows more of its face.
  squashes = seen.map(wobble => Point { x: 1.0, y: 0.3 + wobble.swing / 150.0 * wobble.turn.cos() })
  dish: Html = """
    <circle cy="11" r="{number(plate_radius - 2.0)}" fill="#9d93ad"/>{spinning}
    """
  tilts = seen.map(wobble => wobble.swing * wobble.turn.sin())
  smil.turned(tilts, smil.scaled(squashes, dish, lead_in), lead_in)
}

// Returns the fall, if it's this plate's.
fn fall_of(film: Film, plate: Size) -> Fall? {
  if film.fall is some(fall) and fall.plate == plate { fall } else { none }
}

// Once a plate has fallen, its pole's sway and its glow die away.
fn dying_away(take values: List<F64>, fall: Fall?) -> List<F64> {
  fallen = fall else return values
  for frame in fallen.frame + 1..values.size { values[frame] = values[frame - 1] * 0.7 }
  values
}

// Draws the plate on its pole's tip, from any launch to any crash.
fn plate_on_tip(film: Film, plate: Size, tip: Point, seen: [Wobble]) -> Html {
  wobbling: Html = """
    <g transform="translate({number(tip.x)} {number(tip.y - 3.0)})">{wobbling_plate(plate, seen, film.lead_in)}</g>
    """
  launched = if film.presence(plate) is some(shares) {
    smil.faded(shares, wobbling, film.lead_in)
  } else {
    wobbling
  }

  fall = fall_of(film, plate) else return launched
  crash.draw(film, fall, launched, tip, color(plate))
}

// Draws the pole and its plate. It sways against the plate's tilt, and stands still while it's
// bare.
fn swaying_pole(film: Film, plate: Size, pole: Pole, seen: [Wobble]) -> Html {
  presence = film.presence(plate) else List.filled(seen.size, 1.0)
  sways = List.filled_by(seen.size, frame => {
    -seen[frame].swing / pole.stiffness * seen[frame].turn.sin() * presence[frame]
  })

  loaded: Html = """
    <path d="{smil.line_to(pole.tip)}" stroke="#f1d9a7" stroke-width="2.6"/>{plate_on_tip(film, plate, pole.tip, seen)}
    """
  smil.turned(dying_away(sways, fall_of(film, plate)), loaded, film.lead_in)
}

// Draws the glow that warns of a near disaster.
fn glow(film: Film, plate: Size, tip: Point, fades: [F64]) -> Html {
  danger = fades.map(fade => max(fade - alarming, 0.0) / (1.0 - alarming))
  opacities = dying_away(danger, fall_of(film, plate)).map(share => share.sqrt())
  alarm: Html = """
    <g transform="translate({number(tip.x)} {number(tip.y)})">
    <circle r="{number(rigging.glow_radius)}" fill="url(#alarm)"/>
    <text y="-34" font-size="30" font-weight="bold" fill="#ffe9e3" text-anchor="middle">!</text>
    </g>
    """
  smil.faded(opacities, alarm, film.lead_in)
}

// Among poles, a name has its plate's color, and a dark edge to set it off from those behind it.
fn name_tag(name: Str, plate: Size, pole: Pole) -> Html {
  (x, y) = (number(pole.tag.x), number(pole.tag.y))
  match pole.backdrop {
    :floor => """
      <text x="{x}" y="{y}" font-size="13" fill="#fff3dc" text-anchor="middle">{name}</text>
      """
    :poles => """
      <text x="{x}" y="{y}" font-size="13" fill="{color(plate)}" stroke="#1b1238" stroke-width="4" stroke-linejoin="round" paint-order="stroke" text-anchor="middle">{name}</text>
      """
  }
}

pub fn draw(film: Film, plate: Size, pole: Pole) -> Html {
  fades = film.fades(plate)

  // Each plate has its own angle at the seam, or they'd give it away by lining up there.
  seen = wobbles(fades, F64(plate * 137 % 360).to_radians(), film.lead_in)
  pole.place.draw("""
    {glow(film, plate, pole.tip, fades)}
    <ellipse cy="2" rx="22" ry="6" fill="#000" opacity="0.25"/>
    {swaying_pole(film, plate, pole, seen)}
    <path d="M-13 1Q0 7 13 1L3 -13H-3Z" fill="{color(plate)}"/>
    {name_tag(film.stage.plates[plate].name, plate, pole)}
    """)
}
