// Draws a pole and its wobbling plate.
import markup
import ./crash
import ./film { Film, Wobble, wobbles }
import ./rigging { Pole, plate_radius }
import ./smil { Point, number }

const colors: List<Text> = [
  "#ffd166", "#2ec4b6", "#f78fb3", "#6fa8ff", "#ff9248", "#a5e06a", "#c59bff", "#7fe3f5",
]

pub fn color(plate: Size) -> Text { colors[plate % colors.size] }

// A plate that has used this much of its time is a near disaster.
pub const alarming = 0.85

// A plate from above. Its pattern is uneven, so that the eye can follow it round.
fn face(plate: Size) -> Html {
  rim = number(plate_radius - 6.0)
  """
    <circle r="{number(plate_radius)}" fill="#fffaf0"/>
    <circle r="{rim}" fill="none" stroke="{color(plate)}" stroke-width="10"/>
    <circle r="{rim}" fill="none" stroke="#2b1840" stroke-width="6" stroke-dasharray="22 9 7 138"/>
    <circle r="11" fill="{color(plate)}"/>
    """
}

fn wobbling_plate(plate: Size, seen: [Wobble], lead_in: Size) -> Html {
  spinning = smil.turned(seen.map(wobble => wobble.turn.to_degrees()), face(plate), lead_in)

  // The plate's low side travels round it. So it tips sideways, and a quarter of a turn later it
  // tips toward the audience and shows more of its face.
  squashes = seen.map(wobble => Point { x: 1.0, y: 0.3 + wobble.swing / 150.0 * wobble.turn.cos() })
  dish: Html = """
    <circle cy="11" r="{number(plate_radius - 2.0)}" fill="#9d93ad"/>{spinning}
    """
  tilts = seen.map(wobble => wobble.swing * wobble.turn.sin())
  smil.turned(tilts, smil.scaled(squashes, dish, lead_in), lead_in)
}

fn alarm(tip: Point) -> Html {
  """
    <g transform="translate({number(tip.x)} {number(tip.y)})">
    <circle r="{number(rigging.glow_radius)}" fill="url(#alarm)"/>
    <text y="-34" font-size="30" font-weight="bold" fill="#ffe9e3" text-anchor="middle">!</text>
    </g>
    """
}

// Among poles, a name has its plate's color, and a dark edge to set it off from those behind it.
fn name_tag(name: Str, plate: Size, pole: Pole) -> Html {
  (x, y) = (number(pole.tag.x), number(pole.tag.y))
  match pole.backdrop {
    :floor => """
      <text x="{x}" y="{y}" font-size="13" fill="#fff3dc" text-anchor="middle">{name}</text>
      """
    :poles => """
      <text x="{x}" y="{y}" font-size="13" fill="{color(plate)}" stroke="#1b1238" stroke-width="4" stroke-linejoin="round" paint-order="stroke" text-anchor="middle">{name}</text>
      """
  }
}

pub fn draw(film: Film, plate: Size, pole: Pole) -> Html {
  fades = film.fades(plate)

  // Each plate has its own angle at the seam, or they'd give it away by lining up there.
  seen = wobbles(fades, F64(plate * 137 % 360).to_radians(), film.lead_in)
  tip = pole.tip
  var sways = seen.map(wobble => -wobble.swing / pole.stiffness * wobble.turn.sin())
  var danger = fades.map(fade => max(fade - alarming, 0.0) / (1.0 - alarming))
  var top: Html = """
    <g transform="translate({number(tip.x)} {number(tip.y - 3.0)})">{wobbling_plate(plate, seen, film.lead_in)}</g>
    """

  if film.presence(plate) is some(shares) {
    top = smil.faded(shares, top, film.lead_in)

    // A bare pole stands still.
    for frame, share in shares { sways[frame] *= share }
  }

  if film.fall is some(fall) and fall.plate == plate {
    top = crash.draw(film, fall, top, tip, color(plate))

    // The pole comes to rest once it's bare.
    for frame in fall.frame + 1..sways.size {
      sways[frame] = sways[frame - 1] * 0.7
      danger[frame] = danger[frame - 1] * 0.7
    }
  }

  swaying = smil.turned(
    sways,
    """
      <path d="{smil.line_to(tip)}" stroke="#f1d9a7" stroke-width="2.6"/>{top}
      """,
    film.lead_in,
  )
  pole.place.draw("""
    {smil.faded(danger.map(share => share.sqrt()), alarm(tip), film.lead_in)}
    <ellipse cy="2" rx="22" ry="6" fill="#000" opacity="0.25"/>
    {swaying}
    <path d="M-13 1Q0 7 13 1L3 -13H-3Z" fill="{color(plate)}"/>
    {name_tag(film.stage.plates[plate].name, plate, pole)}
    """)
}
