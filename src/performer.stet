// Draws the performer, and the marks on the floor that she follows.
import markup
import ./film { Still, Film }
import ./frames
import ./pose { Pose }
import ./round { Round }
import ./show { Show }
import ./smil { Point, number }
import ./stage { Stage }
import ./view { Place, View }
import ./waits { Gap }

// `facing` is 1 if she faces right, and -1 if she faces left.
pub data Stance { place: Place, facing: F64, pose: Pose }

// She works each pole from its left, and just in front of it.
fn place_at(stage: Stage, view: View, plate: Size) -> Place {
  pole = view.place(stage.plates[plate].spot)
  Place { ..pole, point: Point { x: pole.point.x - 26.0 * pole.size, y: pole.point.y + 1.0 } }
}

// She bows to the left, away from the pole, if there's room there for her and the star's words.
fn bow_facing(place: Place) -> F64 {
  if place.room_to_left() >= 140.0 { -1.0 } else { 1.0 }
}

fn mix(from: F64, to: F64, share: F64) -> F64 { from + (to - from) * share }

fn stance(film: Film, view: View, still: Still, before: Stance?) -> Stance {
  here = place_at(film.stage, view, still.plate)
  held = pose.during(still)
  match still.doing {
    :spinning => Stance { place: here, facing: 1.0, pose: held }
    :bowing => Stance { place: here, facing: bow_facing(here), pose: held }
    :aghast => Stance {
      place: before?.place else here,
      facing: before?.facing else 1.0,
      pose: held,
    }
    :running => {
      next = place_at(film.stage, view, still.next_plate)
      share = F64(still.elapsed) / F64(still.length)
      point = Point {
        x: mix(here.point.x, next.point.x, share),
        y: mix(here.point.y, next.point.y, share),
      }

      place = Place { point, size: mix(here.size, next.size, share) }
      Stance { place, facing: if next.point.x < here.point.x { -1.0 } else { 1.0 }, pose: held }
    }
  }
}

// Returns her stance at each frame, and at the end.
pub fn stances(film: Film, view: View) -> List<Stance> {
  var all = List<Stance>()
  for still in film.stills { all.push(stance(film, view, still, all.last())) }
  all.push(if film.fall is none { all[film.lead_in] } else { all[all.size - 1] })
  all
}

fn leg(poses: [Pose], side: Size, lead_in: Size) -> Html {
  color = if side == 0 { "#fff1e0" } else { "#d3bfc4" }
  shin = smil.turned(
    poses.map(held => held.knees[side]),
    """
      <path d="M0 0V21" stroke="{color}" stroke-width="5.5"/><path d="M0 22H6" stroke="#e0284a" stroke-width="5"/>
      """,
    lead_in,
  )
  smil.turned(
    poses.map(held => held.hips[side]),
    """
      <path d="M0 0V23" stroke="{color}" stroke-width="7"/><g transform="translate(0 23)">{shin}</g>
      """,
    lead_in,
  )
}

fn arm(poses: [Pose], side: Size, lead_in: Size) -> Html {
  color = if side == 0 { "#e9ac7e" } else { "#c48a62" }
  forearm = smil.turned(
    poses.map(held => held.elbows[side]),
    """
      <path d="M0 0V14" stroke="{color}" stroke-width="4.5"/><circle cy="16" r="3.4" fill="#fff"/>
      """,
    lead_in,
  )
  whole = smil.turned(
    poses.map(held => held.shoulders[side]),
    """
      <path d="M0 0V15" stroke="{color}" stroke-width="5"/><g transform="translate(0 15)">{forearm}</g>
      """,
    lead_in,
  )
  "<g transform=\"translate(0 -27)\">{whole}</g>"
}

// Her body from the hips up, without its arms.
const trunk: Html = """
  <path d="M0 -30V-37" stroke="#e9ac7e" stroke-width="5"/>
  <path d="M-6 0L-4 -13L-7 -28Q0 -34 7 -28Q10 -22 5 -13L6 0Z" fill="#e0284a"/>
  <path d="M-5 -9H5L20 2L14 3L13 8L7 5L3 10L-2 6L-8 10L-11 4L-17 7L-16 2L-21 1Z" fill="#ffd166"/>
  <circle cx="-8" cy="-53" r="5.5" fill="#7a3214"/>
  <path d="M-5 -54Q-10 -70 -22 -69Q-14 -64 -5 -54" fill="#7fe3f5" stroke="#7fe3f5" stroke-width="2"/>
  <circle cx="1" cy="-44" r="9.5" fill="#e9ac7e"/>
  <path d="M9 -50A10 10 0 1 0 -5 -36Q-1 -42 0 -47Q5 -47 9 -50Z" fill="#7a3214"/>
  <circle cx="6" cy="-45" r="1.3" fill="#2b1840"/>
  <path d="M5 -39.5H8" stroke="#b3233a" stroke-width="1.5"/>
  """

pub fn draw(all: [Stance], lead_in: Size) -> Html {
  poses = all.map(now => now.pose)
  upper: Html = "{arm(poses, 1, lead_in)}{trunk}{arm(poses, 0, lead_in)}"
  body = smil.turned(poses.map(held => held.lean), upper, lead_in)
  whole: Html = "{leg(poses, 1, lead_in)}{leg(poses, 0, lead_in)}{body}"
  hips = poses.map(held => Point { x: 0.0, y: -47.0 - held.hop })
  figure: Html = """
    <ellipse rx="62" ry="17" fill="url(#light)"/><ellipse rx="15" ry="4" fill="#000" opacity="0.25"/>
    <g stroke-linecap="round">{smil.moved(hips, whole, lead_in)}</g>
    """
  scales = all.map(now => Point { x: now.place.size * now.facing, y: now.place.size })
  smil.moved(all.map(now => now.place.point), smil.scaled(scales, figure, lead_in), lead_in)
}

// Chalks her route on the floor.
pub fn route(show: Show, view: View) -> Html {
  corners = show.round.stops.map(stop => {
    point = place_at(show.stage, view, stop.plate).point
    "{number(point.x)} {number(point.y)}"
  })

  """
    <path d="M{corners.join("L")}Z" fill="none" stroke="#ffe9c4" stroke-width="1.5" stroke-dasharray="2 6" opacity="0.4"/>
    """
}

// Marks the place of the longest gap with a star, and says how long she bows there.
pub fn bow_mark(film: Film, round: Round, view: View, gap: Gap) -> Html {
  if gap.frames == 0 { return "" }

  stop = round.stops[gap.after]
  place = place_at(film.stage, view, stop.plate)
  words = if stop.bow == 0 { "no bow" } else { "{frames.seconds(stop.bow)} s to bow" }

  // The words go on the side that she bows to. On the right, they have to clear the pole.
  (cheer_x, label_x) = if bow_facing(place) < 0.0 { (-36, -80) } else { (92, 100) }
  cheer: Html = """
    <text x="{cheer_x}" y="-128" font-size="19" font-style="italic" fill="#ffe29a" text-anchor="middle">Brava!</text>
    """
  place.draw("""
    <path transform="scale(1.25 0.45)" d="M0 -26L7 -9L25 -8L11 4L15 21L0 12L-15 21L-11 4L-25 -8L-7 -9Z" fill="#ffd23f"/>
    <text x="{label_x}" y="4" font-size="12" font-style="italic" fill="#ffd23f" text-anchor="middle">{words}</text>
    {smil.shown(film.stills.map(still => still.doing is :bowing), cheer, film.lead_in)}
    """)
}
