// The chart below the stage: a row for each plate that shows how much spin it has left.
import markup
import unicode
import ./film { Film }
import ./frames { seconds }
import ./opening { Opening }
import ./poles
import ./smil { Point, number }
import ./waits { Gap }

const left = 130.0
const span = 700.0
const top = 44
const row_height = 28
const bar_height = 22.0

pub fn height(plate_count: Size) -> Int { top + plate_count * row_height + 32 }

fn x_at(film: Film, frame: Int) -> F64 { left + span * F64(frame) / F64(film.length()) }

// A frame at which she takes hold of a plate, and the frames that it had left.
data Catch { frame: Int, spare: Int }

fn catches(film: Film, plate: Size, fades: [F64]) -> List<Catch> {
  lasts = F64(film.show.stage.plates[plate].lasts)
  var found = List<Catch>()
  for frame, still in film.stills {
    if still.doing is not :spinning or still.elapsed > 0 { continue }
    if film.show.round.stops[still.stop].plate != plate { continue }
    spare = ((1.0 - fades[frame]) * lasts).round().to_int() else panic("a fade is from 0 to 1")
    found.push(Catch { frame, spare })
  }

  found
}

// A fade is a straight line within each action, so only their ends are needed.
fn outline(film: Film, fades: [F64]) -> Text {
  var path = "M{left} 0"
  for frame, fade in fades {
    if frame < film.length() and film.stills[frame].elapsed > 0 { continue }
    path.add("L{number(x_at(film, frame))} {number((fade - 1.0) * bar_height)}")
  }

  path + "V0Z"
}

fn label(name: Str) -> Text { unicode.truncate(name, 15) }

fn row(film: Film, plate: Size) -> Html {
  fades = film.fades(plate)
  caught = catches(film, plate, fades)
  var marks = List<Html>(), note = ""
  for call in caught {
    if fades[call.frame] < poles.alarming { continue }
    marks.push("""
      <circle cx="{number(x_at(film, call.frame))}" cy="-2" r="4.5" fill="#ff3b30" stroke="#160f2b"/>
      """)
  }

  if film.show.fall is some(fall) {
    if fall.plate == plate {
      note = "falls at {seconds(fall.frame)} s"
      marks.push("""
        <path d="M{number(x_at(film, fall.frame))} -9m-7 -7l14 14m0 -14l-14 14" stroke="#ff3b30" stroke-width="4"/>
        """)
    }
  } else if caught.min_by(call => call.spare) is some(closest) {
    note = if closest.spare == 0 {
      "on its last frame"
    } else {
      "{seconds(closest.spare)} s to spare"
    }
  }

  """
    <g transform="translate(0 {top + (plate + 1) * row_height})">
    <text x="{left - 10.0}" y="-6" text-anchor="end" fill="{poles.color(plate)}">{label(film.show.stage.plates[plate].name)}</text>
    <path d="{outline(film, fades)}" fill="{poles.color(plate)}" opacity="0.8"/>{marks}
    <text x="{left + span + 12.0}" y="-6">{note}</text>
    </g>
    """
}

// The band covers her bow. If that's shorter than the gap, the rest of the gap isn't in the lap.
fn gap_band(film: Film, gap: Gap, bottom: Int) -> Html {
  stop = film.show.round.stops[gap.after]
  (from, to) = (x_at(film, stop.lets_go()), x_at(film, stop.sets_off()))

  // With no width at all, a viewer wouldn't even draw the outline.
  width = if gap.frames == 0 { 0.0 } else { max(to - from, 0.1) }
  words = if gap.frames == 0 { "no gap for a bow" } else { "longest gap: {seconds(gap.frames)} s" }
  """
    <rect x="{number(from)}" y="{top}" width="{number(width)}" height="{bottom - top}" fill="#ffd23f" fill-opacity="0.16" stroke="#ffd23f"/>
    <text x="{number((from + to) / 2.0)}" y="{top - 7}" text-anchor="middle" fill="#ffd23f">{words}</text>
    """
}

fn playhead_line(x: F64, bottom: Int) -> Html {
  "<path d=\"M{x} {top}V{bottom}\" stroke=\"#fff\" stroke-width=\"2\"/>"
}

// After an opening, the playhead starts where she joins the lap, and stops at any fall. An
// animation can't jump back partway through, so it sweeps on, and each lap shows a line that's
// further behind.
fn joining_playhead(film: Film, opened: Opening, lap: Film, bottom: Int) -> Html {
  (joined, end) = (opened.path.frames, film.fall?.frame else film.length())
  if end <= joined { return "" }

  start = lap.show.round.stops[opened.joins].start
  places = List.filled_by(film.length() + 1, frame => start + frame.clamp(joined, end) - joined)
  lines = List.filled_by(places[end] / lap.length() + 1, laps => {
    is_shown = List.filled_by(
      film.length(),
      frame => frame >= joined and places[frame] / lap.length() == laps,
    )
    smil.shown(is_shown, playhead_line(F64(-laps) * span, bottom), film.lead_in)
  })

  smil.moved(places.map(place => Point { x: x_at(lap, place), y: 0.0 }), "{lines}", film.lead_in)
}

// With an opening, the chart is still the round's.
pub fn draw(film: Film, gap: Gap?) -> Html {
  bottom = rows_end(film)
  if film.opened is some(opened) {
    lap = Film(film.show)
    return with_playhead(lap, gap, joining_playhead(film, opened, lap, bottom))
  }

  sweep = List.filled_by(film.length() + 1, frame => Point { x: x_at(film, frame), y: 0.0 })
  with_playhead(film, gap, smil.moved(sweep, playhead_line(0.0, bottom)))
}

fn rows_end(film: Film) -> Int { top + film.show.stage.plates.size * row_height + 4 }

fn with_playhead(film: Film, gap: Gap?, playhead: Html) -> Html {
  count = film.show.stage.plates.size
  bottom = rows_end(film)
  band: Html = if gap is some(longest) { gap_band(film, longest, bottom) } else { "" }
  rows = List.filled_by(count, plate => row(film, Size(plate)))
  """
    <g font-size="13" fill="#cfc4e6">
    {band}{rows}<g id="playhead">{playhead}</g>
    <text x="{left}" y="{bottom + 17}">0 s</text>
    <text x="{left + span / 2.0}" y="{bottom + 17}" text-anchor="middle" font-style="italic">Spin left in each plate. Red dots are near disasters.</text>
    <text x="{left + span}" y="{bottom + 17}" text-anchor="end">{seconds(film.length())} s</text>
    </g>
    """
}
