// The chart below the stage: a row for each plate that shows how much spin it has left. It's always
// the round's chart, and an opening changes only its playhead.
import markup
import unicode
import ./film { Film }
import ./frames { seconds }
import ./opening { Opening }
import ./poles
import ./round { Round }
import ./show { Show }
import ./smil { Point, number }
import ./waits { Gap }

const left = 130.0
const span = 700.0
const top = 44
const row_height = 28
const bar_height = 22.0

pub fn height(plate_count: Size) -> Int { top + plate_count * row_height + 32 }

fn rows_end(film: Film) -> Int { top + film.stage.plates.size * row_height + 4 }

// The chart is `length` frames wide.
fn x_at(frame: Int, length: Int) -> F64 { left + span * F64(frame) / F64(length) }

// A frame at which she takes hold of a plate, and the frames that it had left.
data Catch { frame: Int, spare: Int }

fn catches(film: Film, plate: Size, fades: [F64]) -> List<Catch> {
  lasts = F64(film.stage.plates[plate].lasts)
  var found = List<Catch>()
  for frame, still in film.stills {
    if not still.is_holding(plate) or still.elapsed > 0 { continue }
    spare = ((1.0 - fades[frame]) * lasts).round().to_int() else panic("a fade is from 0 to 1")
    found.push(Catch { frame, spare })
  }

  found
}

// A fade is a straight line within each action, so only their ends are needed.
fn outline(film: Film, fades: [F64]) -> Text {
  var path = "M{left} 0"
  for frame, fade in fades {
    if frame < film.length() and film.stills[frame].elapsed > 0 { continue }
    path.add("L{number(x_at(frame, film.length()))} {number((fade - 1.0) * bar_height)}")
  }

  path + "V0Z"
}

fn label(name: Str) -> Text { unicode.truncate(name, 15) }

fn row(film: Film, plate: Size) -> Html {
  fades = film.fades(plate)
  caught = catches(film, plate, fades)
  var marks = List<Html>(), note = ""
  for call in caught {
    if fades[call.frame] < poles.alarming { continue }
    marks.push("""
      <circle cx="{number(x_at(call.frame, film.length()))}" cy="-2" r="4.5" fill="#ff3b30" stroke="#160f2b"/>
      """)
  }

  if film.fall is some(fall) {
    if fall.plate == plate {
      note = "falls at {seconds(fall.frame)} s"
      marks.push("""
        <path d="M{number(x_at(fall.frame, film.length()))} -9m-7 -7l14 14m0 -14l-14 14" stroke="#ff3b30" stroke-width="4"/>
        """)
    }
  } else if caught.min_by(call => call.spare) is some(closest) {
    note = if closest.spare == 0 {
      "on its last frame"
    } else {
      "{seconds(closest.spare)} s to spare"
    }
  }

  """
    <g transform="translate(0 {top + (plate + 1) * row_height})">
    <text x="{left - 10.0}" y="-6" text-anchor="end" fill="{poles.color(plate)}">{label(film.stage.plates[plate].name)}</text>
    <path d="{outline(film, fades)}" fill="{poles.color(plate)}" opacity="0.8"/>{marks}
    <text x="{left + span + 12.0}" y="-6">{note}</text>
    </g>
    """
}

// The band covers her bow. If that's shorter than the gap, the rest of the gap isn't in the lap.
fn gap_band(round: Round, gap: Gap, bottom: Int) -> Html {
  stop = round.stops[gap.after]
  (from, to) = (x_at(stop.lets_go(), round.frames), x_at(stop.sets_off(), round.frames))

  // With no width at all, a viewer wouldn't even draw the outline.
  width = if gap.frames == 0 { 0.0 } else { max(to - from, 0.1) }
  words = if gap.frames == 0 { "no gap for a bow" } else { "longest gap: {seconds(gap.frames)} s" }
  """
    <rect x="{number(from)}" y="{top}" width="{number(width)}" height="{bottom - top}" fill="#ffd23f" fill-opacity="0.16" stroke="#ffd23f"/>
    <text x="{number((from + to) / 2.0)}" y="{top - 7}" text-anchor="middle" fill="#ffd23f">{words}</text>
    """
}

fn playhead_line(x: F64, bottom: Int) -> Html {
  "<path d=\"M{x} {top}V{bottom}\" stroke=\"#fff\" stroke-width=\"2\"/>"
}

fn sweeping_playhead(film: Film) -> Html {
  sweep =
    List.filled_by(film.length() + 1, frame => Point { x: x_at(frame, film.length()), y: 0.0 })
  smil.moved(sweep, playhead_line(0.0, rows_end(film)))
}

// After an opening, the playhead starts where she joins the lap, and stops at any fall. An
// animation can't jump back partway through, so it sweeps on, and each lap shows a line that's
// further behind.
fn joining_playhead(opened: Opening) -> Html {
  (film, round) = (Film.of_opening(opened), opened.show.round)
  (joined, end) = (opened.path.frames, film.fall?.frame else film.length())
  if end <= joined { return "" }

  start = round.stops[opened.joins].start
  places = List.filled_by(film.length() + 1, frame => start + frame.clamp(joined, end) - joined)
  lines = List.filled_by(places[end] / round.frames + 1, laps => {
    is_shown = List.filled_by(
      film.length(),
      frame => frame >= joined and places[frame] / round.frames == laps,
    )
    smil.shown(is_shown, playhead_line(F64(-laps) * span, rows_end(film)), film.lead_in)
  })

  sweep = places.map(place => Point { x: x_at(place, round.frames), y: 0.0 })
  smil.moved(sweep, "{lines}", film.lead_in)
}

// Only a loop has a gap. The chart films the round for itself, whatever is playing above it.
pub fn draw(show: Show, gap: Gap?, opened: Opening? = none) -> Html {
  film = Film.of_round(show)
  bottom = rows_end(film)
  band: Html = if gap is some(longest) { gap_band(show.round, longest, bottom) } else { "" }
  rows = List.filled_by(film.stage.plates.size, plate => row(film, Size(plate)))
  playhead = if opened is some(given) { joining_playhead(given) } else { sweeping_playhead(film) }
  """
    <g font-size="13" fill="#cfc4e6">
    {band}{rows}<g id="playhead">{playhead}</g>
    <text x="{left}" y="{bottom + 17}">0 s</text>
    <text x="{left + span / 2.0}" y="{bottom + 17}" text-anchor="middle" font-style="italic">Spin left in each plate. Red dots are near disasters.</text>
    <text x="{left + span}" y="{bottom + 17}" text-anchor="end">{seconds(film.length())} s</text>
    </g>
    """
}
