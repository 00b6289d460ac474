// Puts the whole SVG together.
import markup
import ./chart
import ./cues
import ./film { Film }
import ./opening { Opening }
import ./performer
import ./poles
import ./rigging
import ./search { Act }
import ./smil
import ./view { View }
import ./waits { Gap }

const scenery: Html = embed "scenery.html"

// Draws the poles from the back of the stage to the front. SVG can't change the order in which it
// paints, so there's a copy of the performer after each pole, which shows while she's at that
// depth.
fn cast(film: Film, view: View) -> List<Html> {
  rigged = rigging.rig(film.show.stage, view)
  places = rigged.map(pole => pole.place)
  var order = List.filled_by(places.size, plate => Size(plate))
  order.sort_by(plate => places[plate].point.y)

  stances = performer.stances(film, view)
  poles_behind = stances[..film.length()].map(now => {
    order.partition_point(plate => places[plate].point.y <= now.place.point.y)
  })

  figure = performer.draw(stances, film.lead_in)
  var layers: List<Html> = ["<defs><g id=\"performer\">{figure}</g></defs>"]
  for depth, plate in order {
    layers.push(poles.draw(film, plate, rigged[plate]))
    is_here = poles_behind.map(count => count == depth + 1)
    layers.push(smil.shown(is_here, "<use href=\"#performer\"/>", film.lead_in))
  }

  layers
}

fn title_of(film: Film) -> Str {
  if film.fall is none { return "The Endless Round" }
  if film.opened is none { "No route found" } else { "No opening found" }
}

fn caption(words: Str) -> Html {
  """
    <text x="480" y="59" font-size="15" fill="#ffe9e3" text-anchor="middle">{words}</text>
    """
}

// Says which plate falls, or else how the frames of what's playing add up.
fn subtitle(film: Film) -> Html {
  match (film.opened, film.fall) {
    (none, none) => caption(cues.sum_line(film.show))
    (none, some(fall)) => caption(cues.fall_line(film.show, fall))
    (some(opened), some(fall)) => caption(cues.opening_fall_line(opened, fall))
    (some(opened), none) => {
      is_opening = film.stills.map(still => still.is_opening)
      before = smil.shown(is_opening, caption(cues.opening_sum_line(opened)), film.lead_in)
      after = smil.shown(
        is_opening.map(is_so => not is_so),
        caption(cues.sum_line(film.show)),
        film.lead_in,
      )
      "{before}{after}"
    }
  }
}

pub fn draw(act: Act, opened: Opening? = none) -> Text {
  film = if opened is some(given) { Film.from_bare_poles(given) } else { Film(act.show) }
  seen = View(act.show.stage)
  gap: Gap? = if act.verdict is :endless(longest) { longest } else { none }
  star: Html = if gap is some(longest) { performer.bow_mark(film, seen, longest) } else { "" }
  height = view.height + chart.height(act.show.stage.plates.size)
  title = title_of(film)
  svg: Html = """
    <svg xmlns="http://www.w3.org/2000/svg" viewBox="0 0 {view.width} {height}" font-family="Georgia, serif">
    <title>{title}</title>
    {scenery}
    <text x="480" y="36" font-size="27" font-weight="bold" fill="#ffe29a" text-anchor="middle">{title}</text>
    {subtitle(film)}
    {performer.route(film, seen)}
    {star}
    {cast(film, seen)}
    <g transform="translate(0 {view.height})">{chart.draw(film, gap)}</g>
    </svg>

    """
  svg.xml()
}
