// Puts the whole SVG together.
import markup
import ./chart
import ./cues
import ./film { Film }
import ./opening { Opening }
import ./performer
import ./poles
import ./rigging
import ./search { Act }
import ./show { Show }
import ./smil
import ./view { View }
import ./waits { Gap }

const scenery: Html = embed "scenery.html"

// Draws the poles from the back of the stage to the front. SVG can't change the order in which it
// paints, so there's a copy of the performer after each pole, which shows while she's at that
// depth.
fn cast(film: Film, view: View) -> List<Html> {
  rigged = rigging.rig(film.stage, view)
  places = rigged.map(pole => pole.place)
  var order = List.filled_by(places.size, plate => Size(plate))
  order.sort_by(plate => places[plate].point.y)

  stances = performer.stances(film, view)
  poles_behind = stances[..film.length()].map(now => {
    order.partition_point(plate => places[plate].point.y <= now.place.point.y)
  })

  figure = performer.draw(stances, film.lead_in)
  var layers: List<Html> = ["<defs><g id=\"performer\">{figure}</g></defs>"]
  for depth, plate in order {
    layers.push(poles.draw(film, plate, rigged[plate]))
    is_here = poles_behind.map(count => count == depth + 1)
    layers.push(smil.shown(is_here, "<use href=\"#performer\"/>", film.lead_in))
  }

  layers
}

fn caption(words: Str) -> Html {
  """
    <text x="480" y="59" font-size="15" fill="#ffe9e3" text-anchor="middle">{words}</text>
    """
}

// What's playing on the stage, and its heading. The subtitle says which plate falls, or else how
// the frames add up.
data Scene { film: Film, title: Text, subtitle: Html }

const loop_title = "The Endless Round"

fn round_scene(show: Show) -> Scene {
  film = Film.of_round(show)
  if show.fall is some(fall) {
    return Scene { film, title: "No route found", subtitle: caption(cues.fall_line(show, fall)) }
  }

  Scene { film, title: loop_title, subtitle: caption(cues.sum_line(show)) }
}

fn opening_scene(opened: Opening) -> Scene {
  film = Film.of_opening(opened)
  if opened.fall is some(fall) {
    subtitle = caption(cues.opening_fall_line(opened, fall))
    return Scene { film, title: "No opening found", subtitle }
  }

  has_joined = List.filled_by(film.length(), frame => frame >= opened.path.frames)
  is_opening = has_joined.map(has => not has)
  before = smil.shown(is_opening, caption(cues.opening_sum_line(opened)), film.lead_in)
  after = smil.shown(has_joined, caption(cues.sum_line(opened.show)), film.lead_in)
  Scene { film, title: loop_title, subtitle: "{before}{after}" }
}

pub fn draw(act: Act, opened: Opening? = none) -> Text {
  Scene { film, title, subtitle } = if opened is some(given) {
    opening_scene(given)
  } else {
    round_scene(act.show)
  }

  seen = View(act.show.stage)
  gap: Gap? = if act.verdict is :endless(longest) { longest } else { none }
  star: Html = if gap is some(longest) {
    performer.bow_mark(film, act.show.round, seen, longest)
  } else {
    ""
  }

  height = view.height + chart.height(act.show.stage.plates.size)
  svg: Html = """
    <svg xmlns="http://www.w3.org/2000/svg" viewBox="0 0 {view.width} {height}" font-family="Georgia, serif">
    <title>{title}</title>
    {scenery}
    <text x="480" y="36" font-size="27" font-weight="bold" fill="#ffe29a" text-anchor="middle">{title}</text>
    {subtitle}
    {performer.route(act.show, seen)}
    {star}
    {cast(film, seen)}
    <g transform="translate(0 {view.height})">{chart.draw(act.show, gap, opened)}</g>
    </svg>

    """
  svg.xml()
}
