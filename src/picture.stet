// Puts the whole SVG together.
import markup
import ./cues
import ./film { Film }
import ./poles
import ./search { Act }
import ./view { View }

const scenery: Html = embed "scenery.html"

// Draws the poles from the back of the stage to the front.
fn cast(film: Film, view: View) -> List<Html> {
  plates = film.show.stage.plates
  var order = List.filled_by(plates.size, index => Size(index))
  order.sort_by_int(index => -plates[index].spot.y)
  order.map(index => poles.draw(film, index, view.place(plates[index].spot)))
}

pub fn draw(act: Act) -> Text {
  film = Film(act.show)
  title = if act.show.fall is none { "The Endless Round" } else { "No route found" }
  subtitle = if act.show.fall is some(fall) {
    cues.fall_line(act.show, fall)
  } else {
    cues.sum_line(act.show)
  }

  svg: Html = """
    <svg xmlns="http://www.w3.org/2000/svg" viewBox="0 0 {view.width} {view.height}" font-family="Georgia, serif">
    <title>{title}</title>
    {scenery}
    <text x="480" y="36" font-size="27" font-weight="bold" fill="#ffe29a" text-anchor="middle">{title}</text>
    <text x="480" y="59" font-size="15" fill="#ffe9e3" text-anchor="middle">{subtitle}</text>
    {cast(film, View(act.show.stage))}
    </svg>

    """
  svg.xml()
}
