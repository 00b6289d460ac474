// The cue sheet: what she does and when, and how close each plate comes to falling.
import unicode
import ./frames { seconds }
import ./opening { Opening }
import ./search { Act }
import ./show { Fall, Show }
import ./tempo { Tempo, beats_in }
import ./waits { Gap }

fn duration(count: Int) -> Text { "{count.with_noun("frame", "frames")} ({seconds(count)} s)" }

// Says how the frames of a lap add up.
pub fn sum_line(show: Show) -> Text {
  totals = show.round.totals()
  parts = "{totals.running} running + {totals.spinning} spinning + {totals.bowing} bowing"
  "{parts} = {duration(show.round.frames)}"
}

// The beats are counted from the lap that's printed and drawn, which was fitted if it could be.
fn tempo_line(show: Show, tempo: Tempo) -> Text {
  verdict = if beats_in(show.round.frames, tempo) is some(beats) {
    "one lap is {beats.with_noun("beat", "beats")}"
  } else {
    "no bow makes the lap fit"
  }

  "At {tempo} beats a minute, {verdict}."
}

pub fn gap_line(show: Show, gap: Gap) -> Text {
  if gap.frames == 0 { return "There's no gap for a bow." }

  stop = show.round.stops[gap.after]
  name = show.stage.plates[stop.plate].name
  "The longest gap for a bow is {seconds(gap.frames)} s, at {seconds(stop.lets_go())} s, after {name}."
}

// Returns the frame at which she would next have taken hold of the fallen plate.
fn too_late_at(show: Show, fall: Fall) -> Int {
  for lap in 0..3 {
    for stop in show.round.stops {
      frame = lap * show.round.frames + stop.start
      if stop.plate == fall.plate and frame > fall.frame { return frame }
    }
  }

  panic("each lap visits each plate")
}

fn fall_words(show: Show, fall: Fall, she_comes_at: Int) -> Text {
  name = show.stage.plates[fall.plate].name
  late = she_comes_at - fall.frame
  "{name} falls at {seconds(fall.frame)} s, {seconds(late)} s before she gets to it."
}

pub fn fall_line(show: Show, fall: Fall) -> Text {
  "In the best attempt, {fall_words(show, fall, too_late_at(show, fall))}"
}

fn stop_table(show: Show) -> Text {
  var rows: List<List<Text>> = [["seconds", "frame", "plate", "spin", "bow", "run"]]
  for stop in show.round.stops {
    name = show.stage.plates[stop.plate].name
    bow = if stop.bow == 0 { "" } else { "{stop.bow}" }
    rows.push([seconds(stop.start), "{stop.start}", name, "{stop.hold}", bow, "{stop.run}"])
  }

  unicode.format_table(rows, [:right, :right, :left, :right, :right, :right])
}

fn plate_table(show: Show) -> Text {
  var visits = List.filled(show.stage.plates.size, 0), longest = copy visits
  for i, wait in waits.of(show.stage, show.round) {
    plate = show.round.stops[i].plate
    visits[plate] += 1
    longest[plate] = max(longest[plate], wait.frames)
  }

  var rows: List<List<Text>> = [["plate", "visits", "lasts", "longest wait", "margin"]]
  for i, plate in show.stage.plates {
    spare = plate.lasts - longest[i]
    margin = if spare < 0 { "{seconds(-spare)} s late" } else { "{seconds(spare)} s" }
    rows.push([
      plate.name,
      "{visits[i]}",
      "{seconds(plate.lasts)} s",
      "{seconds(longest[i])} s",
      margin,
    ])
  }

  unicode.format_table(rows, [:left, :right, :right, :right, :left])
}

fn round_sheet(act: Act) -> Text {
  var lines = List<Text>()
  match act.verdict {
    :endless(gap) => {
      lines.push(
        "Found an endless round of {act.show.round.stops.size.with_noun("stop", "stops")}."
      )
      lines.push(gap_line(act.show, gap))
    }
    :impossible => lines.push("No route found: every order of visits drops a plate.")
    :not_found =>
      lines.push("No route found. There may be one: try a higher --effort or another --seed.")
  }

  if act.show.fall is some(fall) { lines.push(fall_line(act.show, fall)) }
  lines.push("One lap: {sum_line(act.show)}")
  if act.tempo is some(tempo) { lines.push(tempo_line(act.show, tempo)) }
  "{lines.join("\n")}\n\n{stop_table(act.show)}\n{plate_table(act.show)}"
}

pub fn opening_sum_line(opened: Opening) -> Text {
  totals = opened.totals()
  parts = "{totals.running} running + {totals.launching} launching + {totals.spinning} spinning"
  "Opening: {parts} = {duration(opened.path.frames)}"
}

pub fn opening_fall_line(opened: Opening, fall: Fall) -> Text {
  next = opened.path.stops.first_where(stop => stop.plate == fall.plate and stop.start > fall.frame)
  she_comes_at = next?.start
    else (opened.path.frames + opening.first_hold(opened.show.round, opened.joins, fall.plate))
  "In the plain attempt, {fall_words(opened.show, fall, she_comes_at)}"
}

fn opening_table(opened: Opening) -> Text {
  var rows: List<List<Text>> = [["seconds", "frame", "plate", "launch", "spin", "run"]]
  for i, stop in opened.path.stops {
    name = opened.show.stage.plates[stop.plate].name
    launch = if opened.is_launch(i) { "{stop.hold}" } else { "" }
    spin = if opened.is_launch(i) { "" } else { "{stop.hold}" }
    rows.push([seconds(stop.start), "{stop.start}", name, launch, spin, "{stop.run}"])
  }

  unicode.format_table(rows, [:right, :right, :left, :right, :right, :right])
}

fn opening_sheet(opened: Opening) -> Text {
  verdict = if opened.fall is some(fall) {
    "No opening found.\n{opening_fall_line(opened, fall)}"
  } else {
    stop = opened.show.round.stops[opened.joins]
    name = opened.show.stage.plates[stop.plate].name
    "The opening joins the round at its frame {stop.start}, at {name}."
  }

  "{verdict}\n{opening_sum_line(opened)}\n\n{opening_table(opened)}"
}

pub fn sheet(act: Act, opened: Opening? = none) -> Text {
  if opened is some(given) {
    "{round_sheet(act)}\n{opening_sheet(given)}"
  } else {
    round_sheet(act)
  }
}
