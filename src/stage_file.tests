fn with_plate(words: Str) -> Stage { parse("speed 1\nplate {words}") }

test "reads a stage, and rounds its times against the performer" {
  text =
    "\u{feff}# A duo\r\nplate Old  Blue at -1.5 2 lasts 12.039 spin 0.801 # heavy\n\n\tspeed 3.5"
  blue = Plate {
    name: "Old Blue",
    spot: Spot { x: -1500, y: 2000 },
    lasts: 300,
    spin: 21,
    launch: 21,
  }

  expect parse(text) == Stage { speed: 3500, plates: [blue] }
}

test "a name may hold numbers and the file's own words" {
  expect with_plate("2 at dawn at 0 0 lasts 1 spin 1").plates[0].name == "2 at dawn"
}

test "a launch is rounded up, and may equal the spin" {
  plate = with_plate("Launch 2 at 0 0 lasts 6 spin 0.4 launch 2.01").plates[0]
  expect plate.name == "Launch 2" and plate.spin == 10 and plate.launch == 51
  expect with_plate("A at 0 0 lasts 6 spin 0.4 launch 0.400").plates[0].launch == 10
}

test "refuses a launch that's less than the spin as written, even within a frame" {
  expect with_plate("A at 0 0 lasts 6 spin 0.4 launch {each("0.399", "0.1")}") fails Mistake {
    line: 2,
    problem: :quick_launch,
  }
}

test "a launch comes once, at the end of the line" {
  times = each("spin 1 launch", "launch 2", "launch 2 spin 1", "spin 1 launch 2 launch 3")
  expect with_plate("A at 0 0 lasts 6 {times}") fails Mistake { line: 2, problem: :unknown_line }
}

test "takes the ends of each range" {
  plate = with_plate("A at -1000 1000 lasts 3600 spin 0.001").plates[0]
  expect plate.lasts == 90_000 and plate.spin == 1
}

test "refuses numbers that are out of range or too fine" {
  time = each("0", "-1", "3600.001", "0.0001", "soon", "NaN", "99999999999999999999")
  expect with_plate("A at 0 0 lasts {time} spin 1") fails Mistake { line: 2, problem: :bad_time }
  expect with_plate("A at 0 0 lasts 1 spin {time}") fails Mistake { line: 2, problem: :bad_time }
  expect with_plate("A at 0 0 lasts 1 spin 1 launch {time}") fails Mistake {
    line: 2,
    problem: :bad_time,
  }

  expect with_plate("A at 0 1000.001 lasts 1 spin 1") fails Mistake { problem: :bad_position, .. }
  expect parse("speed 0") fails Mistake { line: 1, problem: :bad_speed }
}

test "refuses a line that it doesn't know" {
  line = each("plate at 0 0 lasts 1 spin 1", "plate A at 0 lasts 1 spin 1", "speed 1 2", "pole")
  expect parse(line) fails Mistake { line: 1, problem: :unknown_line }
}

test "refuses what's missing, repeated or unprintable" {
  expect parse("") fails Mistake { line: none, problem: :no_speed }
  expect parse("speed 1") fails Mistake { line: none, problem: :no_plates }
  expect parse("speed 1\nspeed 1") fails Mistake { line: 2, problem: :repeated_speed }
  expect with_plate("A at 0 0 lasts 1 spin 1\nplate a at 1 1 lasts 1 spin 1") fails Mistake {
    line: 3,
    problem: :repeated_name,
  }

  expect with_plate("A\u{1b} at 0 0 lasts 1 spin 1") fails Mistake { line: 2, problem: :bad_name }
}

test "refuses two plates on one line" {
  expect with_plate(
    "Weak at 0 0 lasts 1 spin 1{each("", " launch 2")} plate Strong at 9 0 lasts 30 spin 1{each("", " launch 2")}"
  ) fails Mistake { line: 2, problem: :joined_plates }
}

test "no plate goes missing from a stage that's read, whatever comes between its lines" {
  breaks = ["\n", "\r\n", "\r"]
  between = each("", " ", "\t", "; ", ", and ", "\u{2028}", "\n", "\r\n", "\r")
  comment = if breaks.has(between) { each("", " # heavy") } else { "" }
  first = "plate {each("A", "Old Blue", "2 at dawn")} at 0 0 lasts 1 spin 1{comment}"
  stage = parse("speed 1\n{first}{between}plate B at 9 0 lasts 30 spin 1") catch _ {
    expect not breaks.has(between)
    return
  }

  expect stage.plates.map(plate => plate.lasts) == [25, 750]
}

// Each can be put in the wrong place, or cut off from the rest of its line.
const clauses = ["at -3 0", "lasts 7", "spin .5", "launch +5", "speed 3", "plate Bowl at 1 0"]

test "no clause is swallowed, wherever it strays to in a plate's line" {
  var words = "Old Blue at 2 0 lasts 6 spin 1".words().map(word => "{word}")
  words.insert(each(0..=words.size), each(clauses))
  stage = with_plate(words.join(" ")) catch mistake {
    expect mistake.line == 2
    return
  }

  // The one place for any of them is a launch's, at the end.
  expect stage.plates.map(plate => (plate.name, plate.launch)) == [("Old Blue", 125)]
}

table Word   | text: Str | needs_number: Bool | starts_number: Bool {
  at         | "at"      | true               | false
  lasts      | "lasts"   | true               | false
  spin       | "spin"    | true               | false
  launch     | "launch"  | true               | false
  speed      | "speed"   | true               | false
  capital    | "Spin"    | false              | false
  longer     | "spins"   | false              | false
  plate      | "plate"   | false              | false
  late_digit | "No.9"    | false              | false
  zero       | "0"       | false              | true
  ordinal    | "9th"     | false              | true
  minus      | "-"       | false              | true
  plus       | "+x"      | false              | true
  point      | ".5s"     | false              | true
}

test "a name is refused if one of the file's words has a number after it, and is kept if none has" {
  words = [each(Word.all), each(Word.all), each(Word.all)][..each(1..=3)]
  name = words.map(word => word.text).join(" ")
  line = "{name} at 0 0 lasts 1 spin 1"
  if any i in 1..words.size { words[i - 1].needs_number and words[i].starts_number } {
    expect with_plate(line) fails Mistake { line: 2, .. }
  } else if words is [:lasts, _, :spin] {
    expect with_plate(line) fails Mistake { line: 2, problem: :joined_plates }
  } else {
    expect with_plate(line).plates[0].name == name
  }
}

test "a damaged file is read or refused, and never panics" (position: u8, byte: u8) {
  var bytes = copy "speed 3.5 # fast\nplate Old Blue at -1.5 2 lasts 12 spin 0.8\n".bytes
  bytes[Int(position) % bytes.size] = byte
  _ = parse(bytes.utf8_lossy()) catch _ { return }
}
