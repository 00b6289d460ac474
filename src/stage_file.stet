// Reads the text in which a performer lays out her stage:
//
//     speed 3.5                                   # metres a second
//     plate Old Blue at 1.5 2 lasts 12 spin 0.8   # metres, and then seconds
//     plate Saucer at 0 0 lasts 6 spin 0.4 launch 2
import unicode
import ./frames { Millis }
import ./stage { Coordinate, Plate, Speed, Spot, Stage }

pub table Problem | message: Str {
  unknown_line    | "expected `speed METRES_A_SECOND` or `plate NAME at X Y lasts SECONDS spin SECONDS`, which may end with `launch SECONDS`"
  bad_speed       | "the speed must be from 0.001 to 1000 metres a second, with up to three decimals"
  bad_position    | "a position must be from -1000 to 1000 metres, with up to three decimals"
  bad_time        | "a time must be from 0.001 to 3600 seconds, with up to three decimals"
  quick_launch    | "a launch can't take less time than the spin"
  joined_plates   | "each plate needs a line of its own, and a name can't hold `lasts … spin`"
  stray_clause    | "a name can't hold `at`, `lasts`, `spin`, `launch` or `speed` followed by a word that begins with a digit, a sign or a point"
  bad_name        | "a name can't hold control characters"
  repeated_name   | "another plate already has this name"
  repeated_speed  | "the speed was already given"
  no_speed        | "there's no `speed` line"
  no_plates       | "there's no `plate` line"
}

// `line` is none if the problem is with the file as a whole.
pub data Mistake { line: Int?, problem: Problem }

pub fn Mistake.message(self) -> Text {
  if @line is some(number) { "line {number}: {@problem.message}" } else { @problem.message }
}

type Thousandths = Decimal(3)

fn thousandths(word: Str) -> Int? { (try Thousandths.read(word)).units }

fn read_speed(word: Str) -> Speed {
  number = thousandths(word) else fail Problem.bad_speed
  Speed.of(number) else fail Problem.bad_speed
}

fn read_coordinate(word: Str) -> Coordinate {
  number = thousandths(word) else fail Problem.bad_position
  Coordinate.of(number) else fail Problem.bad_position
}

fn read_time(word: Str) -> Millis {
  number = thousandths(word) else fail Problem.bad_time
  if number == 0 { fail Problem.bad_time }
  Millis.of(number) else fail Problem.bad_time
}

fn has_times(words: [Str]) -> Bool {
  any i in 0..words.size { words[i..] is ["lasts", _, "spin", ..] }
}

// Whether one of the file's own words is followed by what looks like the start of a number.
fn has_clause(words: [Str]) -> Bool {
  any i in 1..words.size {
    words[i - 1] is "at" | "lasts" | "spin" | "launch" | "speed"
      and words[i][0] is '0'..='9' | '+' | '-' | '.'
  }
}

// The times are compared as they're written, since rounding could hide the difference.
fn read_launch(launch: Str, spin: Str) -> Millis {
  time = read_time(launch)
  if time < read_time(spin) { fail Problem.quick_launch }
  time
}

// Reads the words after `plate`. Apart from any launch, the name is all but the last seven.
fn read_plate(all_words: [Str]) -> Plate {
  launch: Str? = if all_words is [.., "launch", time] { time } else { none }
  words = if launch is none { all_words } else { all_words[..all_words.size - 2] }
  [_, .., "at", x, y, "lasts", lasts, "spin", spin] = words else fail Problem.unknown_line
  name_words = words[..words.size - 7]
  if has_times(name_words) { fail Problem.joined_plates }
  if has_clause(name_words) { fail Problem.stray_clause }

  name = name_words.join(" ")
  if name.chars.any(c => c.is_unsafe_to_print()) { fail Problem.bad_name }

  Plate {
    name,
    spot: Spot { x: read_coordinate(x), y: read_coordinate(y) },
    lasts: frames.within(read_time(lasts)),
    spin: frames.covering(read_time(spin)),
    launch: frames.covering(read_launch(launch else spin, spin)),
  }
}

// What the lines so far have said.
type Draft { speed: Speed? = none, plates: List<Plate> = [], names: Set<Text> = Set() }

fn Draft.read_line(edit self, line: Str) {
  words = line.cut('#').0.words().list()
  match words {
    [] => {}
    ["speed", speed] => {
      if @speed is not none { fail Problem.repeated_speed }
      @speed = read_speed(speed)
    }
    ["plate", ..] => {
      plate = read_plate(words[1..])
      key = unicode.name_key(plate.name)
      if @names.has(key) { fail Problem.repeated_name }
      @names.add(key)
      @plates.push(plate)
    }
    else => fail Problem.unknown_line
  }
}

pub fn parse(text: Str) -> Stage {
  var draft = Draft {}
  for index, line in text.replace("\r\n", "\n").replace("\r", "\n").lines() {
    draft.read_line(line) catch problem { fail Mistake { line: index + 1, problem } }
  }

  speed = draft.speed else fail Mistake { line: none, problem: :no_speed }
  if draft.plates.is_empty() { fail Mistake { line: none, problem: :no_plates } }
  Stage { speed, plates: draft.plates }
}
