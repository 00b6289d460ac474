// The command: reads a stage, plans the act, and writes its picture and its cue sheet.
import cli
import file_details
import io
import system
import ./cues
import ./frames
import ./opening { Opening }
import ./opening_search
import ./picture
import ./search
import ./stage { Stage }
import ./stage_file
import ./tempo { Tempo }

// Finds a repeating route that keeps every plate spinning, and animates it as an SVG.
data Options {
  stage: cli.FileOrDash,      // the layout of the stage, or - for standard input
  out: cli.File?,             // save the picture here, and print the cue sheet in its place
  bow: BowTime?,              // bow for at most this long, as in 2.5s, and not for the whole gap
  tempo: Tempo?,              // shorten the bow so that a lap is whole beats, at N beats a minute
  opening: Bool,              // also plan how to start the act from bare poles
  seed: Int = 1,              // another seed may find another route
  effort: search.Effort = 1,  // search this many times longer
}

type BowTime = Duration where 0s <= it <= 1h, "must be from 0s to 1h"

Options is cli.Cli { stage as "STAGE", out as "-o --out" }

type Failure { exit_code: u8, message: Text }

fn bad_input(take message: Text) -> Failure { Failure { exit_code: 2, message } }
fn lost_output(take message: Text) -> Failure { Failure { exit_code: 3, message } }

fn read_stage(file: cli.FileOrDash) -> Stage {
  bytes = io.reader_or_stdin(file.path()).read_all() catch e { fail bad_input("{e}") }
  text = bytes.utf8() else fail bad_input("{file.text()}: it isn't UTF-8 text")
  stage_file.parse(text) catch mistake { fail bad_input("{file.text()}: {mistake.message()}") }
}

// These are the cases in which io.save_or_print prints.
fn is_stdout(out: cli.File?) -> Bool { out?.text() is none | some("/dev/stdout" | "/dev/fd/1") }

const streams: List<Text> = [
  "/dev/stdout", "/dev/fd/1", "/proc/self/fd/1", "/dev/stderr", "/dev/fd/2", "/proc/self/fd/2",
]

// A standard stream, or a link to one, is never replaced, even if the shell sent it to a file.
fn is_stream(out: cli.File) -> Bool {
  if streams.has(out.text()) { return true }
  if file_details.metadata(out.path(), false)?.kind != :link { return false }
  streams.has(file_details.link_target(out.path()).utf8_lossy())
}

fn holds_stage(path: Path) -> Bool {
  text = io.read(path).into_text() else return false
  _ = stage_file.parse(text) catch _ { return false }
  true
}

// Fails if --out would destroy anything but an earlier picture, or add a picture to a stage.
fn spare_files(out: cli.File?) {
  file = out else return
  existing = io.stat(file.path()) else return
  if existing.kind is not :file or existing.size == 0 { return }

  if is_stream(file) {
    if holds_stage(file.path()) { fail bad_input("--out would overwrite a stage") }
  } else if io.open(file.path()).read_exact(0, 4) is not some(['<', 's', 'v', 'g']) {
    fail bad_input("--out would overwrite {file.text()}, which isn't a picture")
  }
}

// The cue sheet goes to standard error if the picture needs standard output.
fn write(act: search.Act, opened: Opening?, out: cli.File?) {
  // The file is looked at just before it's replaced, since the search may have taken minutes.
  claim before io.save_or_print(_, _) { last spare_files(out) returned _ }

  // It succeeds only if both the picture and the cue sheet were accepted.
  claim if succeeds {
    (io.save_or_print returned _)
      and ((io.write_stdout returned _) or (Stderr.write returned :done))
  }

  svg = picture.draw(act, opened)
  spare_files(out)
  io.save_or_print(out?.path(), add => add(svg))
  sheet = cues.sheet(act, opened)
  if not is_stdout(out) {
    io.write_stdout(sheet)
  } else if Stderr.write(sheet) is :failed(reason) {
    fail io.Error { path: "standard error", reason }
  }
}

fn run(options: Options) -> u8 {
  // The search gets the stage that was read, and the options that were given.
  claim before search.plan(planned, settings) {
    (any read_stage(_) returned given { identical(given, planned) })
      and settings.seed == options.seed
      and settings.effort == options.effort
  }

  claim before opening_search.plan(_, settings) {
    settings.seed == options.seed and settings.effort == options.effort
  }

  // What's written is the act that the search planned.
  claim before write(written, _, _) {
    any search.plan(_, _) returned found { identical(found, written) }
  }

  // An opening is written just if it's asked for and there's a round, and it leads into that round.
  claim before write(written, written_opening, _) {
    (written_opening is not none) == (options.opening and written.show.fall is none)
      and if written_opening is some(given) { identical(given.show, written.show) }
  }

  // It's the opening that was planned.
  claim before write(_, written_opening, _) {
    if written_opening is some(given) {
      any opening_search.plan(_, _) returned found { identical(found, given) }
    }
  }

  // Her bow is as long as the gap, --bow and --tempo allow, to the frame.
  claim before write(written, _, _) {
    search.bows_up_to(written, options.bow.map(time => frames.within(time.ms())))
      and written.tempo == if written.show.fall is none { options.tempo } else { none }
  }

  // Whatever the tempo, she never bows for longer than --bow by the clock.
  claim before write(written, _, _) {
    if options.bow is some(limit) {
      every stop in written.show.round.stops { stop.bow * 1000 <= limit.ms() * 25 }
    }
  }

  // It exits with 0 just when it has written a loop, and any opening drops no plate.
  claim if succeeds {
    any write(written, written_opening, _) returned _ {
      result == if written.show.fall is none and written_opening?.fall is none { 0 } else { 1 }
    }
  }

  stage = read_stage(options.stage)

  // This is checked again later, but nobody should wait for a search just to be refused.
  spare_files(options.out) catch io.Error(e) { fail lost_output("{e}") }

  bow_limit = options.bow.map(time => frames.within(time.ms()))
  chosen = search.Settings {
    seed: options.seed,
    effort: options.effort,
    bow_limit,
    tempo: options.tempo,
  }

  act = search.plan(stage, chosen)
  is_endless = act.verdict is :endless(_)
  opened: Opening? = if options.opening and is_endless {
    opening_search.plan(act.show, chosen)
  } else {
    none
  }

  write(act, opened, options.out) catch io.Error(e) { fail lost_output("{e}") }
  if is_endless and opened?.fall is none { 0 } else { 1 }
}

fn main() -> u8 {
  options = cli.read<Options>("plates") catch e { return cli.report(e) }
  run(options) catch failure {
    io.report(failure.exit_code, "plates: {system.unquoted_line(failure.message)}")
  }
}
