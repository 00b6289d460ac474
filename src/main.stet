// The command: reads a stage, plans the act, and writes its picture and its cue sheet.
import cli
import io
import system
import ./cues
import ./frames
import ./opening { Opening }
import ./opening_search
import ./out_file
import ./picture
import ./search
import ./stage { Stage }
import ./stage_file
import ./tempo { Tempo }

// Finds a repeating route that keeps every plate spinning, and animates it as an SVG.
data Options {
  stage: cli.FileOrDash,      // the layout of the stage, or - for standard input
  out: cli.File?,             // save the picture here, and print the cue sheet in its place
  bow: BowTime?,              // bow for at most this long, as in 2.5s, and not for the whole gap
  tempo: Tempo?,              // shorten the bow so that a lap is whole beats, at N beats a minute
  opening: Bool,              // also plan how to start the act from bare poles
  seed: Int = 1,              // another seed may find another route
  effort: search.Effort = 1,  // search this many times longer
}

type BowTime = Duration where 0s <= it <= 1h, "must be from 0s to 1h"

Options is cli.Cli { stage as "STAGE", out as "-o --out" }

type BadStage { message: Text }

fn read_stage(file: cli.FileOrDash) -> Stage {
  bytes = io.reader_or_stdin(file.path()).read_all() catch e { fail BadStage { message: "{e}" } }
  text = bytes.utf8() else fail BadStage { message: "{file.text()}: it isn't UTF-8 text" }
  stage_file.parse(text) catch mistake {
    fail BadStage { message: "{file.text()}: {mistake.message()}" }
  }
}

// The cue sheet goes to standard error if the picture needs standard output.
fn write(act: search.Act, opened: Opening?, out: cli.File?) {
  // The file is looked at just before it's replaced, since the search may have taken minutes.
  claim before io.save_or_print(_, _) { last out_file.check(out) returned _ }

  // It succeeds only if both the picture and the cue sheet were accepted.
  claim if succeeds {
    (io.save_or_print returned _)
      and ((io.write_stdout returned _) or (Stderr.write returned :done))
  }

  svg = picture.draw(act, opened)
  out_file.check(out)
  io.save_or_print(out?.path(), add => add(svg))
  sheet = cues.sheet(act, opened)
  if not out_file.is_printed(out) {
    io.write_stdout(sheet)
  } else if Stderr.write(sheet) is :failed(reason) {
    fail io.Error { path: "standard error", reason }
  }
}

fn run(options: Options) -> u8 {
  // The search gets the stage that was read, and the options that were given.
  claim before search.plan(planned, settings) {
    (any read_stage(_) returned given { identical(given, planned) })
      and settings.seed == options.seed
      and settings.effort == options.effort
  }

  claim before opening_search.plan(_, settings) {
    settings.seed == options.seed and settings.effort == options.effort
  }

  // What's written is the act that the search planned.
  claim before write(written, _, _) {
    any search.plan(_, _) returned found { identical(found, written) }
  }

  // An opening is written just if it's asked for and there's a round, and it leads into that round.
  claim before write(written, written_opening, _) {
    (written_opening is not none) == (options.opening and written.show.fall is none)
      and if written_opening is some(given) { identical(given.show, written.show) }
  }

  // It's the opening that was planned.
  claim before write(_, written_opening, _) {
    if written_opening is some(given) {
      any opening_search.plan(_, _) returned found { identical(found, given) }
    }
  }

  // Her bow is as long as the gap, --bow and --tempo allow, to the frame.
  claim before write(written, _, _) {
    search.bows_up_to(written, options.bow.map(time => frames.within(time.ms())))
      and written.tempo == if written.show.fall is none { options.tempo } else { none }
  }

  // Whatever the tempo, she never bows for longer than --bow by the clock.
  claim before write(written, _, _) {
    if options.bow is some(limit) {
      every stop in written.show.round.stops { stop.bow * 1000 <= limit.ms() * 25 }
    }
  }

  // It exits with 0 just when it has written a loop, and any opening drops no plate.
  claim if succeeds {
    any write(written, written_opening, _) returned _ {
      result == if written.show.fall is none and written_opening?.fall is none { 0 } else { 1 }
    }
  }

  stage = read_stage(options.stage)

  // This is checked again later, but nobody should wait for a search just to be refused.
  out_file.check(options.out)

  bow_limit = options.bow.map(time => frames.within(time.ms()))
  chosen = search.Settings {
    seed: options.seed,
    effort: options.effort,
    bow_limit,
    tempo: options.tempo,
  }

  act = search.plan(stage, chosen)
  is_endless = act.verdict is :endless(_)
  opened: Opening? = if options.opening and is_endless {
    opening_search.plan(act.show, chosen)
  } else {
    none
  }

  write(act, opened, options.out)
  if is_endless and opened?.fall is none { 0 } else { 1 }
}

fn report(exit_code: u8, message: Str) -> u8 {
  io.report(exit_code, "plates: {system.unquoted_line(message)}")
}

fn main() -> u8 {
  options = cli.read<Options>("plates") catch e { return cli.report(e) }
  run(options) catch e {
    match e {
      BadStage(bad) => report(2, bad.message)
      out_file.Refusal(refusal) => report(2, refusal.message)
      // A stage that can't be read is a BadStage, so this is lost output.
      io.Error(lost) => report(3, "{lost}")
    }
  }
}
