// Which files --out replaces, and which it spares.
import server/scenarios { CommandResult, read_file, read_file_bytes, run_command, write_file }
import ./tool { duo, refusal, with_tool }

fn would_overwrite(name: Str) -> CommandResult {
  refusal("--out would overwrite {name}, which isn't a picture")
}

test "never overwrites the stage, and says when the picture can't be saved" with scenarios {
  with_tool(() => {
    expect run_command("duo --out ./duo") == would_overwrite("./duo")
    expect read_file("duo") == duo

    lost = run_command("duo -o nowhere/duo.svg")
    expect lost.exit_code == 3 and lost.stdout == ""
  })
}

test "never overwrites a stage that comes in through a pipe" with scenarios {
  with_tool(() => {
    expect run_command("- -o duo", input: duo).exit_code == 2
    expect read_file("duo") == duo
  })
}

// Returns how a file might begin. Only the first two can be an earlier picture, or nothing at all.
fn beginnings() -> List<Text> {
  pictures: List<Text> = ["", "<svg"]
  near_misses: List<Text> = ["<sv", "<SVG", " <svg", "\n", "\u{feff}<svg", "<?xml?><svg", "\u{0}"]
  stages: List<Text> = [duo, "\u{feff}# Last year's\r\nplate Solo at 0 0 lasts 4 spin 1\r\nspeed 1"]
  pictures + near_misses + stages
}

// A stage that comes in through a pipe can't be known by its name.
test "--out replaces an earlier picture or an empty file, and touches no other" (
  rest: List<u8>,
  is_piped: Bool,
) with scenarios {
  set_time_limit(120s)
  solo = "speed 1\nplate Solo at 0 0 lasts 0.04 spin 0.04"
  (source, input) = if is_piped { ("-", solo) } else { ("solo", "") }
  with_tool(() => {
    write_file("solo", solo)
    for beginning in beginnings() {
      before = concat([beginning, rest])
      write_file("kept", before)
      result = run_command("{source} -o kept", input: input)
      if before is [] | ['<', 's', 'v', 'g', ..] {
        expect result.exit_code == 0 and read_file("kept")?.starts_with("<svg xmlns") == true
      } else {
        expect result == would_overwrite("kept") and read_file_bytes("kept") == before
      }
    }
  })
}

test "--out spares a stage that has a mistake, and notes that mention a picture" with scenarios {
  (name, before) = each(
    ("b.stage", duo.replace("lasts 6 spin 0.4", "lasts 6s spin 0.4")),
    ("notes.svg", "Ask the band for 120.\n<svg/>\n"),
  )
  with_tool(() => {
    write_file(name, before)
    expect run_command("- -o {name}", input: duo) == would_overwrite(name)
    expect read_file(name) == before
  })
}

test "--out replaces an earlier picture with the fitted lap's" with scenarios {
  with_tool(() => {
    write_file("a.svg", "<svg xmlns=\"http://www.w3.org/2000/svg\"></svg>\n")
    expect run_command("- -o a.svg --tempo 120", input: duo).exit_code == 0
    expect read_file("a.svg") == run_command("- --tempo 120", input: duo).stdout
  })
}
