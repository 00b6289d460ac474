// The rule for --out: saving the picture never destroys anything but an earlier picture.
import cli
import file_details
import io
import ./stage_file

pub type Refusal { pub readonly message: Text }

// io.save_or_print takes just these names to mean printing, as it does no name at all.
const printed_names: List<Text> = ["/dev/stdout", "/dev/fd/1"]

// It opens the rest as files, but like the first two they're only added to, and never replaced.
const stream_names: List<Text> =
  printed_names + ["/proc/self/fd/1", "/dev/stderr", "/dev/fd/2", "/proc/self/fd/2"]

// Whether the picture is printed, so that standard output isn't free for anything else.
pub fn is_printed(out: cli.File?) -> Bool {
  file = out else return true
  printed_names.has(file.text())
}

// Whether this names a standard stream, or is a direct link to one.
fn is_stream(file: cli.File) -> Bool {
  if stream_names.has(file.text()) { return true }
  if file_details.metadata(file.path(), false)?.kind != :link { return false }
  stream_names.has(file_details.link_target(file.path()).utf8_lossy())
}

fn holds_stage(path: Path) -> Bool {
  text = io.read(path).into_text() else return false
  _ = stage_file.parse(text) catch _ { return false }
  true
}

fn holds_picture(path: Path) -> Bool {
  io.open(path).read_exact(0, 4) is some(['<', 's', 'v', 'g'])
}

// Fails with a Refusal if saving the picture to `out` would spoil what's there.
pub fn check(out: cli.File?) {
  file = out else return
  existing = io.stat(file.path()) else return

  // A pipe, a device or an empty file has nothing to lose.
  if existing.kind is not :file or existing.size == 0 { return }

  if is_stream(file) {
    // The shell sent the stream to this file, which may well be a log, and adding to it destroys
    // nothing. But a stage with a picture on its end could no longer be read.
    if holds_stage(file.path()) { fail Refusal { message: "--out would overwrite a stage" } }
  } else if not holds_picture(file.path()) {
    fail Refusal { message: "--out would overwrite {file.text()}, which isn't a picture" }
  }
}
