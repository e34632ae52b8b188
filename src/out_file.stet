// The guard on `--out`: saving never replaces a file that reads as a rig.
import io
import ./rig_file { Mistake }

pub data OutputIsRig {}

// How much of a file is looked at before all of it is read.
const head_size = 4096

// Whether the file has no mistake in it. Its rig needn't balance.
fn is_rig(bytes: [u8]) -> Bool {
  _ = rig_file.parse(bytes) catch Mistake(_) { return false }
  true
}

// Returns false only if a file that begins with these bytes has a mistake, however it goes on.
fn may_begin_rig(head: [u8]) -> Bool {
  var lines = rig_file.lines_in(head.trim_partial_char()) catch Mistake(_) { return false }

  // The head may end partway through its last line, so only the start of that one is judged.
  cut_short = lines.pop() else return true
  rig_file.check_lines(lines) catch Mistake(_) { return false }
  rig_file.may_begin_line(cut_short)
}

// Fails if the file can't be read, since it may then be a rig.
fn holds_rig(path: Path) -> Bool {
  stat = io.stat(path) else return false

  // Pipes and devices aren't read, since that could wait forever, or take someone else's input.
  if stat.kind != :file { return false }

  // An empty file is no rig. It isn't opened, so that it's replaced even if it can't be read.
  if stat.size == 0 { return false }

  // The file may be too large for memory, and its first bytes usually show that it's no rig.
  file = io.open(path)
  if file.read_exact(0, head_size) is some(head) and not may_begin_rig(head) { return false }
  is_rig(file.read_all())
}

pub fn refuse_if_rig(output: Path?) {
  if output is some(path) and holds_rig(path) { fail OutputIsRig {} }
}

// Saves the text in `output`, or prints it if that's none.
pub fn save_or_print(output: Path?, text: Str) {
  // A file is only replaced once it has been looked at, and found not to be a rig.
  claim before io.save_or_print(out, _) {
    if out is some(path) { last holds_rig(path) returned false }
  }

  claim never uses files except [files.read, io.save_or_print]

  refuse_if_rig(output)
  io.save_or_print(output, add => add(text))
}
