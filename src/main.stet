// The command: reads a rig file, solves it, and prints or saves its sheet.
import cli
import io
import system
import ./arrange
import ./pull { Pull }
import ./refusal
import ./rig_file
import ./sheet
import ./solver
import ./summary

// Draws a rope and pulley system as an SVG sheet, with its tensions, loads and advantage.
data Options {
  file: cli.FileOrDash?,  // the rig, or standard input if there's none
  out: cli.File?,         // save the result here in place of printing it
  text: Bool,             // give the numbers as plain text, with no picture
}

Options is cli.Cli { file as "FILE", out as "-o --out" }

type OutputIsInput {}

// Whatever is printed or saved, as a picture or as text, has the notice.
fn write_sheet(output: Path?, text: Str) {
  proved require text.contains("This sheet assumes parallel ropes and no friction.")
  proved require text.contains("It gives no safe working load.")

  io.save_or_print(output, add => add(text))
}

claim never uses files except [files.read, write_sheet]
claim never uses Stdout except [cli.read, cli.report, write_sheet]

// This goes by what the file holds, since a rig on standard input has no name to compare.
fn holds_rig(path: Path, rig_bytes: [u8]) -> Bool {
  stat = io.stat(path) else return false
  stat.kind == :file and stat.size == rig_bytes.size and io.read(path) == rig_bytes
}

fn run(options: Options) {
  rig_bytes = io.reader_or_stdin(options.file?.path()).read_all()
  rig = rig_file.parse(rig_bytes)
  output = options.out?.path()
  if output is some(path) and holds_rig(path, rig_bytes) { fail OutputIsInput {} }

  balanced = solver.solve(rig)
  one_pull = Pull.of(balanced)
  result = if options.text {
    summary.summarize(balanced, one_pull)
  } else {
    sheet.draw_sheet(balanced, arrange.arrange(balanced.proposal), one_pull)
  }

  write_sheet(output, result)
}

fn report_error(exit_code: u8, message: Str) -> u8 {
  io.report(exit_code, "pulley: {system.unquoted_line(message)}")
}

fn main() -> u8 {
  options = cli.read<Options>("pulley") catch e { return cli.report(e) }
  run(options) catch failure {
    return match failure {
      refusal.Refusal(refused) => report_error(1, refused.message())
      rig_file.Mistake(mistake) => {
        place = if mistake.line is some(line) { "line {line}: " } else { "" }
        report_error(2, "{place}{mistake.message}")
      }
      OutputIsInput(_) => report_error(2, "--out would overwrite the rig")
      io.Error(error) => report_error(3, "{error}")
    }
  }

  0
}
