// The command: reads a rig file, solves it, and prints or saves its sheet.
import cli
import io
import system
import ./arrange
import ./out_file
import ./pull { Pull }
import ./refusal
import ./rig_file
import ./sheet
import ./solver
import ./summary

// Draws a rope and pulley system as an SVG sheet, with its tensions, loads and advantage.
data Options {
  file: cli.FileOrDash?,  // the rig, or standard input if there's none
  out: cli.File?,         // save the result here in place of printing it
  text: Bool,             // give the numbers as plain text, with no picture
}

Options is cli.Cli { file as "FILE", out as "-o --out" }

// The only way out for a sheet, so every one has the notice, and none is saved over a rig.
fn write_sheet(output: Path?, text: Str) {
  proved require text.contains("This sheet assumes parallel ropes and no friction.")
  proved require text.contains("It gives no safe working load.")
  claim never uses files except [files.read, out_file.save_or_print]

  out_file.save_or_print(output, text)
}

claim never uses files except [files.read, write_sheet]
claim never uses Stdout except [cli.read, cli.report, write_sheet]

fn run(options: Options) {
  rig = rig_file.parse(io.reader_or_stdin(options.file?.path()).read_all())
  output = options.out?.path()

  // This comes ahead of any refusal of the rig. Solving can take a while, so saving asks again.
  out_file.refuse_if_rig(output)

  balanced = solver.solve(rig)
  one_pull = Pull.of(balanced)
  result = if options.text {
    summary.summarize(balanced, one_pull)
  } else {
    sheet.draw_sheet(balanced, arrange.arrange(balanced.proposal), one_pull)
  }

  write_sheet(output, result)
}

fn report_error(exit_code: u8, message: Str) -> u8 {
  io.report(exit_code, "pulley: {system.unquoted_line(message)}")
}

fn main() -> u8 {
  options = cli.read<Options>("pulley") catch e { return cli.report(e) }
  run(options) catch failure {
    return match failure {
      refusal.Refusal(refused) => report_error(1, refused.message())
      rig_file.Mistake(mistake) => {
        place = if mistake.line is some(line) { "line {line}: " } else { "" }
        report_error(2, "{place}{mistake.message}")
      }
      out_file.OutputIsRig(_) => report_error(2, "--out would overwrite a rig")
      io.Error(error) => report_error(3, "{error}")
    }
  }

  0
}
