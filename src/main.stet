// The command: reads a rig file, solves it, and prints the result.
import cli
import io
import system
import ./refusal
import ./rig_file
import ./solver
import ./summary

// Works out the tensions in a rig.
data Options {
  file: cli.FileOrDash?,  // the rig, or standard input if there's none
}

Options is cli.Cli { file as "FILE" }

fn run(options: Options) {
  rig = rig_file.parse(io.reader_or_stdin(options.file?.path()).read_all())
  io.write_stdout(summary.summarize(solver.solve(rig)))
}

fn report_error(exit_code: u8, message: Str) -> u8 {
  io.report(exit_code, "pulley: {system.unquoted_line(message)}")
}

fn main() -> u8 {
  options = cli.read<Options>("pulley") catch e { return cli.report(e) }
  run(options) catch failure {
    return match failure {
      refusal.Refusal(refused) => report_error(1, refused.message())
      rig_file.Mistake(mistake) => {
        place = if mistake.line is some(line) { "line {line}: " } else { "" }
        report_error(2, "{place}{mistake.message}")
      }
      io.Error(error) => report_error(3, "{error}")
    }
  }

  0
}
