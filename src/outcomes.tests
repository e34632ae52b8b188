// Checks what the real main makes of a file, both as text and as SVG, on a simulated machine.
import server/scenarios { CommandResult, run_command }
import ./main

// `sheet` is the whole text, and has a pull. The SVG has to have each of its lines from there on.
pub fn expect_sheet(file: Str, sheet: Str) {
  scenarios.run(main.main, autostart: false, () => {
    expect run_command("--text", input: file) == CommandResult { stdout: sheet }

    drawn = run_command("", input: file)
    expect (drawn.exit_code, drawn.stderr) == (0, "")
    below = sheet.cut_text("\nOne pull").1 else panic("the sheet has no pull")
    for line in below.replace("'", "&#39;").lines() {
      expect drawn.stdout.contains(">{line.trim()}<")
    }
  })
}

fn expect_failure(file: Str, exit_code: u8, message: Str) {
  scenarios.run(main.main, autostart: false, () => {
    for options in ["--text", ""] {
      expect run_command(options, input: file)
        == CommandResult { exit_code, stderr: "pulley: {message}\n" }
    }
  })
}

pub fn expect_refusal(file: Str, message: Str) { expect_failure(file, 1, message) }

pub fn expect_mistake(file: Str, message: Str) { expect_failure(file, 2, message) }
