// These tests run the real main on a simulated machine.
import server/scenarios { CommandResult, run_command }

const two_to_one = "title Two to one\nanchor oak\nrope main: oak > log > horse\n"

fn with_tool(scene: fn()) {
  scenarios.run(main, autostart: false, files: [("in.rig", two_to_one)], scene)
}

test "reads a file or standard input" with scenarios {
  with_tool(() => {
    expect run_command("in.rig").stdout.starts_with("Two to one\nAdvantage 2 : 1\n")
    expect run_command(each("", "-"), input: two_to_one) == run_command("in.rig")
  })
}

test "each failure has its message and exit code" with scenarios {
  with_tool(() => {
    expect run_command("", input: "anchor oak\nblock runner\nrope main: oak > runner > horse")
      == CommandResult {
        exit_code: 1,
        stderr: "pulley: block 'runner' can't balance: it's pulled one way and nothing holds it back\n",
      }

    expect run_command("", input: "\nblock")
      == CommandResult { exit_code: 2, stderr: "pulley: line 2: a name is missing\n" }
    expect run_command("", input: "")
      == CommandResult { exit_code: 2, stderr: "pulley: no rope ends at the horse\n" }
    expect run_command("x")
      == CommandResult { exit_code: 3, stderr: "pulley: \"x\": no such file or folder\n" }
  })
}
