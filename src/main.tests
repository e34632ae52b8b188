// These tests run the real main on a simulated machine.
import server/scenarios { CommandResult, read_file, run_command, write_file }

const two_to_one = "title Two to one\nanchor oak\nrope main: oak > log > horse\n"

const would_overwrite = CommandResult {
  exit_code: 2,
  stderr: "pulley: --out would overwrite a rig\n",
}

fn with_tool(scene: fn()) {
  scenarios.run(main, autostart: false, files: [("in.rig", two_to_one)], scene)
}

test "draws the rig in a file or on standard input" with scenarios {
  with_tool(() => {
    drawn = run_command("in.rig")
    expect drawn.exit_code == 0 and drawn.stdout.starts_with("<svg ")
    expect run_command(each("", "-"), input: two_to_one) == drawn
  })
}

test "--text gives the numbers alone" with scenarios {
  with_tool(() => {
    expect run_command("in.rig --text").stdout.starts_with("Two to one\nAdvantage 2 : 1\n")
  })
}

test "--out saves the sheet, and a refusal leaves the old one alone" with scenarios {
  with_tool(() => {
    expect run_command("in.rig -o out.svg") == CommandResult {}
    expect run_command("-o out.svg", input: "block a\nrope main: a > horse").exit_code == 1
    expect read_file("out.svg") == run_command("in.rig").stdout
  })
}

test "--out can't overwrite the rig, however it's read and whatever it's called" with scenarios {
  with_tool(() => {
    source = each("in.rig", "./in.rig", "-", "")
    out = each("in.rig", "./in.rig", "/here/in.rig")
    expect run_command("{source} -o {out} {each("", "--text")}", input: two_to_one)
      == would_overwrite
    expect read_file("in.rig") == two_to_one
  })
}

test "--out can't overwrite another rig" with scenarios {
  luff = """
    title Luff tackle on a stuck log
    anchor big oak
    block runner
    rope choker: log > runner
    rope fall: runner > big oak > runner > horse

    """

  burton = """
    title Spanish burton
    anchor big oak
    block lower block
    block flying block
    rope choker: log > lower block
    rope runner: lower block > big oak > flying block
    rope fall: big oak > lower block > flying block > horse

    """

  with_tool(() => {
    write_file("luff.rig", luff)
    write_file("burton.rig", burton)
    expect run_command("luff.rig -o burton.rig") == would_overwrite
    expect read_file("burton.rig") == burton
    expect run_command("burton.rig --text").stdout.starts_with("Spanish burton\nAdvantage 4 : 1\n")
  })
}

test "--out can't overwrite a rig that doesn't balance with its mended copy" with scenarios {
  mine = "anchor big oak\nblock runner\nrope fall: runner > big oak > runner > horse\n"
  with_tool(() => {
    write_file("mine.rig", mine)
    expect run_command("-o mine.rig", input: "{mine}rope choker: log > runner\n") == would_overwrite
    expect read_file("mine.rig") == mine
  })
}

test "--out replaces any other file, even one of the rig's size" with scenarios {
  with_tool(() => {
    write_file("out.svg", each("", "old", two_to_one.upper_ascii()))
    expect run_command("{each("in.rig", "")} -o out.svg", input: two_to_one) == CommandResult {}
    expect read_file("out.svg") == run_command("in.rig").stdout
  })
}

test "each failure has its message and exit code" with scenarios {
  with_tool(() => {
    expect run_command("", input: "anchor oak\nblock runner\nrope main: oak > runner > horse")
      == CommandResult {
        exit_code: 1,
        stderr: "pulley: block 'runner' can't balance: it's pulled one way and nothing holds it back\n",
      }

    expect run_command("", input: "\nblock")
      == CommandResult { exit_code: 2, stderr: "pulley: line 2: a name is missing\n" }
    expect run_command("", input: "")
      == CommandResult { exit_code: 2, stderr: "pulley: no rope ends at the horse\n" }
    expect run_command("x")
      == CommandResult { exit_code: 3, stderr: "pulley: \"x\": no such file or folder\n" }
  })
}
