// These tests run the real main on a simulated machine.
import file_details
import random
import server/scenarios {
  CommandResult, main_host, read_file, read_file_bytes, run_command, write_file,
}
import ./outcomes { expect_refusal }
import ./samples { random_routes, rig_text }

const two_to_one = "title Two to one\nanchor oak\nrope main: oak > log > horse\n"

const would_overwrite = CommandResult {
  exit_code: 2,
  stderr: "pulley: --out would overwrite a rig\n",
}

fn with_tool(scene: fn()) {
  scenarios.run(main, autostart: false, files: [("in.rig", two_to_one)], scene)
}

test "draws the rig in a file or on standard input" with scenarios {
  with_tool(() => {
    drawn = run_command("in.rig")
    expect drawn.exit_code == 0 and drawn.stdout.starts_with("<svg ")
    expect run_command(each("", "-"), input: two_to_one) == drawn
  })
}

test "--text gives the numbers alone" with scenarios {
  with_tool(() => {
    expect run_command("in.rig --text").stdout.starts_with("Two to one\nAdvantage 2 : 1\n")
  })
}

test "--out saves the sheet, and a refusal leaves the old one alone" with scenarios {
  with_tool(() => {
    expect run_command("in.rig -o out.svg") == CommandResult {}
    expect run_command("-o out.svg", input: "block a\nrope main: a > horse").exit_code == 1
    expect read_file("out.svg") == run_command("in.rig").stdout
  })
}

test "--out can't overwrite the rig, however it's read and whatever it's called" with scenarios {
  with_tool(() => {
    source = each("in.rig", "./in.rig", "-", "")
    out = each("in.rig", "./in.rig", "/here/in.rig")
    expect run_command("{source} -o {out} {each("", "--text")}", input: two_to_one)
      == would_overwrite
    expect read_file("in.rig") == two_to_one
  })
}

test "--out can't overwrite another rig" with scenarios {
  luff = """
    title Luff tackle on a stuck log
    anchor big oak
    block runner
    rope choker: log > runner
    rope fall: runner > big oak > runner > horse

    """

  burton = """
    title Spanish burton
    anchor big oak
    block lower block
    block flying block
    rope choker: log > lower block
    rope runner: lower block > big oak > flying block
    rope fall: big oak > lower block > flying block > horse

    """

  with_tool(() => {
    write_file("luff.rig", luff)
    write_file("burton.rig", burton)
    expect run_command("luff.rig -o burton.rig") == would_overwrite
    expect read_file("burton.rig") == burton
    expect run_command("burton.rig --text").stdout.starts_with("Spanish burton\nAdvantage 4 : 1\n")
  })
}

test "--out can't overwrite a rig that doesn't balance with its mended copy" with scenarios {
  mine = "anchor big oak\nblock runner\nrope fall: runner > big oak > runner > horse\n"
  with_tool(() => {
    write_file("mine.rig", mine)
    expect run_command("-o mine.rig", input: "{mine}rope choker: log > runner\n") == would_overwrite
    expect read_file("mine.rig") == mine
  })
}

test "--out can't overwrite a rig that's written in capitals" with scenarios {
  with_tool(() => {
    write_file("out.svg", two_to_one.upper_ascii())
    expect run_command("{each("in.rig", "")} -o out.svg", input: two_to_one) == would_overwrite
    expect read_file("out.svg") == two_to_one.upper_ascii()
  })
}

test "a rig at --out is reported after a mistake, and before a refusal" with scenarios {
  with_tool(() => {
    expect run_command("-o in.rig", input: "block").stderr == "pulley: line 1: a name is missing\n"
    expect run_command("-o in.rig", input: "block a\nrope main: a > horse") == would_overwrite
  })
}

test "--out leaves a file that it can't read, since that may be a rig" with scenarios {
  with_tool(() => {
    main_host().run_function(() => file_details.chmod("in.rig", 0o200))
    expect run_command("-o in.rig", input: two_to_one)
      == CommandResult { exit_code: 3, stderr: "pulley: \"in.rig\": access is denied\n" }
    expect read_file("in.rig") == two_to_one
  })
}

test "--out replaces an empty file, even one that it can't read" with scenarios {
  with_tool(() => {
    write_file("out.svg", "")
    main_host().run_function(() => file_details.chmod("out.svg", 0o200))
    expect run_command("in.rig -o out.svg") == CommandResult {}
    expect read_file("out.svg") == run_command("in.rig").stdout
  })
}

test "--out replaces any other file, such as a sheet or a rig with a mistake" with scenarios {
  with_tool(() => {
    earlier = run_command(each("", "--text"), input: "rope chain: log > horse").stdout
    write_file("out.svg", each("", "old", earlier, two_to_one.replace("anchor", "ancher")))
    expect run_command("{each("in.rig", "")} -o out.svg", input: two_to_one) == CommandResult {}
    expect read_file("out.svg") == run_command("in.rig").stdout
  })
}

test "a rig with a mistake isn't kept, and the sheet in its place isn't a rig" with scenarios {
  with_tool(() => {
    chain = "rope chain: log > horse\n"
    write_file("old.rig", "ancher oak\nrope line: log > oak > horse\n")
    expect run_command("-o old.rig", input: chain) == CommandResult {}
    expect read_file("old.rig") == run_command("", input: chain).stdout

    message = "a line begins with title, anchor, block, rope, at, haul or overrun, not '<svg'"
    expect run_command("old.rig")
      == CommandResult { exit_code: 2, stderr: "pulley: line 1: {message}\n" }
  })
}

type Preamble = nothing | byte_order_mark | blank_lines | comments | long_comment | long_title
data Damage { position: u16, new_byte: u8 }

// Makes up a rig, which may not balance. Damage usually puts a mistake in it.
fn made_up_file(seed: u64, preamble: Preamble, damage: Damage?) -> List<u8> {
  var rng = random.new(seed)
  length = rng.below(10_000)
  above = match preamble {
    :nothing => ""
    :byte_order_mark => "\u{feff}"
    :blank_lines => "\u{a0}\r\n".repeat(length)
    :comments => "# Chêne\n".repeat(length)
    :long_comment => "#{"\u{0}木".repeat(length)}\n"
    :long_title => "TITLE a{"木".repeat(length)}\n"
  }

  block_count = rng.below(4)
  var bytes = concat([above, rig_text(random_routes(edit rng, block_count))])
  if damage is some(Damage { position, new_byte }) {
    bytes[bytes.size - 1 - position % bytes.size] = new_byte
  }

  bytes
}

fn reads_as_rig(bytes: [u8]) -> Bool {
  _ = rig_file.parse(bytes) catch _ { return false }
  true
}

type Reach = by_name | by_symbolic_link | by_hard_link

test "--out keeps a file just if it reads as a rig, however it's reached" (
  seed: u64,
  preamble: Preamble,
  damage: Damage?,
  reach: Reach,
  is_text: Bool,
) with scenarios {
  contents = made_up_file(seed, preamble, damage)
  with_tool(() => {
    write_file("old", contents)
    main_host().run_function(() => match reach {
      :by_name => {}
      :by_symbolic_link => file_details.make_symlink("old", "link")
      :by_hard_link => file_details.make_hard_link("old", "link")
    })

    out = if reach == :by_name { "old" } else { "link" }
    command = if is_text { "in.rig --text" } else { "in.rig" }
    saved = run_command("{command} -o {out}")
    if reads_as_rig(contents) {
      expect saved == would_overwrite
      expect read_file_bytes("old") == contents
    } else {
      expect saved == CommandResult {}
      expect read_file(if reach == :by_hard_link { "link" } else { "old" })
        == run_command(command).stdout
    }
  })
}

test "a rig with no single balance is refused, with the block or the rope at fault" with scenarios {
  (file, message) = each(
    (
      "block ring\nrope first chain: log > ring\nrope second chain: log > ring\n"
        + "rope trace: ring > horse\n",
      "block 'ring' has no single balance: nothing sets how much rope 'second chain' carries",
    ),
    (
      "anchor oak\nanchor elm\nrope line: log > oak > elm > horse\n",
      "rope 'line' can't run from 'oak' to 'elm': turning back at each wheel, it would reach 'elm' "
        + "from the wrong side",
    ),
  )
  expect_refusal(file, message)
}

test "each failure has its message and exit code" with scenarios {
  with_tool(() => {
    expect run_command("", input: "anchor oak\nblock runner\nrope main: oak > runner > horse")
      == CommandResult {
        exit_code: 1,
        stderr: "pulley: block 'runner' can't balance: it's pulled one way and nothing holds it back\n",
      }

    expect run_command("", input: "\nblock")
      == CommandResult { exit_code: 2, stderr: "pulley: line 2: a name is missing\n" }
    expect run_command("", input: "")
      == CommandResult { exit_code: 2, stderr: "pulley: no rope ends at the horse\n" }
    expect run_command("x")
      == CommandResult { exit_code: 3, stderr: "pulley: \"x\": no such file or folder\n" }
  })
}
