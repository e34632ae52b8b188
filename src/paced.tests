// Whole sheets and refusals for rigs with distances, from the real main on a simulated machine.
import server/scenarios { CommandResult, run_command }
import ./main

fn expect_result(rig: Str, expected: CommandResult) {
  scenarios.run(main.main, autostart: false, () => {
    expect run_command("--text", input: rig) == expected

    drawn = run_command("", input: rig)
    expect (drawn.exit_code, drawn.stderr) == (expected.exit_code, expected.stderr)
    if expected.stdout.cut_text("\nOne pull").1 is some(below) {
      for line in below.replace("'", "&#39;").lines() {
        expect drawn.stdout.contains(">{line.trim()}<")
      }
    } else {
      expect drawn.stdout == ""
    }
  })
}

test "a pull that falls short of its haul" with scenarios {
  rig = """
    title Tackle on tackle

    anchor big oak
    anchor hemlock
    anchor old pine: behind
    block first runner
    block second runner

    rope choker: log > first runner
    rope main: big oak > first runner > second runner
    rope fall: second runner > hemlock > second runner > hemlock > old pine > horse
    at first runner: 1.5
    at second runner: 4
    at hemlock: 15.5
    at big oak: 25
    at old pine: -3
    at horse: 5
    haul 8
    """

  sheet = """
    Tackle on tackle
    Advantage 6 : 1
    For each meter the log moves, the horse walks 6 m the same way.

    Tension in each rope
      choker: 6 P
      main: 3 P
      fall: 1 P

    Load on each anchor
      big oak: 3 P
      hemlock: 4 P
      old pine: 2 P

    Balance at each moving block
      first runner: 6 P (choker) behind = 2 × 3 P (main) ahead
      second runner: 3 P (main) behind = 3 × 1 P (fall) ahead

    One pull
      log: 5.7 m ahead
      first runner: 5.7 m ahead
      second runner: 11.5 m ahead
      horse: 34.5 m ahead
      The pull ends when second runner meets hemlock.
      The log is still 2.3 m short.

    Length of each rope, without knots or turns
      choker: 1.5 m
      main: 26.0 m
      fall: 61.0 m

    P is the horse's pull.
    This sheet assumes parallel ropes and no friction. It gives no safe working load.

    """

  expect_result(rig, CommandResult { stdout: sheet })
}

test "a pull with no haul, in which a block and the horse go back" with scenarios {
  rig = """
    title Spanish burton

    anchor big oak
    block lower block
    block flying block

    rope choker: log > lower block
    rope runner: lower block > big oak > flying block
    rope fall: big oak > lower block > flying block > horse
    at lower block: 1
    at flying block: 18
    at big oak: 20
    at horse: 12
    """

  sheet = """
    Spanish burton
    Advantage 4 : 1
    For each meter the log moves, the horse walks 4 m the opposite way.

    Tension in each rope
      choker: 4 P
      runner: 2 P
      fall: 1 P

    Load on each anchor
      big oak: 5 P

    Balance at each moving block
      lower block: 4 P (choker) behind = 2 P (runner) + 2 × 1 P (fall) ahead
      flying block: 2 × 1 P (fall) behind = 2 P (runner) ahead

    One pull
      log: 8.5 m ahead
      lower block: 8.5 m ahead
      flying block: 8.5 m back
      horse: 34.0 m back
      The pull ends when lower block meets flying block.

    Length of each rope, without knots or turns
      choker: 1.0 m
      runner: 21.0 m
      fall: 42.0 m

    P is the horse's pull.
    This sheet assumes parallel ropes and no friction. It gives no safe working load.

    """

  expect_result(rig, CommandResult { stdout: sheet })
}

test "a haul that's made just as the blocks meet" with scenarios {
  rig = """
    title Luff tackle on a stuck log

    anchor big oak
    block runner

    rope choker: log > runner
    rope fall: runner > big oak > runner > horse
    haul 18
    at runner: 2
    at big oak: 20
    at horse: 6
    """

  sheet = """
    Luff tackle on a stuck log
    Advantage 3 : 1
    For each meter the log moves, the horse walks 3 m the same way.

    Tension in each rope
      choker: 3 P
      fall: 1 P

    Load on each anchor
      big oak: 2 P

    Balance at each moving block
      runner: 3 P (choker) behind = 3 × 1 P (fall) ahead

    One pull
      log: 18.0 m ahead
      runner: 18.0 m ahead
      horse: 54.0 m ahead
      The log makes its haul in one pull.

    Length of each rope, without knots or turns
      choker: 2.0 m
      fall: 40.0 m

    P is the horse's pull.
    This sheet assumes parallel ropes and no friction. It gives no safe working load.

    """

  expect_result(rig, CommandResult { stdout: sheet })
}

test "a block that stands still, and two pairs that meet at once" with scenarios {
  rig = """
    anchor oak
    anchor elm
    block lead
    block runner
    rope choker: log > runner
    rope strap: lead > oak
    rope fall: elm > runner > lead > horse
    at oak: 16
    at elm: 15
    at lead: 15
    at runner: 0.5
    at horse: 10
    """

  sheet = """
    Pulley rigging
    Advantage 2 : 1
    For each meter the log moves, the horse walks 2 m the opposite way.

    Tension in each rope
      choker: 2 P
      strap: 2 P
      fall: 1 P

    Load on each anchor
      oak: 2 P
      elm: 1 P

    Balance at each moving block
      runner: 2 P (choker) behind = 2 × 1 P (fall) ahead
      lead: 2 × 1 P (fall) behind = 2 P (strap) ahead

    One pull
      log: 14.5 m ahead
      lead: stands still
      runner: 14.5 m ahead
      horse: 29.0 m back
      The pull ends when runner meets elm.
      The pull ends when runner meets lead.

    Length of each rope, without knots or turns
      choker: 0.5 m
      strap: 1.0 m
      fall: 34.0 m

    P is the horse's pull.
    This sheet assumes parallel ropes and no friction. It gives no safe working load.

    """

  expect_result(rig, CommandResult { stdout: sheet })
}

test "a pull that nothing ends" with scenarios {
  rig = """
    rope chain: log > horse
    at horse: 3.5
    """

  sheet = """
    Pulley rigging
    Advantage 1 : 1
    For each meter the log moves, the horse walks 1 m the same way.

    Tension in each rope
      chain: 1 P

    One pull
      Nothing in the rig ends the pull.

    Length of each rope, without knots or turns
      chain: 3.5 m

    P is the horse's pull.
    This sheet assumes parallel ropes and no friction. It gives no safe working load.

    """

  expect_result(rig, CommandResult { stdout: sheet })
}

test "an overrun takes the log past its mark" with scenarios {
  rig = """
    title Luff tackle on a stuck log
    anchor big oak
    block runner
    rope choker: log > runner
    rope fall: runner > big oak > runner > horse
    at runner: 2
    at big oak: 20
    at horse: 6
    haul 10
    overrun 1.5
    """

  sheet = """
    Luff tackle on a stuck log
    Advantage 3 : 1
    For each meter the log moves, the horse walks 3 m the same way.

    Tension in each rope
      choker: 3 P
      fall: 1 P

    Load on each anchor
      big oak: 2 P

    Balance at each moving block
      runner: 3 P (choker) behind = 3 × 1 P (fall) ahead

    One pull
      log: 10.5 m ahead
      runner: 10.5 m ahead
      horse: 31.5 m ahead
      The log makes its haul in one pull.
      The overrun takes the log 0.5 m past its mark.

    Length of each rope, without knots or turns
      choker: 2.0 m
      fall: 40.0 m

    P is the horse's pull.
    This sheet assumes parallel ropes and no friction. It gives no safe working load.

    """

  expect_result(rig, CommandResult { stdout: sheet })
}

test "an overrun goes the way that the horse was going" with scenarios {
  rig = """
    title Spanish burton
    anchor big oak
    block lower block
    block flying block
    rope choker: log > lower block
    rope runner: lower block > big oak > flying block
    rope fall: big oak > lower block > flying block > horse
    at lower block: 1
    at flying block: 18
    at big oak: 20
    at horse: 12
    haul 3
    overrun 1.1
    """

  sheet = """
    Spanish burton
    Advantage 4 : 1
    For each meter the log moves, the horse walks 4 m the opposite way.

    Tension in each rope
      choker: 4 P
      runner: 2 P
      fall: 1 P

    Load on each anchor
      big oak: 5 P

    Balance at each moving block
      lower block: 4 P (choker) behind = 2 P (runner) + 2 × 1 P (fall) ahead
      flying block: 2 × 1 P (fall) behind = 2 P (runner) ahead

    One pull
      log: 3.2 m ahead
      lower block: 3.2 m ahead
      flying block: 3.2 m back
      horse: 13.1 m back
      The log makes its haul in one pull.
      The overrun takes the log 0.2 m past its mark.

    Length of each rope, without knots or turns
      choker: 1.0 m
      runner: 21.0 m
      fall: 42.0 m

    P is the horse's pull.
    This sheet assumes parallel ropes and no friction. It gives no safe working load.

    """

  expect_result(rig, CommandResult { stdout: sheet })
}

test "an overrun's figures are exact until they're rounded down" with scenarios {
  rig = """
    title Tackle on tackle
    anchor big oak
    anchor beech
    block runner
    block second runner
    rope choker: log > runner
    rope main fall: runner > big oak > runner > second runner
    rope hauling fall: beech > second runner > horse
    at runner: 1.5
    at second runner: 4
    at big oak: 20
    at beech: 22
    at horse: 7
    haul 4
    overrun 0.5
    """

  sheet = """
    Tackle on tackle
    Advantage 6 : 1
    For each meter the log moves, the horse walks 6 m the same way.

    Tension in each rope
      choker: 6 P
      main fall: 2 P
      hauling fall: 1 P

    Load on each anchor
      big oak: 4 P
      beech: 1 P

    Balance at each moving block
      runner: 6 P (choker) behind = 3 × 2 P (main fall) ahead
      second runner: 2 P (main fall) behind = 2 × 1 P (hauling fall) ahead

    One pull
      log: 4.0 m ahead
      runner: 4.0 m ahead
      second runner: 12.2 m ahead
      horse: 24.5 m ahead
      The log makes its haul in one pull.
      The overrun takes the log 0.0 m past its mark.

    Length of each rope, without knots or turns
      choker: 1.5 m
      main fall: 39.5 m
      hauling fall: 21.0 m

    P is the horse's pull.
    This sheet assumes parallel ropes and no friction. It gives no safe working load.

    """

  expect_result(rig, CommandResult { stdout: sheet })
}

test "an overrun may come first, and needs no blocks" with scenarios {
  rig = """
    overrun 2
    rope chain: log > horse
    at horse: 3.5
    haul 25
    """

  sheet = """
    Pulley rigging
    Advantage 1 : 1
    For each meter the log moves, the horse walks 1 m the same way.

    Tension in each rope
      chain: 1 P

    One pull
      log: 27.0 m ahead
      horse: 27.0 m ahead
      The log makes its haul in one pull.
      The overrun takes the log 2.0 m past its mark.

    Length of each rope, without knots or turns
      chain: 3.5 m

    P is the horse's pull.
    This sheet assumes parallel ropes and no friction. It gives no safe working load.

    """

  expect_result(rig, CommandResult { stdout: sheet })
}

test "a pull that falls short has no overrun" with scenarios {
  rig = """
    title Luff tackle on a stuck log
    anchor big oak
    block runner
    rope choker: log > runner
    rope fall: runner > big oak > runner > horse
    at runner: 2
    at big oak: 20
    at horse: 6
    haul 21
    overrun 1.5
    """

  sheet = """
    Luff tackle on a stuck log
    Advantage 3 : 1
    For each meter the log moves, the horse walks 3 m the same way.

    Tension in each rope
      choker: 3 P
      fall: 1 P

    Load on each anchor
      big oak: 2 P

    Balance at each moving block
      runner: 3 P (choker) behind = 3 × 1 P (fall) ahead

    One pull
      log: 18.0 m ahead
      runner: 18.0 m ahead
      horse: 54.0 m ahead
      The pull ends when runner meets big oak.
      The log is still 3.0 m short.

    Length of each rope, without knots or turns
      choker: 2.0 m
      fall: 40.0 m

    P is the horse's pull.
    This sheet assumes parallel ropes and no friction. It gives no safe working load.

    """

  expect_result(rig, CommandResult { stdout: sheet })
}

test "an overrun can't take a block through its anchor" with scenarios {
  rig = """
    title Luff tackle on a stuck log
    anchor big oak
    block runner
    rope choker: log > runner
    rope fall: runner > big oak > runner > horse
    at runner: 2
    at big oak: 20
    at horse: 6
    haul 17.8
    overrun 1.5
    """

  sheet = """
    Luff tackle on a stuck log
    Advantage 3 : 1
    For each meter the log moves, the horse walks 3 m the same way.

    Tension in each rope
      choker: 3 P
      fall: 1 P

    Load on each anchor
      big oak: 2 P

    Balance at each moving block
      runner: 3 P (choker) behind = 3 × 1 P (fall) ahead

    One pull
      log: 18.0 m ahead
      runner: 18.0 m ahead
      horse: 54.0 m ahead
      The log makes its haul in one pull.
      The overrun takes the log 0.2 m past its mark.
      The pull ends when runner meets big oak.
      The rig runs out while the horse still has 0.9 m to walk.

    Length of each rope, without knots or turns
      choker: 2.0 m
      fall: 40.0 m

    P is the horse's pull.
    This sheet assumes parallel ropes and no friction. It gives no safe working load.

    """

  expect_result(rig, CommandResult { stdout: sheet })
}

test "a rig with no room for any of the overrun says that all of it is left" with scenarios {
  rig = """
    title Luff tackle on a stuck log
    anchor big oak
    block runner
    rope choker: log > runner
    rope fall: runner > big oak > runner > horse
    at runner: 2
    at big oak: 20
    at horse: 6
    haul 18
    overrun 1.5
    """

  sheet = """
    Luff tackle on a stuck log
    Advantage 3 : 1
    For each meter the log moves, the horse walks 3 m the same way.

    Tension in each rope
      choker: 3 P
      fall: 1 P

    Load on each anchor
      big oak: 2 P

    Balance at each moving block
      runner: 3 P (choker) behind = 3 × 1 P (fall) ahead

    One pull
      log: 18.0 m ahead
      runner: 18.0 m ahead
      horse: 54.0 m ahead
      The log makes its haul in one pull.
      The overrun takes the log 0.0 m past its mark.
      The pull ends when runner meets big oak.
      The rig runs out while the horse still has 1.5 m to walk.

    Length of each rope, without knots or turns
      choker: 2.0 m
      fall: 40.0 m

    P is the horse's pull.
    This sheet assumes parallel ropes and no friction. It gives no safe working load.

    """

  expect_result(rig, CommandResult { stdout: sheet })
}

test "what's left of an overrun is exact until it's rounded up" with scenarios {
  rig = """
    title Double burton
    anchor big oak
    block lower block
    block flying block
    rope choker: log > lower block
    rope runner: lower block > big oak > flying block
    rope fall: lower block > big oak > lower block > flying block > horse
    at lower block: 1
    at flying block: 18.1
    at big oak: 20
    at horse: 12
    haul 8.4
    overrun 1.5
    """

  sheet = """
    Double burton
    Advantage 5 : 1
    For each meter the log moves, the horse walks 5 m the opposite way.

    Tension in each rope
      choker: 5 P
      runner: 2 P
      fall: 1 P

    Load on each anchor
      big oak: 6 P

    Balance at each moving block
      lower block: 5 P (choker) behind = 2 P (runner) + 3 × 1 P (fall) ahead
      flying block: 2 × 1 P (fall) behind = 2 P (runner) ahead

    One pull
      log: 8.5 m ahead
      lower block: 8.5 m ahead
      flying block: 8.5 m back
      horse: 42.7 m back
      The log makes its haul in one pull.
      The overrun takes the log 0.1 m past its mark.
      The pull ends when lower block meets flying block.
      The rig runs out while the horse still has 0.8 m to walk.

    Length of each rope, without knots or turns
      choker: 1.0 m
      runner: 20.9 m
      fall: 61.2 m

    P is the horse's pull.
    This sheet assumes parallel ropes and no friction. It gives no safe working load.

    """

  expect_result(rig, CommandResult { stdout: sheet })
}

test "a strand that starts the wrong way round is refused" with scenarios {
  rig = """
    title Luff tackle on a stuck log

    anchor big oak
    block runner

    rope choker: log > runner
    rope fall: runner > big oak > runner > horse
    at runner: 21
    at big oak: 20
    at horse: 25
    """

  message = "rope 'fall' can't run from 'runner' to 'big oak': for the way that it pulls, "
    + "'big oak' has to start ahead of 'runner'"
  expect_result(rig, CommandResult { exit_code: 1, stderr: "pulley: {message}\n" })
}

test "a block that's free to slide is refused" with scenarios {
  rig = """
    block front
    block slider
    rope loop: slider > log > front > slider
    rope trace: front > horse
    at slider: 2
    at front: 5
    at horse: 8
    """

  message = "block 'slider' is free to slide: the ropes don't set how far it travels"
  expect_result(rig, CommandResult { exit_code: 1, stderr: "pulley: {message}\n" })
}

test "a missing start is a mistake" with scenarios {
  rig = """
    title Luff tackle on a stuck log

    anchor big oak
    block runner

    rope choker: log > runner
    rope fall: runner > big oak > runner > horse
    at big oak: 20
    at horse: 6
    """

  message = "there's no 'at' line for 'runner'"
  expect_result(rig, CommandResult { exit_code: 2, stderr: "pulley: {message}\n" })
}

test "a rig that can't balance is refused for that, whatever its distances" with scenarios {
  rig = "anchor oak\nblock a\nrope main: oak > a > horse\nat oak: 1\nat a: 1\nat horse: 1"
  message = "block 'a' can't balance: it's pulled one way and nothing holds it back"
  expect_result(rig, CommandResult { exit_code: 1, stderr: "pulley: {message}\n" })
}

test "a mistake in an overrun, or an unknown word, is given its line" with scenarios {
  (lines, message) = each(
    ("overrun 2", "line 3: an overrun needs a haul"),
    ("haul 25\noverrun 0", "line 4: the overrun has to be above 0"),
    (
      "hual 25",
      "line 3: a line begins with title, anchor, block, rope, at, haul or overrun, not 'hual'",
    ),
  )
  rig = "rope chain: log > horse\nat horse: 3.5\n{lines}\n"
  expect_result(rig, CommandResult { exit_code: 2, stderr: "pulley: {message}\n" })
}

test "an unusual line break can't hide a line" with scenarios {
  luff = "title Luff tackle on a stuck log\nanchor big oak\nblock runner\n"
    + "rope choker: log > runner\nrope fall: runner > big oak > runner > horse\n"
    + "at runner: 2\nat big oak: 20\nat horse: 6\nhaul 10\n"
  (rig, line) = each(
    ("{luff}# slow to stop\roverrun 1.5\n", 10),
    ("rope chain: log > horse\nat horse: 3.5\ntitle Straight pull\u{2028}haul 25\n", 3),
    (luff.replace("\n", "\r"), 1),
  )
  message = "line {line}: the line has an unusual line break in it"
  expect_result(rig, CommandResult { exit_code: 2, stderr: "pulley: {message}\n" })
}

test "an unusual line break is harmless at either end of a line" with scenarios {
  rig = "title Luff tackle on a stuck log\r\nanchor big oak\r\nblock runner\r\n"
    + "rope choker: log > runner\r\nrope fall: runner > big oak > runner > horse\r\n"
    + "at runner: 2\r\nat big oak: 20\r\nat horse: 6\r\n\u{c}\nhaul 17.5\r\r\n\u{c}overrun 1.5\r"

  sheet = """
    Luff tackle on a stuck log
    Advantage 3 : 1
    For each meter the log moves, the horse walks 3 m the same way.

    Tension in each rope
      choker: 3 P
      fall: 1 P

    Load on each anchor
      big oak: 2 P

    Balance at each moving block
      runner: 3 P (choker) behind = 3 × 1 P (fall) ahead

    One pull
      log: 18.0 m ahead
      runner: 18.0 m ahead
      horse: 54.0 m ahead
      The log makes its haul in one pull.
      The overrun takes the log 0.5 m past its mark.

    Length of each rope, without knots or turns
      choker: 2.0 m
      fall: 40.0 m

    P is the horse's pull.
    This sheet assumes parallel ropes and no friction. It gives no safe working load.

    """

  expect_result(rig, CommandResult { stdout: sheet })
}
