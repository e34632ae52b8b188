// Whole sheets and refusals for rigs with distances, from the real main on a simulated machine.
import server/scenarios
import ./outcomes { expect_refusal, expect_sheet }
import ./tackles {
  Tackle, chain, double_burton, luff, rigged_backward, spanish_burton, strapped_lead,
  tackle_on_tackle, two_to_one_on_luff,
}

// Checks the whole sheet, of which only the lines under "One pull" depend on the target.
fn expect_pull(tackle: Tackle, target: Str, pull: Str) {
  expect_sheet(tackle.file(target), tackle.sheet(pull))
}

test "a pull that nothing ends" with scenarios {
  expect_pull(chain, "", "Nothing in the rig ends the pull.")
}

test "a pull with no haul, in which a block and the horse go back" with scenarios {
  expect_pull(
    spanish_burton,
    "",
    """
      log: 8.5 m ahead
      lower block: 8.5 m ahead
      flying block: 8.5 m back
      horse: 34.0 m back
      The pull ends when lower block meets flying block.
      """,
  )
}

test "a block that stands still, and two pairs that meet at once" with scenarios {
  expect_pull(
    strapped_lead,
    "",
    """
      log: 14.5 m ahead
      lead: stands still
      runner: 14.5 m ahead
      horse: 29.0 m back
      The pull ends when runner meets elm.
      The pull ends when runner meets lead.
      """,
  )
}

test "a pull that falls short of its haul" with scenarios {
  expect_pull(
    tackle_on_tackle,
    "haul 8",
    """
      log: 5.7 m ahead
      first runner: 5.7 m ahead
      second runner: 11.5 m ahead
      horse: 34.5 m ahead
      The pull ends when second runner meets hemlock.
      The log is still 2.3 m short.
      """,
  )
}

test "a haul that's made just as the blocks meet" with scenarios {
  expect_pull(
    luff,
    "haul 18",
    """
      log: 18.0 m ahead
      runner: 18.0 m ahead
      horse: 54.0 m ahead
      The log makes its haul in one pull.
      """,
  )
}

test "an overrun takes the log past its mark" with scenarios {
  expect_pull(
    luff,
    "haul 10; overrun 1.5",
    """
      log: 10.5 m ahead
      runner: 10.5 m ahead
      horse: 31.5 m ahead
      The log makes its haul in one pull.
      The overrun takes the log 0.5 m past its mark.
      """,
  )
}

test "an overrun goes the way that the horse was going" with scenarios {
  expect_pull(
    spanish_burton,
    "haul 3; overrun 1.1",
    """
      log: 3.2 m ahead
      lower block: 3.2 m ahead
      flying block: 3.2 m back
      horse: 13.1 m back
      The log makes its haul in one pull.
      The overrun takes the log 0.2 m past its mark.
      """,
  )
}

test "an overrun's figures are exact until they're rounded down" with scenarios {
  expect_pull(
    two_to_one_on_luff,
    "haul 4; overrun 0.5",
    """
      log: 4.0 m ahead
      runner: 4.0 m ahead
      second runner: 12.2 m ahead
      horse: 24.5 m ahead
      The log makes its haul in one pull.
      The overrun takes the log 0.0 m past its mark.
      """,
  )
}

test "an overrun may come first, and needs no blocks" with scenarios {
  expect_sheet("overrun 2\n{chain.file("haul 25")}", chain.sheet("""
    log: 27.0 m ahead
    horse: 27.0 m ahead
    The log makes its haul in one pull.
    The overrun takes the log 2.0 m past its mark.
    """))
}

test "a pull that falls short has no overrun" with scenarios {
  expect_pull(
    luff,
    "haul 21; overrun 1.5",
    """
      log: 18.0 m ahead
      runner: 18.0 m ahead
      horse: 54.0 m ahead
      The pull ends when runner meets big oak.
      The log is still 3.0 m short.
      """,
  )
}

test "an overrun can't take a block through its anchor" with scenarios {
  expect_pull(
    luff,
    "haul 17.8; overrun 1.5",
    """
      log: 18.0 m ahead
      runner: 18.0 m ahead
      horse: 54.0 m ahead
      The log makes its haul in one pull.
      The overrun takes the log 0.2 m past its mark.
      The pull ends when runner meets big oak.
      The rig runs out while the horse still has 0.9 m to walk.
      """,
  )
}

test "a rig with no room for any of the overrun says that all of it is left" with scenarios {
  expect_pull(
    luff,
    "haul 18; overrun 1.5",
    """
      log: 18.0 m ahead
      runner: 18.0 m ahead
      horse: 54.0 m ahead
      The log makes its haul in one pull.
      The overrun takes the log 0.0 m past its mark.
      The pull ends when runner meets big oak.
      The rig runs out while the horse still has 1.5 m to walk.
      """,
  )
}

test "what's left of an overrun is exact until it's rounded up" with scenarios {
  expect_pull(
    double_burton,
    "haul 8.4; overrun 1.5",
    """
      log: 8.5 m ahead
      lower block: 8.5 m ahead
      flying block: 8.5 m back
      horse: 42.7 m back
      The log makes its haul in one pull.
      The overrun takes the log 0.1 m past its mark.
      The pull ends when lower block meets flying block.
      The rig runs out while the horse still has 0.8 m to walk.
      """,
  )
}

test "a rig can run out with less than a tenth of its overrun left" with scenarios {
  expect_pull(
    rigged_backward,
    "haul 1.9; overrun 0.1",
    """
      log: 2.0 m ahead
      runner: 1.0 m ahead
      horse: 1.0 m ahead
      The log makes its haul in one pull.
      The overrun takes the log 0.1 m past its mark.
      The pull ends when log meets runner.
      The rig runs out while the horse still has 0.1 m to walk.
      """,
  )
}

test "a strand that starts the wrong way round is refused" with scenarios {
  expect_refusal(
    "{luff.rig}\nat runner: 21\nat big oak: 20\nat horse: 25",
    "rope 'fall' can't run from 'runner' to 'big oak': for the way that it pulls, "
      + "'big oak' has to start ahead of 'runner'",
  )
}

test "a block that's free to slide is refused" with scenarios {
  file = """
    block front
    block slider
    rope loop: slider > log > front > slider
    rope trace: front > horse
    at slider: 2
    at front: 5
    at horse: 8
    """

  expect_refusal(file, "block 'slider' is free to slide: the ropes don't set how far it travels")
}

test "a rig that can't balance is refused for that, whatever its distances" with scenarios {
  reason = "can't balance: it's pulled one way and nothing holds it back"
  expect_refusal(
    "anchor oak\nblock a\nrope main: oak > a > horse\nat oak: 1\nat a: 1\nat horse: 1",
    "block 'a' {reason}",
  )
  expect_refusal(
    "anchor big oak\nblock runner\nrope fall: runner > big oak > runner > horse\n"
      + "at runner: 21\nat big oak: 20\nat horse: 6\n",
    "block 'runner' {reason}",
  )
}
