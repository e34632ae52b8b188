// How the real main reads a file's lines, and reports the mistakes in them.
import server/scenarios
import ./outcomes { expect_mistake, expect_sheet }
import ./tackles { Tackle, chain, luff }

test "a file may have a byte order mark, capitals, and a name in any script" with scenarios {
  oak = "אלון"
  tackle = Tackle {
    rig: "\u{feff}ROPE line: Log > {oak} > HORSE\nanchor {oak}",
    starts: "at horse: -2.5\nat {oak}: 9",
    balance: """
      Pulley rigging
      Advantage 1 : 1
      For each meter the log moves, the horse walks 1 m the opposite way.

      Tension in each rope
        line: 1 P

      Load on each anchor
        {oak}\u{200e}: 2 P
      """,
    lengths: "line: 20.5 m",
  }

  expect_sheet(
    tackle.file(""),
    tackle.sheet("""
      log: 9.0 m ahead
      horse: 9.0 m back
      The pull ends when log meets {oak}.
      """),
  )
}

test "a missing start is a mistake" with scenarios {
  expect_mistake("{luff.rig}\nat big oak: 20\nat horse: 6", "there's no 'at' line for 'runner'")
}

test "a mistake in an overrun, or an unknown word, is given its line" with scenarios {
  (lines, message) = each(
    ("overrun 2", "line 3: an overrun needs a haul"),
    ("haul 25; overrun 0", "line 4: the overrun has to be above 0"),
    (
      "hual 25",
      "line 3: a line begins with title, anchor, block, rope, at, haul or overrun, not 'hual'",
    ),
  )
  expect_mistake("{chain.file(lines)}\n", message)
}

test "an unusual line break can't hide a line" with scenarios {
  (file, line) = each(
    (luff.file("haul 10\n# slow to stop\roverrun 1.5\n"), 10),
    (chain.file("title Straight pull\u{2028}haul 25\n"), 3),
    (luff.file("haul 10\n").replace("\n", "\r"), 1),
  )
  expect_mistake(file, "line {line}: the line has an unusual line break in it")
}

test "an unusual line break is harmless at either end of a line" with scenarios {
  file = luff.file("").replace("\n", "\r\n") + "\u{c}\nhaul 17.5\r\r\n\u{c}overrun 1.5\r"
  expect_sheet(file, luff.sheet("""
    log: 18.0 m ahead
    runner: 18.0 m ahead
    horse: 54.0 m ahead
    The log makes its haul in one pull.
    The overrun takes the log 0.5 m past its mark.
    """))
}
