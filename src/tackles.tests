// Rigs with distances, each with the parts of its text sheet that no haul or overrun changes.

// `rig` and `starts` are lines of the file. `balance` is all of the sheet above "One pull", and
// `lengths` has a line for each rope.
pub data Tackle { rig: Text, starts: Text, balance: Text, lengths: Text }

// `target` has any more lines, as in "haul 3; overrun 1".
pub fn Tackle.file(self, target: Str) -> Text { "{@rig}\n{@starts}\n{target.replace("; ", "\n")}" }

fn indented(lines: Str) -> Text { "  {lines.replace("\n", "\n  ")}" }

// The whole sheet, with these lines under "One pull".
pub fn Tackle.sheet(self, pull: Str) -> Text {
  """
    {@balance}

    One pull
    {indented(pull)}

    Length of each rope, without knots or turns
    {indented(@lengths)}

    P is the horse's pull.
    This sheet assumes parallel ropes and no friction. It gives no safe working load.

    """
}

pub const chain = Tackle {
  rig: "rope chain: log > horse",
  starts: "at horse: 3.5",
  balance: """
    Pulley rigging
    Advantage 1 : 1
    For each meter the log moves, the horse walks 1 m the same way.

    Tension in each rope
      chain: 1 P
    """,
  lengths: "chain: 3.5 m",
}

pub const luff = Tackle {
  rig: """
    title Luff tackle on a stuck log
    anchor big oak
    block runner
    rope choker: log > runner
    rope fall: runner > big oak > runner > horse
    """,
  starts: """
    at runner: 2
    at big oak: 20
    at horse: 6
    """,
  balance: """
    Luff tackle on a stuck log
    Advantage 3 : 1
    For each meter the log moves, the horse walks 3 m the same way.

    Tension in each rope
      choker: 3 P
      fall: 1 P

    Load on each anchor
      big oak: 2 P

    Balance at each moving block
      runner: 3 P (choker) behind = 3 × 1 P (fall) ahead
    """,
  lengths: """
    choker: 2.0 m
    fall: 40.0 m
    """,
}

pub const rigged_backward = Tackle {
  rig: """
    title Rigged backward
    anchor stump: behind
    block runner
    rope fall: log > runner > stump
    rope trace: runner > horse
    """,
  starts: """
    at stump: -1
    at runner: 1
    at horse: 2
    """,
  balance: """
    Rigged backward
    Advantage 1 : 2
    For each meter the log moves, the horse walks 1/2 m the same way.

    Tension in each rope
      fall: 1/2 P
      trace: 1 P

    Load on each anchor
      stump: 1/2 P

    Balance at each moving block
      runner: 2 × 1/2 P (fall) behind = 1 P (trace) ahead
    """,
  lengths: """
    fall: 3.0 m
    trace: 1.0 m
    """,
}

pub const spanish_burton = Tackle {
  rig: """
    title Spanish burton
    anchor big oak
    block lower block
    block flying block
    rope choker: log > lower block
    rope runner: lower block > big oak > flying block
    rope fall: big oak > lower block > flying block > horse
    """,
  starts: """
    at lower block: 1
    at flying block: 18
    at big oak: 20
    at horse: 12
    """,
  balance: """
    Spanish burton
    Advantage 4 : 1
    For each meter the log moves, the horse walks 4 m the opposite way.

    Tension in each rope
      choker: 4 P
      runner: 2 P
      fall: 1 P

    Load on each anchor
      big oak: 5 P

    Balance at each moving block
      lower block: 4 P (choker) behind = 2 P (runner) + 2 × 1 P (fall) ahead
      flying block: 2 × 1 P (fall) behind = 2 P (runner) ahead
    """,
  lengths: """
    choker: 1.0 m
    runner: 21.0 m
    fall: 42.0 m
    """,
}

pub const double_burton = Tackle {
  rig: """
    title Double burton
    anchor big oak
    block lower block
    block flying block
    rope choker: log > lower block
    rope runner: lower block > big oak > flying block
    rope fall: lower block > big oak > lower block > flying block > horse
    """,
  starts: """
    at lower block: 1
    at flying block: 18.1
    at big oak: 20
    at horse: 12
    """,
  balance: """
    Double burton
    Advantage 5 : 1
    For each meter the log moves, the horse walks 5 m the opposite way.

    Tension in each rope
      choker: 5 P
      runner: 2 P
      fall: 1 P

    Load on each anchor
      big oak: 6 P

    Balance at each moving block
      lower block: 5 P (choker) behind = 2 P (runner) + 3 × 1 P (fall) ahead
      flying block: 2 × 1 P (fall) behind = 2 P (runner) ahead
    """,
  lengths: """
    choker: 1.0 m
    runner: 20.9 m
    fall: 61.2 m
    """,
}

pub const tackle_on_tackle = Tackle {
  rig: """
    title Tackle on tackle
    anchor big oak
    anchor hemlock
    anchor old pine: behind
    block first runner
    block second runner
    rope choker: log > first runner
    rope main: big oak > first runner > second runner
    rope fall: second runner > hemlock > second runner > hemlock > old pine > horse
    """,
  starts: """
    at first runner: 1.5
    at second runner: 4
    at hemlock: 15.5
    at big oak: 25
    at old pine: -3
    at horse: 5
    """,
  balance: """
    Tackle on tackle
    Advantage 6 : 1
    For each meter the log moves, the horse walks 6 m the same way.

    Tension in each rope
      choker: 6 P
      main: 3 P
      fall: 1 P

    Load on each anchor
      big oak: 3 P
      hemlock: 4 P
      old pine: 2 P

    Balance at each moving block
      first runner: 6 P (choker) behind = 2 × 3 P (main) ahead
      second runner: 3 P (main) behind = 3 × 1 P (fall) ahead
    """,
  lengths: """
    choker: 1.5 m
    main: 26.0 m
    fall: 61.0 m
    """,
}

pub const two_to_one_on_luff = Tackle {
  rig: """
    title Tackle on tackle
    anchor big oak
    anchor beech
    block runner
    block second runner
    rope choker: log > runner
    rope main fall: runner > big oak > runner > second runner
    rope hauling fall: beech > second runner > horse
    """,
  starts: """
    at runner: 1.5
    at second runner: 4
    at big oak: 20
    at beech: 22
    at horse: 7
    """,
  balance: """
    Tackle on tackle
    Advantage 6 : 1
    For each meter the log moves, the horse walks 6 m the same way.

    Tension in each rope
      choker: 6 P
      main fall: 2 P
      hauling fall: 1 P

    Load on each anchor
      big oak: 4 P
      beech: 1 P

    Balance at each moving block
      runner: 6 P (choker) behind = 3 × 2 P (main fall) ahead
      second runner: 2 P (main fall) behind = 2 × 1 P (hauling fall) ahead
    """,
  lengths: """
    choker: 1.5 m
    main fall: 39.5 m
    hauling fall: 21.0 m
    """,
}

pub const strapped_lead = Tackle {
  rig: """
    anchor oak
    anchor elm
    block lead
    block runner
    rope choker: log > runner
    rope strap: lead > oak
    rope fall: elm > runner > lead > horse
    """,
  starts: """
    at oak: 16
    at elm: 15
    at lead: 15
    at runner: 0.5
    at horse: 10
    """,
  balance: """
    Pulley rigging
    Advantage 2 : 1
    For each meter the log moves, the horse walks 2 m the opposite way.

    Tension in each rope
      choker: 2 P
      strap: 2 P
      fall: 1 P

    Load on each anchor
      oak: 2 P
      elm: 1 P

    Balance at each moving block
      runner: 2 P (choker) behind = 2 × 1 P (fall) ahead
      lead: 2 × 1 P (fall) behind = 2 P (strap) ahead
    """,
  lengths: """
    choker: 0.5 m
    strap: 1.0 m
    fall: 34.0 m
    """,
}
