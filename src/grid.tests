import ./samples { random_balanced, solved }

// The bodies are the log, the horse, a and oak. The second rope takes rows 0, 2 and 4.
fn gun_tackle(order: List<Size>, choker_row: Int) -> Grid? {
  lanes = [Lane { first_row: choker_row, direction: 1 }, Lane { first_row: 0, direction: 1 }]
  Grid.of(solved("log a, a oak a horse").proposal, Plan { order, lanes })
}

test "a rope steps two rows at each wheel" {
  grid = gun_tackle([0, 2, 1, 3], 2) else panic("it fits")
  expect grid.fittings[1] == [
    Fitting { body: 2, side: :ahead, row: 0, is_wheel: false },
    Fitting { body: 3, side: :behind, row: 1, is_wheel: true },
    Fitting { body: 2, side: :ahead, row: 3, is_wheel: true },
    Fitting { body: 1, side: :behind, row: 4, is_wheel: false },
  ]
  expect grid.strands.map(strand => (strand.row, strand.back, strand.front))
    == [(2, 0, 2), (0, 2, 3), (2, 2, 3), (4, 2, 1)]
  expect grid.bars.map(bar => bar.tag_row) == [2, 4, -1, 1]
  expect grid.crossings() == 0
}

test "an order that turns a strand round, or puts a block past an anchor, is refused" {
  expect gun_tackle([0, 1, 2, 3], 2) is none
  expect gun_tackle([0, 3, 2, 1], 2) is none
}

// The first rope takes rows 0 and 2, on its way from oak round the log to a.
fn two_runners(first_row: Int) -> Grid? {
  lanes = [Lane { first_row: 0, direction: 1 }, Lane { first_row, direction: 1 }]
  Grid.of(solved("oak log a, elm a horse").proposal, Plan { order: [0, 3, 1, 4, 2], lanes })
}

test "a strand may not run along another, or through a wheel or the horse" {
  expect two_runners(each(0, -1, -2, -3)) is none
}

test "a tag keeps clear of a passing rope, and a rope over a bar is a crossing" {
  centered = two_runners(1) else panic("it fits")
  expect centered.bars[3].tag_row == 4 and centered.crossings() == 0

  far_side = two_runners(-4) else panic("it fits")
  expect far_side.bars[3].crossings == 1
}

test "the stacked plan always fits" (seed: u64) {
  proposal = random_balanced(seed).proposal
  expect Grid.of(proposal, Plan.stacked(proposal)) is not none
}
