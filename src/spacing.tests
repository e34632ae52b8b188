import random
import ./arrange { arrange }
import ./samples { random_balanced, solved }

test "a chain of bodies is spread evenly" {
  grid = arrange(solved("log a, a horse").proposal)
  extents = List.filled(3, Extent { left: 10, right: 10 })
  expect space_out(grid, extents, [40, 40], 420)
    == Spacing { body_xs: [10, 410, 210], label_xs: [110, 310], width: 420 }
  expect space_out(grid, extents, [40, 40], 0).width == 3 * 20 + 2 * (40 + 2 * gap)
}

test "bodies and labels of any size keep clear of each other" (seed: u64, min_width: u16) {
  var rng = random.new(seed)
  grid = arrange(random_balanced(seed).proposal, effort: rng.below(2) * 500_000)
  extents = grid.bars.map(_ => Extent { left: 1 + rng.below(200), right: 1 + rng.below(200) })
  label_widths = grid.strands.map(_ => 2 * (1 + rng.below(150)))
  spacing = space_out(grid, extents, label_widths, min_width)

  // Each item is a row, and the pixels that something covers in it.
  var covered = List<(Int, Int, Int)>()
  for body, bar in grid.bars {
    x = spacing.body_xs[body]
    for row in bar.footprint.top..=bar.footprint.bottom {
      covered.push((row, x - extents[body].left, x + extents[body].right))
    }
  }

  for index, strand in grid.strands {
    x = spacing.label_xs[index]
    expect spacing.body_xs[strand.back] < x < spacing.body_xs[strand.front]
    covered.push((strand.row, x - label_widths[index] / 2, x + label_widths[index] / 2))
  }

  covered.sort()
  for at, (row, from, to) in covered {
    expect 0 <= from and to <= spacing.width
    if at > 0 and covered[at - 1].0 == row { expect covered[at - 1].2 + gap <= from }
  }
}
