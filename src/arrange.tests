import ./samples { doubling_routes, random_balanced, solved }

test "without distances, the usual tackles have no crossing" {
  routes = each(
    "log horse",
    "log oak stump horse",
    "log a, elm a oak horse",
    "log a, oak a oak a oak a oak horse",
    "log a, a oak a b, b elm b horse",
    "log oak a, log a horse",
    "log a, a oak b, oak a b horse",
    "log a, oak a elm a oak horse",
    "log oak a, log a b, log b horse",
    doubling_routes(5),
  )
  expect arrange(solved(routes).proposal).crossings() == 0
}

test "a choker lines up with the middle of its block" {
  grid = arrange(solved("log a, {each("oak a", "a oak a", "oak a oak a")} horse").proposal)
  expect off_center_rows(grid) == 0
}

test "the search removes most of the crossings from made-up rigs" {
  var before = 0, after = 0
  for seed in 0..40 {
    proposal = random_balanced(u64(seed)).proposal
    before += arrange(proposal, effort: 0).crossings()
    after += arrange(proposal, effort: 10_000_000).crossings()
  }

  expect after * 3 < before
}
