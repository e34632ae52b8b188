import ./samples { paced, rig_of }

test "without distances, the zones keep their order, and the horse may stand anywhere" {
  // The bodies are the log, the horse, a, oak and stump.
  rig = rig_of("log a, a oak stump horse")
  lineup = Lineup.of(rig)
  expect lineup.allows([4, 0, 2, 3, 1]) and lineup.allows([1, 0, 4, 2, 3])
  expect not lineup.allows([0, 2, 4, 1, 3]) and not lineup.allows([0, 4, 1, 3, 2])
  expect not lineup.is_strict()
}

test "with distances, only bodies that start level may change places" {
  // The bodies are the log, the horse, a, oak, elm and stump.
  balanced = paced(
    "log a, oak a elm stump horse",
    "at a: 1; at stump: 5; at elm: 9; at oak: 9; at horse: 12",
  )
  lineup = Lineup.of(balanced.proposal.rig)
  expect lineup.allows([0, 2, 5, 3, 4, 1]) and lineup.allows([0, 2, 5, 4, 3, 1])
  expect not lineup.allows([0, 5, 2, 3, 4, 1]) and not lineup.allows([0, 2, 5, 1, 3, 4])
  expect lineup.is_strict()
}
