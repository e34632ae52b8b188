import ./rig_file

// The bodies are the log, the horse, oak and runner.
const gun_tackle = """
  anchor oak
  block runner
  rope choker: log > runner
  rope fall: runner > oak > runner > horse
  """

fn checked(text: Str, places: List<Int>, tensions: List<Int>) -> Balanced? {
  rig = rig_file.parse(text)
  Balanced.check(Proposal { rig, places, tensions: tensions.map(n => Integer.from_int(n)) })
}

test "gives forces as fractions of the pull, whatever the unit" {
  unit = each(1, 14)
  balanced = checked(gun_tackle, [0, 2, 3, 1], [3 * unit, unit]) else panic("it balances")
  expect "{balanced.tension(0)} {balanced.tension(1)}" == "3 1"
  expect "{balanced.load(2)} {balanced.advantage()}" == "2 3"
  expect balanced.horse_heading() == :ahead
}

test "the check rejects wrong tensions" {
  expect checked(gun_tackle, [0, 2, 3, 1], each([2, 1], [4, 1], [0, 0], [-3, -1], [3])) is none
}

test "the check rejects wrong places" {
  expect checked(gun_tackle, [0, 1, 3, 2], [1, 1]) is none  // The rope doesn't turn at the runner.
  expect checked(gun_tackle, [3, 1, 0, 2], [3, 1]) is none  // The rig is back to front.
  expect checked(gun_tackle, [1, 2, 3, 1], [3, 1]) is none  // The choker has no length.
  expect checked(gun_tackle.replace("anchor oak", "anchor oak: behind"), [0, 2, 3, 1], [3, 1])
    is none
}
