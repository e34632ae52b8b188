import ./motion { motion_of }
import ./samples { random_balanced, rig_of }
import ./solver

test "lists the blocks from the log forward, with the pulls on each" {
  expect summarize(solver.solve(rig_of("b oak a, log a, oak a b horse"))) == """
    Pulley rigging
    Advantage 4 : 1
    For each meter the log moves, the horse walks 4 m the opposite way.

    Tension in each rope
      r1: 2 P
      r2: 4 P
      r3: 1 P

    Load on each anchor
      oak: 5 P

    Balance at each moving block
      a: 4 P (r2) behind = 2 P (r1) + 2 × 1 P (r3) ahead
      b: 2 × 1 P (r3) behind = 2 P (r1) ahead

    P is the horse's pull.
    This sheet assumes parallel ropes and no friction. It gives no safe working load.

    """
}

test "leaves out the sections that are empty" {
  text = summarize(solver.solve(rig_of("log horse")))
  expect not text.contains("anchor") and not text.contains("block")
}

test "a fractional advantage is a ratio of whole numbers" {
  text = summarize(solver.solve(rig_of("log a stump, a horse")))
  expect text.contains(
    "Advantage 1 : 2\nFor each meter the log moves, the horse walks 1/2 m the same"
  )
}

test "gives each rope and anchor its own number, and the walk that the ropes call for" (seed: u64) {
  balanced = random_balanced(seed)
  lines = summarize(balanced).lines().map(line => "{line}")
  rig = balanced.proposal.rig
  for index, rope in rig.ropes {
    expect lines.has("  {rope.name}: {balanced.tension(index)} P")
  }

  for index, body in rig.bodies {
    if body.kind is :anchor(_) { expect lines.has("  {body.name}: {balanced.load(index)} P") }
  }

  moved = motion_of(balanced.proposal) else panic("the rig is locked")
  way = if moved.horse > 0 { "same" } else { "opposite" }
  expect lines[1] == "Advantage {moved.horse.abs()} : {moved.log}"
  expect lines[2]
    == "For each meter the log moves, the horse walks {moved.meters()} m the {way} way."
}
