import ./motion { motion_of }
import ./rig { horse, log }
import ./samples { paced, random_balanced, random_paced, rig_of }
import ./solver

test "lists the blocks from the log forward, with the pulls on each" {
  expect summarize(solver.solve(rig_of("b oak a, log a, oak a b horse"))) == """
    Pulley rigging
    Advantage 4 : 1
    For each meter the log moves, the horse walks 4 m the opposite way.

    Tension in each rope
      r1: 2 P
      r2: 4 P
      r3: 1 P

    Load on each anchor
      oak: 5 P

    Balance at each moving block
      a: 4 P (r2) behind = 2 P (r1) + 2 × 1 P (r3) ahead
      b: 2 × 1 P (r3) behind = 2 P (r1) ahead

    P is the horse's pull.
    This sheet assumes parallel ropes and no friction. It gives no safe working load.

    """
}

test "leaves out the sections that are empty" {
  text = summarize(solver.solve(rig_of("log horse")))
  expect not text.contains("anchor") and not text.contains("block")
}

test "a fractional advantage is a ratio of whole numbers" {
  text = summarize(solver.solve(rig_of("log a stump, a horse")))
  expect text.contains(
    "Advantage 1 : 2\nFor each meter the log moves, the horse walks 1/2 m the same"
  )
}

test "gives each rope and anchor its own number, and the walk that the ropes call for" (seed: u64) {
  balanced = random_balanced(seed)
  lines = summarize(balanced).lines().map(line => "{line}")
  rig = balanced.proposal.rig
  for index, rope in rig.ropes {
    expect lines.has("  {rope.name}: {balanced.tension(index)} P")
  }

  for index, body in rig.bodies {
    if body.kind is :anchor(_) { expect lines.has("  {body.name}: {balanced.load(index)} P") }
  }

  moved = motion_of(balanced.proposal) else panic("the rig is locked")
  way = if moved.horse > 0 { "same" } else { "opposite" }
  expect lines[1] == "Advantage {moved.horse.abs()} : {moved.log}"
  expect lines[2]
    == "For each meter the log moves, the horse walks {moved.meters()} m the {way} way."
}

test "travel is rounded toward zero, and the shortfall up" {
  balanced =
    paced("log a, a oak b, oak a b horse", "at a: 1; at b: 1.1; at oak: 3; at horse: -0.5; haul 1")
  expect summarize(balanced, Pull.of(balanced)).contains("""
    One pull
      log: 0.0 m ahead
      a: 0.0 m ahead
      b: 0.0 m back
      horse: 0.2 m back
      The pull ends when a meets b.
      The log is still 1.0 m short.
    """)
}

test "what's left of an overrun is never shown as nothing" {
  // The horse has 0.05 m of room after the haul.
  balanced =
    paced("log a stump, a horse", "at stump: -1; at a: 1; at horse: 2; haul 1.9; overrun 0.1")
  expect summarize(balanced, Pull.of(balanced))
    .contains("The rig runs out while the horse still has 0.1 m to walk.")
}

fn as_meters(tenths: Int) -> Text { "{tenths / 10}.{tenths % 10} m" }

test "distances only add two sections, which show the pull and the ropes' lengths" (seed: u64) {
  plain = random_balanced(seed)
  balanced = random_paced(plain, seed)
  rig = balanced.proposal.rig
  distances = rig.distances else panic("it has distances")
  pull = Pull.of(balanced) catch :free_to_slide(_) { return }

  var added = "One pull\n"
  if pull is some(:hauled(travel) | :overran(travel, _) | :stopped(travel, _)) {
    moves = travel.moves.map(moved => moved.to_int() else panic("it's too far"))
    parts = travel.parts.to_int() else panic("it's too fine")
    blocks =
      List.filled_by(moves.size, body => body).filter(body => rig.bodies[body].kind == :block)
    for body in [log] + blocks + [horse] {
      way =
        "{as_meters(moves[body].abs() / parts)} {if moves[body] > 0 { "ahead" } else { "back" }}"
      added.add(
        "  {rig.bodies[body].name}: {if moves[body] == 0 { "stands still" } else { way }}\n"
      )
    }

    if pull is not some(:stopped(_, _)) {
      added.add("  The log makes its haul in one pull.\n")
      if distances.target?.overrun is not none and distances.target?.haul is some(haul) {
        past = as_meters((moves[log] - haul * parts) / parts)
        added.add("  The overrun takes the log {past} past its mark.\n")
      }
    }

    if pull is some(:overran(_, meetings) | :stopped(_, meetings)) {
      for pair in meetings {
        (back, front) = (rig.bodies[pair.back].name, rig.bodies[pair.front].name)
        added.add("  The pull ends when {back} meets {front}.\n")
      }
    }

    if pull is some(:overran(_, _))
        and distances.target?.haul is some(haul)
        and distances.target?.overrun is some(overrun) {
      // The horse's walk to the mark, and its overrun, less the walk that it gets.
      (walk, unit) = (moves[horse].abs(), moves[log] * parts)
      left = walk * haul * parts + overrun * unit - walk * moves[log]
      if left > 0 {
        figure = as_meters(left.ceil_div(unit))
        added.add("  The rig runs out while the horse still has {figure} to walk.\n")
      }
    }

    if pull is some(:stopped(_, _)) and distances.target?.haul is some(haul) {
      added.add(
        "  The log is still {as_meters((haul * parts - moves[log]).ceil_div(parts))} short.\n"
      )
    }
  } else {
    added.add("  Nothing in the rig ends the pull.\n")
  }

  added.add("\nLength of each rope, without knots or turns\n")
  for rope in rig.ropes {
    stops = rope.route.map(stop => distances.starts[stop])
    strands = List.filled_by(
      stops.size - 1,
      at => max(stops[at], stops[at + 1]) - min(stops[at], stops[at + 1]),
    )
    added.add("  {rope.name}: {as_meters(strands.sum())}\n")
  }

  expect summarize(balanced, pull) == summarize(plain).replace("P is the", "{added}\nP is the")
}
