import ./motion { motion_of }
import ./pull { Ending, Pair, Travel }
import ./rig { Distance, Rig, Target, horse, log }
import ./samples { paced, random_balanced, random_paced, solved }

fn summary_of(balanced: Balanced) -> Text { summarize(balanced, Pull.of(balanced)) }

test "lists the blocks from the log forward, with the pulls on each" {
  expect summary_of(solved("b oak a, log a, oak a b horse")) == """
    Pulley rigging
    Advantage 4 : 1
    For each meter the log moves, the horse walks 4 m the opposite way.

    Tension in each rope
      r1: 2 P
      r2: 4 P
      r3: 1 P

    Load on each anchor
      oak: 5 P

    Balance at each moving block
      a: 4 P (r2) behind = 2 P (r1) + 2 × 1 P (r3) ahead
      b: 2 × 1 P (r3) behind = 2 P (r1) ahead

    P is the horse's pull.
    This sheet assumes parallel ropes and no friction. It gives no safe working load.

    """
}

test "leaves out the sections that are empty" {
  text = summary_of(solved("log horse"))
  expect not text.contains("anchor") and not text.contains("block")
}

test "a fractional advantage is a ratio of whole numbers" {
  text = summary_of(solved("log a stump, a horse"))
  expect text.contains(
    "Advantage 1 : 2\nFor each meter the log moves, the horse walks 1/2 m the same"
  )
}

test "gives each rope and anchor its own number, and the walk that the ropes call for" (seed: u64) {
  balanced = random_balanced(seed)
  lines = summary_of(balanced).lines().map(line => "{line}")
  rig = balanced.proposal.rig
  for index, rope in rig.ropes {
    expect lines.has("  {rope.name}: {balanced.tension(index)} P")
  }

  for index, body in rig.bodies {
    if body.kind is :anchor(_) { expect lines.has("  {body.name}: {balanced.load(index)} P") }
  }

  moved = motion_of(balanced.proposal) else panic("the rig is locked")
  way = if moved.horse > 0 { "same" } else { "opposite" }
  expect lines[1] == "Advantage {moved.horse.abs()} : {moved.log}"
  expect lines[2]
    == "For each meter the log moves, the horse walks {moved.meters()} m the {way} way."
}

test "travel is rounded toward zero, and the shortfall up" {
  balanced =
    paced("log a, a oak b, oak a b horse", "at a: 1; at b: 1.1; at oak: 3; at horse: -0.5; haul 1")
  expect summary_of(balanced).contains("""
    One pull
      log: 0.0 m ahead
      a: 0.0 m ahead
      b: 0.0 m back
      horse: 0.2 m back
      The pull ends when a meets b.
      The log is still 1.0 m short.
    """)
}

test "what's left of an overrun is never shown as nothing" {
  // The horse has 0.05 m of room after the haul.
  balanced =
    paced("log a stump, a horse", "at stump: -1; at a: 1; at horse: 2; haul 1.9; overrun 0.1")
  expect summary_of(balanced).contains("The rig runs out while the horse still has 0.1 m to walk.")
}

// The rest is a plain model of the lines that distances add. It goes by the travel and the file's
// target, and not by the kind of ending that the pull says it has.
fn as_meters(tenths: Int) -> Text { "{tenths / 10}.{tenths % 10} m" }

// A Travel in Ints.
data Moved { moves: List<Int>, parts: Int }

fn Moved.of(travel: Travel) -> Moved {
  Moved {
    moves: travel.moves.map(moved => moved.to_int() else panic("it's too far")),
    parts: travel.parts.to_int() else panic("it's too fine"),
  }
}

fn Moved.travel_lines(self, rig: Rig) -> List<Text> {
  blocks = List.filled_by(@moves.size, body => body).filter(body => rig.bodies[body].kind == :block)
  ([log] + blocks + [horse]).map(body => {
    (name, moved) = (rig.bodies[body].name, @moves[body])
    if moved == 0 { return "{name}: stands still" }
    "{name}: {as_meters(moved.abs() / @parts)} {if moved > 0 { "ahead" } else { "back" }}"
  })
}

// What's said of the haul and the overrun, around the lines that name the meetings.
fn Moved.ending_lines(self, target: Target?, meeting_lines: List<Text>) -> List<Text> {
  haul = target?.haul else return meeting_lines
  past = @moves[log] - haul * @parts
  if past < 0 {
    return meeting_lines + ["The log is still {as_meters((-past).ceil_div(@parts))} short."]
  }

  var lines: List<Text> = ["The log makes its haul in one pull."]
  overrun = target?.overrun else return lines
  lines.push("The overrun takes the log {as_meters(past / @parts)} past its mark.")

  // The horse's walk to the mark, and its overrun, less the walk that it gets.
  (walk, unit) = (@moves[horse].abs(), @moves[log] * @parts)
  left = walk * haul * @parts + overrun * unit - walk * @moves[log]
  if left <= 0 { return lines }
  lines
    + meeting_lines
    + ["The rig runs out while the horse still has {as_meters(left.ceil_div(unit))} to walk."]
}

fn expected_pull(rig: Rig, target: Target?, ending: Ending) -> List<Text> {
  (travel, meetings) = match ending {
    :endless => return ["Nothing in the rig ends the pull."]
    :hauled(travel) | :overran(travel, _) => (travel, List<Pair>())
    :met(travel, meetings) | :fell_short(travel, meetings, _) | :ran_out(travel, meetings, _, _) =>
      (travel, meetings)
  }

  meeting_lines = meetings.map(pair => {
    "The pull ends when {rig.bodies[pair.back].name} meets {rig.bodies[pair.front].name}."
  })

  moved = Moved.of(travel)
  moved.travel_lines(rig) + moved.ending_lines(target, meeting_lines)
}

fn expected_lengths(rig: Rig, starts: [Distance]) -> List<Text> {
  rig.ropes.map(rope => {
    stops = rope.route.map(stop => starts[stop])
    strands = List.filled_by(
      stops.size - 1,
      at => max(stops[at], stops[at + 1]) - min(stops[at], stops[at + 1]),
    )
    "{rope.name}: {as_meters(strands.sum())}"
  })
}

test "distances only add two sections, which show the pull and the ropes' lengths" (seed: u64) {
  plain = random_balanced(seed)
  balanced = random_paced(plain, seed)
  rig = balanced.proposal.rig
  distances = rig.distances else panic("it has distances")
  pull = Pull.of(balanced) catch :free_to_slide(_) { return }
  ending = pull?.ending else panic("it has distances")

  added = """
    One pull
      {expected_pull(rig, distances.target, ending).join("\n  ")}

    Length of each rope, without knots or turns
      {expected_lengths(rig, distances.starts).join("\n  ")}
    """

  expect summarize(balanced, pull) == summary_of(plain).replace("P is the", "{added}\n\nP is the")
}
