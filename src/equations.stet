// Turns a rig into one equation for each block, in the signed tensions of its ropes.
//
// A rope turns back at each wheel, so the direction of its first strand settles all the others. If
// the rope meets the log or an anchor, that fixes the direction. If not, we guess, and a negative
// tension tells us that the rope runs the other way. So one set of equations gives both the
// tensions and the directions.
import ./refusal { Refusal }
import ./rig { Rig, Rope, Side, strand_side }

// For each rope that pulls on a block, how many more of its strands pull ahead than behind.
pub data Equation { block: Size, net_strands: Map<Size, Int> }

// The side on which a rope leaves its stop number `at`, if it leaves its tied end toward `start`.
pub fn side_at(start: Side, at: Size) -> Side {
  if at % 2 == 0 { start } else { start.opposite() }
}

// Returns the side on which a rope has to leave its tied end, or none if either will do.
pub fn fixed_start(rig: Rig, rope: Rope) -> Side? {
  var start: Side? = none
  for at, stop in rope.route {
    side = strand_side(rig.bodies[stop].kind) else continue
    needed = side_at(side, at)
    if start == needed.opposite() {
      from = rig.bodies[rope.route[at - 1]].name
      fail Refusal.wrong_side(rope.name, from, rig.bodies[stop].name)
    }

    start = needed
  }

  start
}

pub fn block_equations(rig: Rig, fixed_starts: [Side?]) -> List<Equation> {
  var equations = List.filled_by(rig.bodies.size, block => Equation { block, net_strands: Map() })
  for index, rope in rig.ropes {
    for at, stop in rope.route {
      strands = if at == 0 or at == rope.route.size - 1 { 1 } else { 2 }
      is_ahead = side_at(fixed_starts[index] else :ahead, at) == :ahead
      edit net = equations[stop].net_strands.get_or_insert(index, 0)
      net += if is_ahead { strands } else { -strands }
    }
  }

  equations.retain(equation => rig.bodies[equation.block].kind == :block)
  for edit equation in equations { equation.net_strands.retain((_, net) => net != 0) }
  equations
}
