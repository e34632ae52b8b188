// Finds the tension in each rope, and the order of the bodies along the line of the pull.
part proofs/directions

import big { Integer }
import ./balance { Answer, Balanced, Proposal, is_balanced, is_reeved, is_steady, strand_count }
import ./blame
import ./elimination { Solutions, as_row, meets }
import ./equations {
  Equation, are_block_equations, block_equations, fixed_start, guessed_start, may_start, net_count,
  side_at,
}
import ./linear { dot, entry }
import ./ordering
import ./refusal { Refusal }
import ./rig { Rig, Rope, Side, horse, log, strand_side }

// The tension in each rope, and the side on which it leaves its tied end.
data Taut { tensions: List<Integer>, starts: List<Side> }

// Returns none unless there's just one solution, apart from its scale, and it pulls the log with
// every rope taut.
fn only_taut_solution(rig: Rig, fixed_starts: [Side?], solutions: Solutions) -> Taut? {
  if solutions.free.size != 1 { return none }
  found = solutions.free.value_at(0)

  // The equations hold with every sign reversed too, so go by a rope whose direction is known.
  log_rope = try rig.ropes.find_where(rope => rope.route.has(log))
  is_mirrored = (try found.get(log_rope)).negative

  var taut = Taut { tensions: [], starts: [] }
  for rope, fixed in fixed_starts {
    tension = try found.get(rope)
    is_reversed = tension.negative != is_mirrored
    if tension.is_zero() or (is_reversed and fixed is not none) { return none }
    taut.tensions.push(tension.abs())
    taut.starts.push(fixed else if is_reversed { Side.behind } else { Side.ahead })
  }

  taut
}

// For each body, those that a strand on it leads back to.
fn bodies_behind(rig: Rig, starts: [Side]) -> List<List<Size>> {
  require rig.ropes.all(rope => rope.route.all(stop => stop < rig.bodies.size))
  claim result.size == rig.bodies.size
  claim every others in result {
    every other in others { other < rig.bodies.size }
  }

  var behind = List.filled(rig.bodies.size, List<Size>())
  for index, rope in rig.ropes {
    for at in 1..rope.route.size {
      (from, to) = (rope.route[at - 1], rope.route[at])
      (front, back) = if side_at(starts[index], at) == :ahead { (from, to) } else { (to, from) }
      behind[front].push(back)
    }
  }

  behind
}

// Gives each body a place, so that every strand runs the way that it pulls.
fn order_bodies(rig: Rig, starts: [Side]) -> List<Int> {
  // Starting from the blocks keeps those that don't depend on each other in their listed order.
  var bodies = List.filled_by(rig.bodies.size, body => Size(body))
  bodies.sort_by(body => rig.bodies[body].kind != :block)
  ordering.places_for(bodies_behind(rig, starts), bodies) catch cycle {
    // Only a block has strands on both sides, so a cycle has nothing else in it.
    fail Refusal.no_place(rig.bodies[cycle.body].name, rig.bodies[cycle.other].name)
  }
}

pub fn solve(rig: Rig) -> Balanced {
  proved require rig.is_well_formed()
  claim if succeeds { result.proposal.rig == rig }

  var fixed_starts = List<Side?>()
  for rope in rig.ropes { fixed_starts.push(fixed_start(rig, rope)) }
  equations = block_equations(rig, fixed_starts)

  horse_rope = rig.ropes.find_where(rope => rope.route.has(horse)) else panic("no horse")
  var solutions = Solutions(rig.ropes.size)
  for equation in equations { solutions.narrow(equation.net_strands, horse_rope) }
  taut = only_taut_solution(rig, fixed_starts, solutions)
    else fail blame.explain(rig, fixed_starts, equations, solutions, horse_rope)

  places = order_bodies(rig, taut.starts)
  Balanced.check(Proposal { rig, places, tensions: taut.tensions })
    else panic("the solver's answer doesn't balance")
}
