// Finds the tension in each rope, and the order of the bodies along the line of the pull.
part proofs/directions, proofs/solver

import big { Integer }
import ./balance {
  Answer, Balanced, Proposal, has_single_balance, is_balanced, is_only_balance, is_reeved,
  is_steady, strand_count,
}
import ./blame
import ./elimination { Solution, Solutions, as_row, as_vector, meets, rows_of, value_of }
import ./equations {
  Equation, are_block_equations, block_equations, fixed_direction, guessed_direction,
  is_fixed_direction, may_run, net_count, side_at,
}
import ./linear { Matrix, Vector, dot, entry }
import ./ordering
import ./refusal { Refusal }
import ./rig { Rig, Rope, Side, horse, log, strand_side }

// The tension in each rope, and the side on which it leaves its tied end.
data Taut { tensions: List<Integer>, directions: List<Side> }

fn fixed_directions_of(rig: Rig) -> List<Side?> {
  proved require rig.is_well_formed()
  claim if succeeds { are_fixed_directions(rig, result) }
  claim if fails {
    any rope in rig.ropes {
      not may_run(rig, rope, :ahead) and not may_run(rig, rope, :behind)
    }
  }

  var fixed_directions = List<Side?>()
  for rope in rig.ropes { fixed_directions.push(fixed_direction(rig, rope)) }
  fixed_directions
}

// Reads each rope's direction off the sign of its tension. Returns none if a rope would be slack,
// or would have to run the other way from its fixed direction.
fn as_taut(found: Solution, is_mirrored: Bool, fixed_directions: [Side?]) -> Taut? {
  claim (result is not none) == can_be_taut(found, is_mirrored, fixed_directions)
  claim if result is some(taut) {
    taut.follows(found, is_mirrored, fixed_directions, fixed_directions.size)
  }

  var taut = Taut { tensions: [], directions: [] }
  for rope, fixed in fixed_directions {
    tension = try found.get(rope)
    is_reversed = tension.negative != is_mirrored
    if tension.is_zero() or (is_reversed and fixed is not none) { return none }
    taut.tensions.push(tension.abs())
    taut.directions.push(fixed else if is_reversed { Side.behind } else { Side.ahead })
  }

  taut
}

// Returns none unless there's just one solution, apart from its scale, and it pulls the log with
// every rope taut.
fn only_taut_solution(rig: Rig, fixed_directions: [Side?], solutions: Solutions) -> Taut? {
  proved require rig.is_well_formed() and are_fixed_directions(rig, fixed_directions)
  claim (result is not none) == has_taut_way(rig, fixed_directions, solutions)
  claim if result is some(taut) { taut.is_only_way(rig, fixed_directions, solutions) }

  if solutions.free.size != 1 { return none }
  found = solutions.free.value_at(0)

  // The equations hold with every sign reversed too, so go by a rope whose direction is known.
  log_rope = try rig.ropes.find_where(rope => rope.route.has(log))
  is_mirrored = (try found.get(log_rope)).negative
  as_taut(found, is_mirrored, fixed_directions)
}

// For each body, those that a strand on it leads back to.
fn bodies_behind(rig: Rig, directions: [Side]) -> List<List<Size>> {
  proved require rig.is_well_formed() and directions.size == rig.ropes.size
  claim result.size == rig.bodies.size
  claim every others in result {
    every other in others { other < rig.bodies.size }
  }

  claim every places: Vector {
    ordering.is_in_order(places.entries, result)
      == suits_ropes(places.entries, rig, directions, rig.ropes.size)
  }

  var behind = List.filled(rig.bodies.size, List<Size>())
  for index, rope in rig.ropes {
    for at in 1..rope.route.size {
      invariant every places: Vector {
        ordering.is_in_order(places.entries, behind)
          == (suits_ropes(places.entries, rig, directions, index)
            and alternates(places.entries, rope.route, directions[index], at))
      }

      (from, to) = (rope.route[at - 1], rope.route[at])
      (front, back) = if side_at(directions[index], at) == :ahead { (from, to) } else { (to, from) }
      behind[front].push(back)
    }
  }

  behind
}

// Gives each body a place, so that every strand runs the way that it pulls.
fn order_bodies(rig: Rig, directions: [Side]) -> List<Int> {
  proved require rig.is_well_formed() and directions.size == rig.ropes.size
  claim terminates
  claim if succeeds {
    result.size == rig.bodies.size and suits_ropes(result, rig, directions, rig.ropes.size)
  }

  claim every places: Vector {
    if suits_ropes(places.entries, rig, directions, rig.ropes.size) { succeeds }
  }

  // Starting from the blocks keeps those that don't depend on each other in their listed order.
  var bodies = List.filled_by(rig.bodies.size, body => Size(body))
  bodies.sort_by(body => rig.bodies[body].kind != :block)
  behind = bodies_behind(rig, directions)
  places = ordering.places_for(behind, bodies) catch cycle {
    // Only a block has strands on both sides, so a cycle has nothing else in it.
    fail Refusal.no_place(rig.bodies[cycle.body].name, rig.bodies[cycle.other].name)
  }

  places
}

pub fn solve(rig: Rig) -> Balanced {
  proved require rig.is_well_formed()

  // The answer is this rig's only balance, and its ropes let the log move.
  claim if succeeds {
    result.proposal.rig == rig and is_only_balance(result.proposal.exact())
  }

  claim if succeeds { result.proposal.exact().can_move() }

  // A rig that has just one balance is never refused.
  claim if has_single_balance(rig) { succeeds }

  // Nor does it stop the program, since `no_fault_found` is only reached for other rigs. The
  // recursion is the big-number library's, which halves its numbers at each level.
  claim never panics except [blame.no_fault_found, "deep recursion"]
  claim before blame.no_fault_found() { not has_single_balance(rig) }

  fixed_directions = fixed_directions_of(rig) catch refusal {
    proof wrong_side_cannot_balance(rig)
    fail refusal
  }

  equations = block_equations(rig, fixed_directions)
  horse_rope = rig.ropes.find_where(rope => rope.route.has(horse)) else panic("no horse")
  terms = equations.map(equation => equation.net_strands)
  solutions = Solutions.of(terms, rig.ropes.size, last: horse_rope)
  proof single_balance_is_found(rig, fixed_directions, equations, solutions)
  taut = only_taut_solution(rig, fixed_directions, solutions)
    else fail blame.explain(rig, fixed_directions, equations, solutions, horse_rope)

  proof balance_suits_ropes(rig, fixed_directions, equations, solutions, taut)
  spec found = taut
  proposal = Proposal { rig, places: order_bodies(rig, taut.directions), tensions: taut.tensions }
  proof found_balance_is_only(proposal.exact(), fixed_directions, equations, solutions, found)
  proof balance.only_balance_can_move(proposal.exact())
  Balanced.check(proposal) else panic("the solver's answer doesn't balance")
}
