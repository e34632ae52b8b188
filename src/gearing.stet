// Works out how far each body moves along with the log, from the ropes' lengths.
//
// The unknowns are the bodies' moves. Each rope gives one equation in them, and so does each
// anchor.
part proofs/gearing

import big { Integer }
import ./balance {
  Answer, Balanced, Movement, Proposal, is_balanced, move_of, strand_count, stretch,
}
import ./elimination { Solution, Solutions, Terms, as_row, as_vector, meets, rows_of, value_of }
import ./linear { dot, entry }
import ./refusal { Refusal }
import ./rig { Kind, log }

pub spec fn values(numbers: [Integer]) -> [Int] { numbers.map(number => number.value()) }

// Whether the ropes let this body move while the log stands still.
pub spec fn is_loose(answer: Answer, body: Int) -> Bool {
  any movement: Movement {
    answer.allows(movement.moves)
      and move_of(movement.moves, log) == 0
      and move_of(movement.moves, body) != 0
  }
}

// The ropes allow these moves, which take the log ahead, and no others but their multiples.
pub spec fn are_only_moves(answer: Answer, moves: [Int]) -> Bool {
  moves.size == answer.rig.bodies.size
    and move_of(moves, log) > 0
    and answer.allows(moves)
    and every other: Movement {
      if answer.allows(other.moves) {
        every body in 0..moves.size {
          move_of(other.moves, body) * move_of(moves, log)
            == move_of(moves, body) * move_of(other.moves, log)
        }
      }
    }
}

// An anchor's move is 0. This asks nothing of any other body.
fn stay_terms(kind: Kind, body: Size) -> Terms {
  claim are_stay_terms(result, kind, body)

  var terms = Terms()
  if kind is :anchor(_) { terms[body] = 1 }
  terms
}

// How much slack a rope gains as each body moves one step ahead.
fn slack_terms(proposal: Proposal, route: [Size]) -> Terms {
  claim are_slack_terms(result, proposal.places, route, proposal.rig.bodies.size)

  var terms = Terms()
  for body in 0..proposal.rig.bodies.size {
    invariant every key, _ in terms { key < body }

    net = proposal.count_strands(route, body, :ahead) - proposal.count_strands(route, body, :behind)
    if net != 0 { terms[body] = net }
  }

  terms
}

// Moves meet these just if they shift no anchor, and keep every rope's length.
fn move_equations(proposal: Proposal) -> List<Terms> {
  claim are_move_equations(result, proposal.exact())

  bodies = proposal.rig.bodies
  List.filled_by(bodies.size, body => stay_terms(bodies[body].kind, body))
    + proposal.rig.ropes.map(rope => slack_terms(proposal, rope.route))
}

// Returns how far ahead each body moves, in some unit, while the log moves ahead. Fails if a block
// could move while the log stands still.
pub fn steps_of(balanced: Balanced) -> List<Integer> {
  spec answer = balanced.proposal.exact()
  claim if succeeds { are_only_moves(answer, values(result)) }
  claim if fails Refusal(refusal) {
    refusal is :free_to_slide(name)
      and any index, body in answer.rig.bodies { body.name == name and is_loose(answer, index) }
  }

  bodies = balanced.proposal.rig.bodies
  equations = move_equations(balanced.proposal)
  solutions = Solutions.of(equations, bodies.size, last: log)
  with_log = solutions.free.get(log) else panic("a rig that's solved isn't locked")

  // Only a block can be loose, since the log's travel sets the horse's.
  for index, body in bodies {
    invariant every mover, _ in solutions.free { mover == log or mover >= index }

    for mover, moves in solutions.free {
      if mover != log and moves.get(index) is some(step) and not step.is_zero() {
        proof other_way_is_loose(answer, equations, solutions, mover, moves, index)
        fail Refusal.free_to_slide(body.name)
      }
    }
  }

  sign = with_log[log].sign()
  steps =
    List.filled_by(bodies.size, body => with_log.get(body)?.mul_int(sign) else Integer.from_int(0))
  proof only_way_is_only_moves(answer, equations, solutions, with_log, sign, values(steps))
  steps
}
