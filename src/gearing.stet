// Works out how far each body moves along with the log, from the ropes' lengths.
//
// Each rope gives one equation in the bodies' moves, as each block gives one in the ropes'
// tensions. So the same elimination solves them, with a body wherever it speaks of a rope.
import big { Integer }
import ./balance { Balanced, Proposal }
import ./elimination { Solutions, Terms }
import ./refusal { Refusal }
import ./rig { log }

// How much slack a rope gains as each body moves one step ahead.
fn slack_terms(proposal: Proposal, route: [Size]) -> Terms {
  var terms = Terms()
  for body in 0..proposal.rig.bodies.size {
    net = proposal.count_strands(route, body, :ahead) - proposal.count_strands(route, body, :behind)
    if net != 0 { terms[body] = net }
  }

  terms
}

// The moves that shift no anchor, and keep every rope's length.
fn allowed_moves(proposal: Proposal) -> Solutions {
  var solutions = Solutions(proposal.rig.bodies.size)
  for index, body in proposal.rig.bodies {
    if body.kind is not :anchor(_) { continue }
    var stays = Terms()
    stays[index] = 1
    solutions.narrow(stays, log)
  }

  for rope in proposal.rig.ropes { solutions.narrow(slack_terms(proposal, rope.route), log) }
  solutions
}

// Returns how far ahead each body moves, in some unit, while the log moves ahead. Fails if a block
// could move while the log stands still.
pub fn steps_of(balanced: Balanced) -> List<Integer> {
  bodies = balanced.proposal.rig.bodies
  solutions = allowed_moves(balanced.proposal)
  for index, body in bodies {
    is_loose = solutions.free.any((mover, moves) => {
      mover != log and moves.get(index) is some(step) and not step.is_zero()
    })

    if body.kind == :block and is_loose { fail Refusal.free_to_slide(body.name) }
  }

  moves = solutions.free.get(log) else panic("a rig that's solved isn't locked")
  sign = moves[log].sign()
  List.filled_by(bodies.size, body => moves.get(body)?.mul_int(sign) else Integer.from_int(0))
}
