// What it means for a rig to balance in just one way, and why such a rig is never locked solid.
part of balance

// The side on which a rope leaves its tied end. That settles the way that each of its strands runs.
pub spec fn Answer.direction(self, rope: Int) -> Side {
  if not 0 <= rope < @rig.ropes.size { return :ahead }
  route = @rig.ropes[rope].route
  if route.size >= 2 and entry(@places, route[1]) < entry(@places, route[0]) {
    :behind
  } else {
    :ahead
  }
}

// Each rope runs the same way in both, and has the same tension apart from the unit.
pub spec fn is_same_balance(a: Answer, b: Answer) -> Bool {
  every rope in 0..a.rig.ropes.size {
    a.direction(rope) == b.direction(rope)
      and entry(a.tensions, rope) * entry(b.tensions, 0)
        == entry(b.tensions, rope) * entry(a.tensions, 0)
  }
}

pub spec fn is_only_balance(answer: Answer) -> Bool {
  is_balanced(answer) and every other: Answer {
    if other.rig == answer.rig and is_balanced(other) { is_same_balance(answer, other) }
  }
}

pub spec fn has_single_balance(rig: Rig) -> Bool {
  any answer: Answer { answer.rig == rig and is_only_balance(answer) }
}

// For each rope, how many more of its strands pull `body` ahead than behind.
pub spec fn Answer.net_strands(self, body: Int) -> [Int] {
  @rig.ropes.map(rope => {
    strand_count(@places, rope.route, body, :ahead)
      - strand_count(@places, rope.route, body, :behind)
  })
}

// Whether these tensions, which needn't be positive, cancel on every block.
pub spec fn Answer.cancels(self, tensions: [Int]) -> Bool {
  every body in 0..@rig.bodies.size {
    if @rig.bodies[body].kind == :block { dot(@net_strands(body), tensions, @rig.ropes.size) == 0 }
  }
}

pub proof fn net_force_is_dot(answer: Answer, body: Int, ropes: Int) {
  require 0 <= ropes <= answer.rig.ropes.size, answer.tensions.size == answer.rig.ropes.size
  claim answer.force_of_first(ropes, body, :ahead) - answer.force_of_first(ropes, body, :behind)
    == dot(answer.net_strands(body), answer.tensions, ropes)

  if ropes > 0 { net_force_is_dot(answer, body, ropes - 1) }
}

// Taut ropes put a force on a body just if one of them has a strand there.
pub proof fn force_needs_strand(answer: Answer, body: Int, side: Side, ropes: Int) {
  require 0 <= ropes <= answer.rig.ropes.size, answer.tensions.size == answer.rig.ropes.size
  require every tension in answer.tensions { tension > 0 }
  claim answer.force_of_first(ropes, body, side) >= 0
  claim (answer.force_of_first(ropes, body, side) == 0) == every rope in 0..ropes {
    strand_count(answer.places, answer.rig.ropes[rope].route, body, side) == 0
  }

  if ropes > 0 { force_needs_strand(answer, body, side, ropes - 1) }
}

pub proof fn balance_cancels(answer: Answer) {
  require is_balanced(answer)
  claim answer.cancels(answer.tensions) and answer.rig.ropes.size > 0

  prove every body in 0..answer.rig.bodies.size {
    if answer.rig.bodies[body].kind == :block {
      dot(answer.net_strands(body), answer.tensions, answer.rig.ropes.size) == 0
    }
  } by {
    net_force_is_dot(answer, body, answer.rig.ropes.size)
  }
}

// Any other taut tensions that cancel on every block are a balance too.
proof fn retensioned_balances(answer: Answer, other: Answer) {
  require is_balanced(answer), other.rig == answer.rig, other.places == answer.places
  require other.tensions.size == answer.tensions.size, answer.cancels(other.tensions)
  require every tension in other.tensions { tension > 0 }
  claim is_balanced(other)

  ropes = answer.rig.ropes.size
  prove every body in 0..other.rig.bodies.size {
    is_steady(other.rig.bodies[body].kind, other.force(body, :behind), other.force(body, :ahead))
  } by {
    net_force_is_dot(other, body, ropes)
    force_needs_strand(answer, body, :ahead, ropes)
    force_needs_strand(answer, body, :behind, ropes)
    force_needs_strand(other, body, :ahead, ropes)
    force_needs_strand(other, body, :behind, ropes)
  }
}

// Tensions that cancel could be added to a large multiple of the only balance, and give a balance.
// So they're a multiple of it themselves.
pub proof fn only_multiples_cancel(answer: Answer, tensions: [Int]) {
  require is_only_balance(answer), answer.cancels(tensions)
  claim every rope in 0..answer.rig.ropes.size {
    entry(tensions, rope) * entry(answer.tensions, 0)
      == entry(answer.tensions, rope) * entry(tensions, 0)
  }

  ropes = answer.rig.ropes.size
  large = linear.largest_size(tensions, ropes) + 1
  other = Answer { ..answer, tensions: mix(answer.tensions, large, tensions, 1, ropes) }
  balance_cancels(answer)
  prove every body in 0..answer.rig.bodies.size {
    if answer.rig.bodies[body].kind == :block {
      dot(answer.net_strands(body), other.tensions, ropes) == 0
    }
  } by {
    dot_is_linear(
      answer.net_strands(body),
      answer.tensions,
      large,
      tensions,
      1,
      other.tensions,
      ropes,
    )
  }

  retensioned_balances(answer, other)
}

// The ropes let the log move, with no anchor shifting and every rope keeping its length.
pub spec fn Answer.can_move(self) -> Bool {
  any movement: Movement {
    @allows(movement.moves) and move_of(movement.moves, log) != 0
  }
}

// Let the horse and the log move in the ratio that the forces call for. If the blocks couldn't take
// up the rope that this needs, some tensions that cancel on them would do work on those two. But
// all such tensions are multiples of the balance, which does none.
pub proof fn only_balance_can_move(answer: Answer) {
  require is_only_balance(answer)
  claim answer.can_move()

  (bodies, ropes) = (answer.rig.bodies.size, answer.rig.ropes.size)
  rows = range_list(0, bodies).map(body => {
    if answer.rig.bodies[body].kind == :block { answer.net_strands(body) } else { [] }
  })

  on_log = dot(answer.net_strands(log), answer.tensions, ropes)
  on_horse = dot(answer.net_strands(horse), answer.tensions, ropes)
  net_force_is_dot(answer, horse, ropes)

  // The log moves by a multiple of this.
  prove on_horse != 0
  slack = mix(answer.net_strands(log), on_horse, answer.net_strands(horse), -on_log, ropes)
  linear.alternative_holds(rows, bodies, slack, ropes)
  match linear.alternative(rows, bodies, slack, ropes) {
    :sum(scale, weights) => {
      moves = range_list(0, bodies).map(body => match answer.rig.bodies[body].kind {
        :log => scale * on_horse
        :horse => -scale * on_log
        :block => -entry(weights, body)
        :anchor(_) => 0
      })

      prove every rope in 0..ropes {
        stretch(answer.places, answer.rig.ropes[rope].route, moves) == 0
      } by {
        work_undoes_stretch(answer.places, answer.rig.ropes[rope].route, moves)
        work_of_blocks(answer, rows, weights, moves, rope, bodies)
      }

      // This is the movement.
      movement_shows_it(answer, Movement { moves })
    }
    :outside(tensions) => {
      // This case can't arise: the tensions are a multiple of the balance, which does no work.
      prove answer.cancels(tensions)
      only_multiples_cancel(answer, tensions)
      dot_is_linear(
        answer.tensions,
        answer.net_strands(log),
        on_horse,
        answer.net_strands(horse),
        -on_log,
        slack,
        ropes,
      )
      linear.dot_of_multiple(
        slack,
        tensions,
        entry(answer.tensions, 0),
        answer.tensions,
        entry(tensions, 0),
        ropes,
      )
    }
  }
}

proof fn movement_shows_it(answer: Answer, movement: Movement) {
  require answer.allows(movement.moves), move_of(movement.moves, log) != 0
  claim answer.can_move()
}

// Splits the work that one rope does into that on the log, on the horse and on the blocks.
proof fn work_of_blocks(
  answer: Answer,
  rows: [List<Int>],
  weights: [Int],
  moves: [Int],
  rope: Int,
  bodies: Int,
) {
  require is_balanced(answer), 0 <= rope < answer.rig.ropes.size
  require horse < bodies <= answer.rig.bodies.size, rows.size == answer.rig.bodies.size
  require every body in 0..rows.size {
    kind = answer.rig.bodies[body].kind
    (if kind == :block {
      rows[body] == answer.net_strands(body) and move_of(moves, body) == -entry(weights, body)
    } else {
      rows[body].size == 0
    }) and if kind is :anchor(_) { move_of(moves, body) == 0 }
  }

  claim route_work(answer.places, answer.rig.ropes[rope].route, moves, bodies)
    == move_of(moves, log) * entry(answer.net_strands(log), rope)
      + move_of(moves, horse) * entry(answer.net_strands(horse), rope)
      - linear.column_sum(rows, weights, rope, bodies)

  if bodies > horse + 1 {
    work_of_blocks(answer, rows, weights, moves, rope, bodies - 1)
  }
}
