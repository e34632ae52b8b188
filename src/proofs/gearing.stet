// Why the solutions of the bodies' equations are just the moves that the ropes allow.
part of gearing

spec fn are_stay_terms(terms: Terms, kind: Kind, body: Int) -> Bool {
  every other: Size {
    (terms.get(other) else 0) == if other == body and kind is :anchor(_) { 1 } else { 0 }
  }
}

spec fn are_slack_terms(terms: Terms, places: [Int], route: [Size], bodies: Size) -> Bool {
  every body in 0..bodies {
    (terms.get(body) else 0)
      == strand_count(places, route, body, :ahead) - strand_count(places, route, body, :behind)
  }
}

spec fn are_move_equations(equations: [Terms], answer: Answer) -> Bool {
  bodies = answer.rig.bodies
  equations.size == bodies.size + answer.rig.ropes.size
    and (every index, body in bodies { are_stay_terms(equations[index], body.kind, index) })
    and every index, rope in answer.rig.ropes {
      are_slack_terms(equations[bodies.size + index], answer.places, rope.route, bodies.size)
    }
}

spec fn is_solved(answer: Answer, equations: [Terms], solutions: Solutions) -> Bool {
  is_balanced(answer)
    and are_move_equations(equations, answer)
    and solutions.unknown_count == answer.rig.bodies.size
    and solutions.solves(rows_of(equations, solutions.unknown_count))
}

proof fn stay_row_is_move(
  terms: Terms,
  kind: Kind,
  body: Int,
  moves: [Int],
  size: Size,
  count: Int,
) {
  require are_stay_terms(terms, kind, body), 0 <= count <= size
  claim dot(as_row(terms, size), moves, count)
    == if 0 <= body < count and kind is :anchor(_) { move_of(moves, body) } else { 0 }

  if count > 0 { stay_row_is_move(terms, kind, body, moves, size, count - 1) }
}

proof fn meeting_is_allowed(answer: Answer, equations: [Terms], moves: [Int]) {
  require is_balanced(answer), are_move_equations(equations, answer)
  claim meets(moves, rows_of(equations, answer.rig.bodies.size), answer.rig.bodies.size)
    == answer.allows(moves)

  size = answer.rig.bodies.size
  rows = rows_of(equations, size)
  prove every index, body in answer.rig.bodies {
    dot(rows[index], moves, size) == if body.kind is :anchor(_) { move_of(moves, index) } else { 0 }
  } by {
    stay_row_is_move(equations[index], body.kind, index, moves, size, size)
  }

  prove every index, rope in answer.rig.ropes {
    dot(rows[size + index], moves, size) == -stretch(answer.places, rope.route, moves)
  } by {
    balance.slack_undoes_stretch(answer.places, rope.route, rows[size + index], moves)
  }

  prove if answer.allows(moves) {
    every at in size..rows.size {
      stretch(answer.places, answer.rig.ropes[at - size].route, moves) == 0
        and dot(rows[at], moves, size) == 0
    }
  }
}

proof fn other_way_is_loose(
  answer: Answer,
  equations: [Terms],
  solutions: Solutions,
  mover: Size,
  way: Solution,
  body: Size,
) {
  require is_solved(answer, equations, solutions), solutions.free.has(log), mover != log
  require solutions.free.get(mover) is some(found) and identical(found, way)
  require value_of(way, body) != 0, body < solutions.unknown_count
  claim is_loose(answer, body)

  movement = Movement { moves: as_vector(way, solutions.unknown_count) }
  meeting_is_allowed(answer, equations, movement.moves)
}

proof fn only_way_is_only_moves(
  answer: Answer,
  equations: [Terms],
  solutions: Solutions,
  way: Solution,
  sign: Int,
  moves: [Int],
) {
  require is_solved(answer, equations, solutions), every mover, _ in solutions.free { mover == log }
  require solutions.free.get(log) is some(found) and identical(found, way)
  require moves.size == solutions.unknown_count, move_of(moves, log) > 0, sign == 1 or sign == -1
  require every body in 0..moves.size { entry(moves, body) == sign * value_of(way, body) }
  claim are_only_moves(answer, moves)

  size = solutions.unknown_count
  rows = rows_of(equations, size)
  prove every row in rows { dot(row, moves, size) == 0 } by {
    linear.dot_of_multiple(row, moves, 1, as_vector(way, size), sign, size)
  }

  meeting_is_allowed(answer, equations, moves)
  prove every other: Movement {
    if answer.allows(other.moves) {
      every body in 0..moves.size {
        move_of(other.moves, body) * move_of(moves, log)
          == move_of(moves, body) * move_of(other.moves, log)
      }
    }
  } by {
    // Moves that the ropes allow meet the equations, so they're a multiple of the only way.
    meeting_is_allowed(answer, equations, other.moves)
    elimination.is_multiple_of_way(solutions, rows, other.moves, log, way)
  }
}
