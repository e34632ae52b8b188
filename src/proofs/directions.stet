// Ties the equations, which go by each rope's direction, to a balance, which goes by where the
// bodies stand.
part of solver

// The strands between the first `stops` stops run by turns toward `direction` and away from it.
spec fn alternates(places: [Int], route: [Size], direction: Side, stops: Int) -> Bool {
  every at in 1..min(stops, route.size) {
    (from, to) = (entry(places, route[at - 1]), entry(places, route[at]))
    if (at % 2 == 1) == (direction == :ahead) { from < to } else { to < from }
  }
}

spec fn runs_from(places: [Int], route: [Size], direction: Side) -> Bool {
  (every stop in route { stop < places.size }) and alternates(places, route, direction, route.size)
}

proof fn reeved_rope_alternates(answer: Answer, rope: Size) {
  require answer.rig.is_well_formed(), rope < answer.rig.ropes.size
  require is_reeved(answer.places, answer.rig.ropes[rope].route)
  claim runs_from(answer.places, answer.rig.ropes[rope].route, answer.direction(rope))
}

proof fn net_count_is_net_strands(
  places: [Int],
  rope: Rope,
  direction: Side,
  guess: Side,
  body: Int,
  strands: Int,
) {
  require runs_from(places, rope.route, direction), 0 <= strands < rope.route.size
  claim strand_count(places, rope.route[..strands + 1], body, :ahead)
      - strand_count(places, rope.route[..strands + 1], body, :behind)
    == if direction == guess {
      net_count(rope, guess, body, strands)
    } else {
      -net_count(rope, guess, body, strands)
    }

  if strands > 0 {
    net_count_is_net_strands(places, rope, direction, guess, body, strands - 1)
  }
}

// Whether a rope with this direction leaves `body` toward `side`, at one of its first stops.
spec fn leaves_toward(rope: Rope, direction: Side, body: Int, side: Side, stops: Int) -> Bool {
  any at, stop in rope.route {
    at < stops and stop == body and side_at(direction, at) == side
  }
}

proof fn strands_come_from_stops(
  places: [Int],
  rope: Rope,
  direction: Side,
  body: Int,
  side: Side,
  stops: Int,
) {
  require runs_from(places, rope.route, direction), 2 <= stops <= rope.route.size
  claim (strand_count(places, rope.route[..stops], body, side) > 0)
    == leaves_toward(rope, direction, body, side, stops)

  if stops > 2 {
    strands_come_from_stops(places, rope, direction, body, side, stops - 1)
  }
}

// Every rope is taut and turns back at each wheel, though the blocks may not balance.
spec fn is_taut_and_reeved(answer: Answer) -> Bool {
  answer.rig.is_well_formed()
    and answer.places.size == answer.rig.bodies.size
    and answer.tensions.size == answer.rig.ropes.size
    and (every tension in answer.tensions { tension > 0 })
    and every index, rope in answer.rig.ropes {
      runs_from(answer.places, rope.route, answer.direction(index))
    }
}

proof fn balance_is_taut_and_reeved(answer: Answer) {
  require answer.rig.is_well_formed(), is_balanced(answer)
  claim is_taut_and_reeved(answer)

  prove every index, rope in answer.rig.ropes {
    runs_from(answer.places, rope.route, answer.direction(index))
  } by {
    reeved_rope_alternates(answer, index)
  }
}

proof fn force_comes_from_stops(answer: Answer, body: Int, side: Side) {
  require is_taut_and_reeved(answer)
  claim answer.force(body, side) >= 0
  claim (answer.force(body, side) > 0) == any index, rope in answer.rig.ropes {
    leaves_toward(rope, answer.direction(index), body, side, rope.route.size)
  }

  prove every index, rope in answer.rig.ropes {
    (strand_count(answer.places, rope.route, body, side) > 0)
      == leaves_toward(rope, answer.direction(index), body, side, rope.route.size)
  } by {
    strands_come_from_stops(
      answer.places,
      rope,
      answer.direction(index),
      body,
      side,
      rope.route.size,
    )
  }
}

spec fn has_right_directions(answer: Answer) -> Bool {
  every index, rope in answer.rig.ropes { may_run(answer.rig, rope, answer.direction(index)) }
}

spec fn reaches_log(rig: Rig) -> Bool {
  any rope in rig.ropes { rope.route.has(log) }
}

proof fn balance_has_right_directions(answer: Answer) {
  require answer.rig.is_well_formed(), is_balanced(answer)
  claim has_right_directions(answer) and reaches_log(answer.rig)

  balance_is_taut_and_reeved(answer)
  force_comes_from_stops(answer, log, :ahead)
  prove every index, rope in answer.rig.ropes {
    may_run(answer.rig, rope, answer.direction(index))
  } by {
    prove every at, stop in rope.route {
      if strand_side(answer.rig.bodies[stop].kind) is some(side) {
        side == side_at(answer.direction(index), at)
      }
    } by {
      side = side_at(answer.direction(index), at)
      force_comes_from_stops(answer, stop, side)
    }
  }
}

// The converse: the log, the horse and the anchors ask for no more than that.
proof fn right_directions_balance(answer: Answer) {
  require is_taut_and_reeved(answer), has_right_directions(answer), reaches_log(answer.rig)
  require answer.cancels(answer.tensions)
  claim is_balanced(answer)

  prove every body in 0..answer.rig.bodies.size {
    is_steady(answer.rig.bodies[body].kind, answer.force(body, :behind), answer.force(body, :ahead))
  } by {
    body_is_steady(answer, body)
  }
}

proof fn body_is_steady(answer: Answer, body: Size) {
  require is_taut_and_reeved(answer), has_right_directions(answer), reaches_log(answer.rig)
  require answer.cancels(answer.tensions), body < answer.rig.bodies.size
  claim is_steady(
    answer.rig.bodies[body].kind,
    answer.force(body, :behind),
    answer.force(body, :ahead),
  )

  kind = answer.rig.bodies[body].kind
  if kind == :block {
    balance.net_force_is_dot(answer, body, answer.rig.ropes.size)
    return
  }

  force_comes_from_stops(answer, body, :ahead)
  force_comes_from_stops(answer, body, :behind)
  if kind == :horse {
    prove answer.force(body, :ahead) == 0 or answer.force(body, :behind) == 0
  }
}

// Turns the sign of each rope whose direction isn't the one that was guessed.
spec fn signed(answer: Answer, fixed_directions: [Side?], tensions: [Int]) -> [Int] {
  claim every rope in 0..answer.rig.ropes.size {
    entry(result, rope)
      == if answer.direction(rope) == guessed_direction(fixed_directions, rope) {
        entry(tensions, rope)
      } else {
        -entry(tensions, rope)
      }
  }

  range_list(0, answer.rig.ropes.size).map(rope => {
    if answer.direction(rope) == guessed_direction(fixed_directions, rope) {
      entry(tensions, rope)
    } else {
      -entry(tensions, rope)
    }
  })
}

spec fn block_rows(equations: [Equation], rope_count: Size) -> [List<Int>] {
  rows_of(equations.map(equation => equation.net_strands), rope_count)
}

// Tensions cancel on every block just if, with those signs, they meet the equations.
proof fn canceling_is_meeting(
  answer: Answer,
  fixed_directions: [Side?],
  equations: [Equation],
  tensions: [Int],
  vector: [Int],
) {
  require is_taut_and_reeved(answer), are_block_equations(equations, answer.rig, fixed_directions)
  require every rope in 0..answer.rig.ropes.size {
    entry(vector, rope) == entry(signed(answer, fixed_directions, tensions), rope)
  }

  claim answer.cancels(tensions)
    == meets(vector, block_rows(equations, answer.rig.ropes.size), answer.rig.ropes.size)

  size = answer.rig.ropes.size
  prove every at, equation in equations {
    dot(answer.net_strands(equation.block), tensions, size)
      == dot(block_rows(equations, size)[at], vector, size)
  } by {
    row = as_row(equation.net_strands, size)
    prove every index, rope in answer.rig.ropes {
      entry(answer.net_strands(equation.block), index) * entry(tensions, index)
        == entry(row, index) * entry(vector, index)
    } by {
      guess = guessed_direction(fixed_directions, index)
      net_count_is_net_strands(
        answer.places,
        rope,
        answer.direction(index),
        guess,
        equation.block,
        rope.route.size - 1,
      )
      prove entry(row, index) == net_count(rope, guess, equation.block, rope.route.size - 1)
    }
  }
}

// The equations say all that there is to a balance, once each rope has a right direction.
proof fn balancing_is_meeting(answer: Answer, fixed_directions: [Side?], equations: [Equation]) {
  require is_taut_and_reeved(answer), are_block_equations(equations, answer.rig, fixed_directions)

  spec size = answer.rig.ropes.size
  claim is_balanced(answer)
    == (has_right_directions(answer)
      and reaches_log(answer.rig)
      and meets(
        signed(answer, fixed_directions, answer.tensions),
        block_rows(equations, size),
        size,
      ))

  canceling_is_meeting(
    answer,
    fixed_directions,
    equations,
    answer.tensions,
    signed(answer, fixed_directions, answer.tensions),
  )
  if is_balanced(answer) {
    balance_has_right_directions(answer)
  } else if has_right_directions(answer)
      and reaches_log(answer.rig)
      and answer.cancels(answer.tensions) {
    right_directions_balance(answer)
  }
}
