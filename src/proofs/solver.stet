// Why the solver finds a rig's only balance, and refuses every other rig.
part of solver

spec fn are_fixed_directions(rig: Rig, fixed_directions: [Side?]) -> Bool {
  fixed_directions.size == rig.ropes.size
    and every index, rope in rig.ropes { is_fixed_direction(rig, rope, fixed_directions[index]) }
}

// All that `solve` has worked out, once it has solved the equations.
spec fn is_solved(
  rig: Rig,
  fixed_directions: [Side?],
  equations: [Equation],
  solutions: Solutions,
) -> Bool {
  rig.is_well_formed()
    and are_fixed_directions(rig, fixed_directions)
    and are_block_equations(equations, rig, fixed_directions)
    and solutions.unknown_count == rig.ropes.size
    and solutions.solves(block_rows(equations, rig.ropes.size))
}

spec fn oriented(way: Solution, is_mirrored: Bool, rope: Int) -> Int {
  if is_mirrored { -value_of(way, rope) } else { value_of(way, rope) }
}

spec fn can_be_taut(way: Solution, is_mirrored: Bool, fixed_directions: [Side?]) -> Bool {
  every rope, fixed in fixed_directions {
    oriented(way, is_mirrored, rope) > 0 or (oriented(way, is_mirrored, rope) < 0 and fixed is none)
  }
}

// Its first `count` ropes have the tensions of `way`, with each sign turned into a direction.
spec fn Taut.follows(
  self,
  way: Solution,
  is_mirrored: Bool,
  fixed_directions: [Side?],
  count: Int,
) -> Bool {
  @tensions.size == count
    and @directions.size == count
    and count <= fixed_directions.size
    and every rope in 0..count {
      tension = @tensions[rope].value()
      tension > 0
        and if @directions[rope] == guessed_direction(fixed_directions, rope) {
          oriented(way, is_mirrored, rope) == tension
        } else {
          oriented(way, is_mirrored, rope) == -tension and fixed_directions[rope] is none
        }
    }
}

spec fn has_taut_way(rig: Rig, fixed_directions: [Side?], solutions: Solutions) -> Bool {
  reaches_log(rig)
    and solutions.free.size == 1
    and (can_be_taut(solutions.free.value_at(0), false, fixed_directions)
      or can_be_taut(solutions.free.value_at(0), true, fixed_directions))
}

spec fn Taut.is_only_way(self, rig: Rig, fixed_directions: [Side?], solutions: Solutions) -> Bool {
  reaches_log(rig)
    and solutions.free.size == 1
    and (@follows(solutions.free.value_at(0), false, fixed_directions, rig.ropes.size)
      or @follows(solutions.free.value_at(0), true, fixed_directions, rig.ropes.size))
}

// The first `count` ropes run as `directions` says.
spec fn suits_ropes(places: [Int], rig: Rig, directions: [Side], count: Int) -> Bool {
  every index, rope in rig.ropes {
    if index < count and index < directions.size {
      alternates(places, rope.route, directions[index], rope.route.size)
    }
  }
}

proof fn log_fixes_direction(rig: Rig, fixed_directions: [Side?], rope: Size) {
  require rig.is_well_formed(), are_fixed_directions(rig, fixed_directions)
  require rope < rig.ropes.size, rig.ropes[rope].route.has(log)
  claim fixed_directions[rope] is not none
}

proof fn wrong_side_cannot_balance(rig: Rig) {
  require rig.is_well_formed()
  require any rope in rig.ropes {
    not may_run(rig, rope, :ahead) and not may_run(rig, rope, :behind)
  }

  claim not has_single_balance(rig)

  prove every answer: Answer {
    if answer.rig == rig { not is_balanced(answer) }
  } by {
    if is_balanced(answer) { balance_has_right_directions(answer) }
  }
}

// A balance is a solution, in which each rope that has a fixed direction keeps to it.
proof fn balance_is_solution(
  answer: Answer,
  fixed_directions: [Side?],
  equations: [Equation],
  solutions: Solutions,
) {
  require is_solved(answer.rig, fixed_directions, equations, solutions), is_balanced(answer)

  spec size = answer.rig.ropes.size
  claim is_taut_and_reeved(answer) and reaches_log(answer.rig) and size > 0
  claim meets(signed(answer, fixed_directions, answer.tensions), block_rows(equations, size), size)
  claim every rope, fixed in fixed_directions {
    fixed is none or answer.direction(rope) == guessed_direction(fixed_directions, rope)
  }

  balance_is_taut_and_reeved(answer)
  balancing_is_meeting(answer, fixed_directions, equations)
}

// If a rig has just one balance, each way that's left is a multiple of it.
proof fn way_is_multiple(
  answer: Answer,
  fixed_directions: [Side?],
  equations: [Equation],
  solutions: Solutions,
  own: Size,
  way: Solution,
) {
  require is_solved(answer.rig, fixed_directions, equations, solutions), is_only_balance(answer)
  require solutions.free.get(own) is some(found) and identical(found, way)
  claim every rope in 0..answer.rig.ropes.size { value_of(way, rope) != 0 }
  claim can_be_taut(way, false, fixed_directions) or can_be_taut(way, true, fixed_directions)

  size = answer.rig.ropes.size
  balance_is_solution(answer, fixed_directions, equations, solutions)
  tensions = signed(answer, fixed_directions, as_vector(way, size))
  canceling_is_meeting(answer, fixed_directions, equations, tensions, as_vector(way, size))
  balance.only_multiples_cancel(answer, tensions)
  prove own < size and entry(tensions, own) != 0
  prove entry(tensions, 0) != 0
  prove every rope in 0..size {
    entry(tensions, rope) != 0 and (entry(tensions, rope) > 0) == (entry(tensions, 0) > 0)
  } by {
    same_sign(
      entry(tensions, rope),
      entry(answer.tensions, 0),
      entry(tensions, 0),
      entry(answer.tensions, rope),
    )
  }

  prove can_be_taut(way, entry(tensions, 0) < 0, fixed_directions)
}

proof fn same_sign(a: Int, a_factor: Int, b: Int, b_factor: Int) {
  require a * a_factor == b * b_factor, a_factor > 0, b_factor > 0
  claim (a > 0) == (b > 0) and (a < 0) == (b < 0)
}

proof fn single_balance_is_found(
  rig: Rig,
  fixed_directions: [Side?],
  equations: [Equation],
  solutions: Solutions,
) {
  require is_solved(rig, fixed_directions, equations, solutions)
  claim if has_single_balance(rig) { has_taut_way(rig, fixed_directions, solutions) }

  prove every answer: Answer {
    if answer.rig == rig and is_only_balance(answer) {
      has_taut_way(rig, fixed_directions, solutions)
    }
  } by {
    balance_is_solution(answer, fixed_directions, equations, solutions)

    // Some rope is free, since otherwise the balance would load nothing.
    prove solutions.free.size > 0

    // A way that loads every rope leaves no other free.
    way_is_multiple(
      answer,
      fixed_directions,
      equations,
      solutions,
      solutions.free.key_at(0),
      solutions.free.value_at(0),
    )
    if solutions.free.size > 1 {
      prove value_of(solutions.free.value_at(1), solutions.free.key_at(1)) != 0
    }
  }
}

// Any balance is the one way that's left, so it has the same directions, and tensions in
// proportion.
proof fn balance_is_taut_way(
  answer: Answer,
  fixed_directions: [Side?],
  equations: [Equation],
  solutions: Solutions,
  taut: Taut,
) {
  require is_solved(answer.rig, fixed_directions, equations, solutions), is_balanced(answer)
  require taut.is_only_way(answer.rig, fixed_directions, solutions)
  claim every rope in 0..answer.rig.ropes.size {
    answer.direction(rope) == taut.directions[rope]
      and taut.tensions[rope].value() * answer.tensions[0]
        == answer.tensions[rope] * taut.tensions[0].value()
  }

  size = answer.rig.ropes.size
  balance_is_solution(answer, fixed_directions, equations, solutions)
  (own, way) = (solutions.free.key_at(0), solutions.free.value_at(0))
  vector = signed(answer, fixed_directions, answer.tensions)
  elimination.is_multiple_of_way(solutions, block_rows(equations, size), vector, own, way)

  is_mirrored = not taut.follows(way, false, fixed_directions, size)
  prove taut.follows(way, is_mirrored, fixed_directions, size)
  log_rope = answer.rig.ropes.find_where(rope => rope.route.has(log)) else 0
  log_fixes_direction(answer.rig, fixed_directions, log_rope)
  (ours, theirs) = (oriented(way, is_mirrored, log_rope), entry(vector, log_rope))
  prove ours > 0 and theirs > 0
  prove every rope in 0..size {
    answer.direction(rope) == taut.directions[rope]
      and answer.tensions[rope] * ours == taut.tensions[rope].value() * theirs
  } by {
    in_proportion(
      entry(vector, rope),
      value_of(way, rope),
      theirs,
      value_of(way, log_rope),
      entry(vector, own),
      value_of(way, own),
    )
    same_sign(entry(vector, rope), ours, oriented(way, is_mirrored, rope), theirs)
  }
}

// If a : b and c : d are both e : f, they're the same.
proof fn in_proportion(a: Int, b: Int, c: Int, d: Int, e: Int, f: Int) {
  require a * f == b * e, c * f == d * e, f != 0
  claim a * d == b * c
}

proof fn balance_suits_ropes(
  rig: Rig,
  fixed_directions: [Side?],
  equations: [Equation],
  solutions: Solutions,
  taut: Taut,
) {
  require is_solved(rig, fixed_directions, equations, solutions),
    taut.is_only_way(rig, fixed_directions, solutions)
  claim every answer: Answer {
    if answer.rig == rig and is_balanced(answer) {
      suits_ropes(Vector { entries: answer.places }.entries, rig, taut.directions, rig.ropes.size)
    }
  } by {
    balance_is_taut_and_reeved(answer)
    balance_is_taut_way(answer, fixed_directions, equations, solutions, taut)
  }
}

proof fn found_balance_is_only(
  answer: Answer,
  fixed_directions: [Side?],
  equations: [Equation],
  solutions: Solutions,
  taut: Taut,
) {
  require is_solved(answer.rig, fixed_directions, equations, solutions),
    taut.is_only_way(answer.rig, fixed_directions, solutions)
  require answer.places.size == answer.rig.bodies.size,
    suits_ropes(answer.places, answer.rig, taut.directions, answer.rig.ropes.size)
  require answer.tensions == taut.tensions.map(tension => tension.value())
  claim is_only_balance(answer)

  size = answer.rig.ropes.size
  prove every rope in 0..size { answer.direction(rope) == taut.directions[rope] }

  way = solutions.free.value_at(0)
  sign = if taut.follows(way, false, fixed_directions, size) { 1 } else { -1 }
  vector = signed(answer, fixed_directions, answer.tensions)

  prove every row in block_rows(equations, size) { dot(row, vector, size) == 0 } by {
    linear.dot_of_multiple(row, vector, 1, as_vector(way, size), sign, size)
  }

  balancing_is_meeting(answer, fixed_directions, equations)

  prove every other: Answer {
    if other.rig == answer.rig and is_balanced(other) { balance.is_same_balance(answer, other) }
  } by {
    balance_is_taut_way(other, fixed_directions, equations, solutions, taut)
  }
}
