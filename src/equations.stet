// Turns a rig into one equation for each block, in the signed tensions of its ropes.
//
// A rope's direction is the side on which it leaves its tied end. It turns back at each wheel, so
// that settles the way that all of its strands run. If the rope meets the log or an anchor, that
// fixes the direction. If not, we guess, and a negative tension tells us that the rope runs the
// other way. So one set of equations gives both the tensions and the directions.
import ./elimination { Terms }
import ./refusal { Refusal }
import ./rig { Rig, Rope, Side, is_route, strand_side }

// For each rope that pulls on a block, how many more of its strands pull ahead than behind.
pub data Equation { block: Size, net_strands: Terms }

// The side on which a rope leaves its stop number `at`.
pub fn side_at(direction: Side, at: Int) -> Side {
  if at % 2 == 0 { direction } else { direction.opposite() }
}

// Whether a rope with this direction leaves each anchor and the log on the right side.
pub spec fn may_run(rig: Rig, rope: Rope, direction: Side) -> Bool {
  every at, stop in rope.route {
    if rig.bodies.get(stop) is some(body) and strand_side(body.kind) is some(side) {
      side == side_at(direction, at)
    }
  }
}

pub spec fn is_fixed_direction(rig: Rig, rope: Rope, fixed: Side?) -> Bool {
  may_run(rig, rope, :ahead) == (fixed != :behind)
    and may_run(rig, rope, :behind) == (fixed != :ahead)
}

// Returns the side on which a rope has to leave its tied end, or none if either will do.
pub fn fixed_direction(rig: Rig, rope: Rope) -> Side? {
  proved require is_route(rope.route, rig.bodies.size)
  claim never panics
  claim if succeeds { is_fixed_direction(rig, rope, result) }
  claim if fails {
    not may_run(rig, rope, :ahead) and not may_run(rig, rope, :behind)
  }

  var direction: Side? = none
  for at, stop in rope.route {
    side = strand_side(rig.bodies[stop].kind) else continue
    needed = side_at(side, at)
    if direction == needed.opposite() {
      from = rig.bodies[rope.route[at - 1]].name
      fail Refusal.wrong_side(rope.name, from, rig.bodies[stop].name)
    }

    direction = needed
  }

  direction
}

// How many more of the first `strands` strands of a rope pull `body` ahead than behind.
pub spec fn net_count(rope: Rope, direction: Side, body: Int, strands: Int) -> Int {
  claim -max(strands, 0) <= result <= max(strands, 0)

  if strands <= 0 or strands >= rope.route.size { return 0 }
  heading = side_at(direction, strands - 1).sign()
  net_count(rope, direction, body, strands - 1)
    + (if rope.route[strands - 1] == body { heading } else { 0 })
    - if rope.route[strands] == body { heading } else { 0 }
}

// The direction that the equations take a rope to have.
pub spec fn guessed_direction(fixed_directions: [Side?], rope: Int) -> Side {
  if fixed_directions.get(rope) is some(some(side)) { side } else { :ahead }
}

// Whether these are the terms for `body` from the first `count` ropes.
pub spec fn are_terms_of(
  terms: Terms,
  rig: Rig,
  fixed_directions: [Side?],
  body: Int,
  count: Int,
) -> Bool {
  (every rope, _ in terms { rope < count }) and every index, rope in rig.ropes {
    if index < count {
      (terms.get(index) else 0)
        == net_count(rope, guessed_direction(fixed_directions, index), body, rope.route.size - 1)
    }
  }
}

pub spec fn are_block_equations(
  equations: [Equation],
  rig: Rig,
  fixed_directions: [Side?],
) -> Bool {
  (every equation in equations {
    rig.bodies.get(equation.block)?.kind == :block
      and are_terms_of(equation.net_strands, rig, fixed_directions, equation.block, rig.ropes.size)
  })
    and every index, body in rig.bodies {
      if body.kind == :block {
        any equation in equations { equation.block == index }
      }
    }
}

// Adds the strands of rope number `index` to the terms of each body.
fn add_rope(edit terms_by_body: List<Terms>, rope: Rope, index: Size, direction: Side) {
  proved require is_route(rope.route, terms_by_body.size)
  proved require every terms in terms_by_body { not terms.has(index) }
  claim never panics
  claim has_added(old terms_by_body, terms_by_body, rope, index, direction, rope.route.size - 1)

  for at in 1..rope.route.size {
    invariant has_added(old terms_by_body, terms_by_body, rope, index, direction, at - 1)

    heading = side_at(direction, at - 1).sign()
    terms_by_body[rope.route[at - 1]].get_or_insert(index, 0) += heading
    terms_by_body[rope.route[at]].get_or_insert(index, 0) -= heading
  }
}

spec fn has_added(
  before: [Terms],
  after: [Terms],
  rope: Rope,
  index: Size,
  direction: Side,
  strands: Int,
) -> Bool {
  after.size == before.size and every body, terms in after {
    (terms.get(index) else 0) == net_count(rope, direction, body, strands) and every other: Size {
      other == index or terms.get(other) == before[body].get(other)
    }
  }
}

pub fn block_equations(rig: Rig, fixed_directions: [Side?]) -> List<Equation> {
  proved require rig.is_well_formed() and fixed_directions.size == rig.ropes.size
  claim never panics
  claim are_block_equations(result, rig, fixed_directions)

  var terms_by_body = List.filled(rig.bodies.size, Terms())
  for index, rope in rig.ropes {
    invariant terms_by_body.size == rig.bodies.size
    invariant every body, terms in terms_by_body {
      are_terms_of(terms, rig, fixed_directions, body, index)
    }

    add_rope(edit terms_by_body, rope, index, fixed_directions[index] else :ahead)
  }

  var equations = List<Equation>()
  for block, terms in terms_by_body {
    invariant every equation in equations {
      rig.bodies.get(equation.block)?.kind == :block
        and are_terms_of(
          equation.net_strands, rig, fixed_directions, equation.block, rig.ropes.size,
        )
    }

    invariant every earlier in 0..block {
      if rig.bodies[earlier].kind == :block {
        any equation in equations { equation.block == earlier }
      }
    }

    if rig.bodies[block].kind != :block { continue }
    equations.push(Equation { block, net_strands: terms.filter((_, net) => net != 0) })
  }

  equations
}
