// Finds the tension in each rope, and the order of the bodies along the line of the pull.
//
// A rope turns back at each wheel, so the direction of its first strand settles all the others. If
// the rope meets the log or an anchor, that fixes the direction. If not, we guess, and a negative
// tension tells us that the rope runs the other way. So one set of equations, with one for each
// block, gives both the tensions and the directions.
import big { Integer }
import graph
import ./balance { Balanced, Proposal }
import ./fraction { common_factor, divide_exactly }
import ./refusal { Refusal }
import ./rig { Rig, Rope, Side, horse, log, strand_side }

// For each rope that pulls on a block, how many more of its strands pull ahead than behind.
type Equation { block: Size, net_strands: Map<Size, Int> }

// Signed tensions by rope. A rope that's left out has none.
type Tensions = Map<Size, Integer>

// `set_by` gives the block whose equation settled each rope's tension.
type Solution { tensions: List<Integer>, set_by: Map<Size, Size> }

// The side on which a rope leaves its stop number `at`, if it leaves its tied end toward `start`.
fn side_at(start: Side, at: Size) -> Side {
  if at % 2 == 0 { start } else { start.opposite() }
}

// Returns the side on which a rope has to leave its tied end, or none if either will do.
fn fixed_start(rig: Rig, rope: Rope) -> Side? {
  var start: Side? = none
  for at, stop in rope.route {
    side = strand_side(rig.bodies[stop].kind) else continue
    needed = side_at(side, at)
    if start == needed.opposite() {
      from = rig.bodies[rope.route[at - 1]].name
      fail Refusal.wrong_side(rope.name, from, rig.bodies[stop].name)
    }

    start = needed
  }

  start
}

fn block_equations(rig: Rig, fixed_starts: [Side?]) -> List<Equation> {
  var equations = List.filled_by(rig.bodies.size, block => Equation { block, net_strands: Map() })
  for index, rope in rig.ropes {
    for at, stop in rope.route {
      strands = if at == 0 or at == rope.route.size - 1 { 1 } else { 2 }
      is_ahead = side_at(fixed_starts[index] else :ahead, at) == :ahead
      edit net = equations[stop].net_strands.get_or_insert(index, 0)
      net += if is_ahead { strands } else { -strands }
    }
  }

  equations.retain(equation => rig.bodies[equation.block].kind == :block)
  for edit equation in equations { equation.net_strands.retain((_, net) => net != 0) }
  equations
}

// Solving would find such a block too, but might blame one of its neighbors.
fn Equation.is_one_sided(self, fixed_starts: [Side?]) -> Bool {
  if @net_strands.size <= 1 { return @net_strands.size == 1 }
  @net_strands.all((rope, _) => fixed_starts[rope] is not none)
    and (@net_strands.all((_, net) => net > 0) or @net_strands.all((_, net) => net < 0))
}

fn Equation.net_force(self, tensions: Tensions) -> Integer {
  var total = Integer.from_int(0)
  for rope, net in @net_strands {
    if tensions.get(rope) is some(tension) { total = total.add(tension.mul_int(net)) }
  }

  total
}

// Returns `a` times `a_factor` less `b` times `b_factor`, scaled down as far as whole numbers
// allow.
fn combine(a: Tensions, a_factor: Integer, b: Tensions, b_factor: Integer) -> Tensions {
  var mixed = Tensions()
  for rope, tension in a { mixed[rope] = tension.mul(a_factor) }
  for rope, tension in b {
    edit entry = mixed.get_or_insert(rope, Integer.from_int(0))
    entry = entry.sub(tension.mul(b_factor))
  }

  var factor = Integer.from_int(0)
  for _, tension in mixed { factor = common_factor(factor, tension) }
  for _, edit tension in mixed { tension = divide_exactly(tension, factor) }
  mixed
}

// Keeps one way to tension the rig for each rope that's still free, such that every mix of them
// balances the blocks so far. Each block uses one up, and only the horse's may be left at the end.
fn solve_equations(rig: Rig, equations: [Equation], horse_rope: Size) -> Solution {
  var free = Map<Size, Tensions>(), set_by = Map<Size, Size>()
  for rope in 0..rig.ropes.size { free[rope] = Map.of_pairs([(rope, Integer.from_int(1))]) }

  for equation in equations {
    var forces = Map<Size, Integer>()
    for rope, tensions in free {
      force = equation.net_force(tensions)
      if not force.is_zero() { forces[rope] = force }
    }

    if forces.is_empty() { continue }
    settled = forces.keys().first_where(rope => rope != horse_rope)
      else fail Refusal.pulls_differ(rig.bodies[equation.block].name)
    used = free.swap_remove(settled) else panic("the rope was free")
    used_force = forces.swap_remove(settled) else panic("the rope pulls on the block")
    set_by[settled] = equation.block
    for rope, force in forces {
      edit tensions = free.get(rope) else panic("the rope is still free")
      tensions = combine(tensions, used_force, used, force)
    }
  }

  if free.keys().filter(rope => rope != horse_rope).min() is some(index) {
    rope = rig.ropes[index]
    block = rope.route.first_where(stop => rig.bodies[stop].kind == :block)
      else fail Refusal.rope_idle(rope.name)
    fail Refusal.share_unknown(rig.bodies[block].name, rope.name)
  }

  found = free.get(horse_rope) else panic("the horse's rope is never used up")
  tensions = List.filled_by(rig.ropes.size, rope => found.get(rope) else Integer.from_int(0))
  Solution { tensions, set_by }
}

// Gives each body a place, so that every strand runs the way that it pulls.
fn order_bodies(rig: Rig, starts: [Side]) -> List<Int> {
  var front_and_back = List<(Size, Size)>()
  for index, rope in rig.ropes {
    for at in 1..rope.route.size {
      (from, to) = (rope.route[at - 1], rope.route[at])
      front_and_back.push(
        if side_at(starts[index], at) == :ahead { (from, to) } else { (to, from) }
      )
    }
  }

  // Starting from the blocks keeps those that don't depend on each other in their listed order.
  var bodies = List.filled_by(rig.bodies.size, body => Size(body))
  bodies.sort_by(body => rig.bodies[body].kind != :block)
  match graph.dependency_order(bodies, front_and_back) {
    :sorted(order) => {
      var places = List.filled(bodies.size, 0)
      for place, body in order { places[body] = place }
      places
    }
    // Only a block has strands on both sides, so a cycle has nothing else in it.
    :cycle(blocks) => fail Refusal.no_place(rig.bodies[blocks[0]].name, rig.bodies[blocks[1]].name)
  }
}

// `rig` has to be one that `rig_file.parse` could return.
pub fn solve(rig: Rig) -> Balanced {
  claim if succeeds { result.proposal.rig == rig }

  var fixed_starts = List<Side?>()
  for rope in rig.ropes { fixed_starts.push(fixed_start(rig, rope)) }
  equations = block_equations(rig, fixed_starts)
  if equations.first_where(equation => equation.is_one_sided(fixed_starts)) is some(equation) {
    fail Refusal.pulled_one_way(rig.bodies[equation.block].name)
  }

  horse_rope = rig.ropes.find_where(rope => rope.route.has(horse)) else panic("no horse")
  solution = solve_equations(rig, equations, horse_rope)
  log_rope = rig.ropes.find_where(rope => rope.route.has(log)) else fail Refusal.log_not_pulled

  // The equations hold with every sign reversed too, so go by a rope whose direction is known.
  known_rope = if fixed_starts[horse_rope] is not none { horse_rope } else { log_rope }
  is_mirrored = solution.tensions[known_rope].negative

  var starts = List<Side>()
  for index, tension in solution.tensions {
    is_reversed = tension.negative != is_mirrored
    if tension.is_zero() or (is_reversed and fixed_starts[index] is not none) {
      block = rig.bodies[solution.set_by.get(index) else panic("a block set this tension")].name
      rope = rig.ropes[index].name
      if tension.is_zero() { fail Refusal.rope_slack(block, rope) }
      fail Refusal.rope_pushes(block, rope)
    }

    starts.push(fixed_starts[index] else if is_reversed { Side.behind } else { Side.ahead })
  }

  places = order_bodies(rig, starts)
  Balanced.check(Proposal {
    rig,
    places,
    tensions: solution.tensions.map(tension => tension.abs()),
  }) else panic("the solver's answer doesn't balance")
}
